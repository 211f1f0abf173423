Voe: 61 days, seed 7, 58.0 vehicles a day

Layout "new"

           Vehicles  Left behind  Stranded  Missed a  Mean wait  Longest wait
Type          a day        a day     a day   sailing        min           min
car            38.4        13.31      8.08     32.9%       37.9           116
van            12.9         4.49      2.72     32.9%       39.6           112
truck           6.6         2.70      2.38     40.7%       56.6           135
coach           0.0         0.00      0.00         -          -             -
All types      58.0        20.51     13.18     33.8%       40.4           135

              Carried   Deck  Left behind  No room  Stuck in  Stuck at   Stuck in
Sailing         a day   used        a day   aboard    a lane   a booth  the queue
22:45 Skua       16.6  86.6%         1.77     1.74      0.03      0.00       0.00
23:30 Dunlin     12.8  59.1%         5.56     1.93      0.00      0.95       2.67
24:30 Skua       15.3  91.3%        13.18    12.51      0.03      0.05       0.59
All sailings     44.8  79.5%        20.51    16.18      0.07      1.00       3.26

      Length  Mean peak  Highest peak       Full
Lane       m          m             m  min a day  Takes
L1        40       35.1            36      48.28  truck, coach
L2      62.5       61.5         62.25      48.14  car, van
L3         6        4.5             5      33.28  car, van, truck, coach
L4        50        0.0             0       0.00

Left behind a day: car  Difference  Noise  Clearly better
new vs old                  -12.16   6.69  new
wide vs new                  -4.54   2.96  wide

Left behind a day: van  Difference  Noise  Clearly better
new vs old                   -4.10   2.44  new
wide vs new                  -1.61   1.08  wide

Left behind a day: truck  Difference  Noise  Clearly better
new vs old                     -0.30   0.36  (too close to call)
wide vs new                    -0.44   0.45  (too close to call)

Left behind a day: coach  Difference  Noise  Clearly better
new vs old                      0.00   0.00  (too close to call)
wide vs new                     0.00   0.00  (too close to call)

A trial of fewer than 500 days can miss rare bad days.
