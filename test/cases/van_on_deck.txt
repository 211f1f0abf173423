Otter Bay: 97 days, seed 1, 86.8 vehicles a day

Layout "second booth"

           Vehicles  Left behind  Stranded  Missed a  Mean wait  Longest wait
Type          a day        a day     a day   sailing        min           min
car            78.0         3.45      0.00      4.4%       34.9           103
truck           8.8         0.73      0.00      8.3%       37.6           110
van             0.0         0.00      0.00         -          -             -
All types      86.8         4.19      0.00      4.8%       35.1           110

              Carried   Deck  Left behind  No room  Stuck in  Stuck at   Stuck in
Sailing         a day   used        a day   aboard    a lane   a booth  the queue
08:00 Tern       27.9  73.1%         0.84     0.19      0.00      0.18       0.47
09:00 Tern       29.1  74.8%         1.41     0.33      0.01      0.25       0.82
10:00 Tern       27.8  72.5%         1.94     0.86      0.00      0.34       0.74
11:00 Tern        1.9   6.1%         0.00     0.00      0.00      0.00       0.00
12:00 Tern        0.0   0.0%         0.00     0.00      0.00      0.00       0.00
All sailings     86.8  45.3%         4.19     1.37      0.01      0.76       2.04

      Length  Mean peak  Highest peak       Full
Lane       m          m             m  min a day  Takes
L1        35       34.6            35      37.26  truck
L2       150      135.1           150       2.82  car, van

Left behind a day: car  Difference  Noise  Clearly better
second booth vs today       -15.37   7.39  second booth

Left behind a day: truck  Difference  Noise  Clearly better
second booth vs today          -1.89   1.08  second booth

Left behind a day: van  Difference  Noise  Clearly better
second booth vs today         0.00   0.00  (too close to call)

A trial of fewer than 500 days can miss rare bad days.
