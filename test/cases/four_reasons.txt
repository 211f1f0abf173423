Ayre: 1 day, seed 41, 8.0 vehicles a day

Layout "shared"

           Vehicles  Left behind  Stranded  Missed a  Mean wait  Longest wait
Type          a day        a day     a day   sailing        min           min
car             4.0         5.00      2.00     75.0%       35.7            44
truck           4.0         5.00      2.00     75.0%       35.7            45
All types       8.0        10.00      4.00     75.0%       35.7            45

              Carried   Deck  Left behind  No room  Stuck in  Stuck at   Stuck in
Sailing         a day   used        a day   aboard    a lane   a booth  the queue
08:00 Tern        2.0  46.0%         6.00     3.00      1.00      1.00       1.00
08:30 Wren        2.0  76.7%         4.00     3.00      1.00      0.00       0.00
All sailings      4.0  57.5%        10.00     6.00      2.00      1.00       1.00

      Length  Mean peak  Highest peak       Full
Lane       m          m             m  min a day  Takes
L1        60       51.0            51      38.62  car, truck

Layout "split"

           Vehicles  Left behind  Stranded  Missed a  Mean wait  Longest wait
Type          a day        a day     a day   sailing        min           min
car             4.0         5.00      2.00     75.0%       35.7            44
truck           4.0         5.00      2.00     75.0%       35.7            45
All types       8.0        10.00      4.00     75.0%       35.7            45

              Carried   Deck  Left behind  No room  Stuck in  Stuck at   Stuck in
Sailing         a day   used        a day   aboard    a lane   a booth  the queue
08:00 Tern        2.0  46.0%         6.00     3.00      0.00      1.00       2.00
08:30 Wren        2.0  76.7%         4.00     3.00      0.00      1.00       0.00
All sailings      4.0  57.5%        10.00     6.00      0.00      2.00       2.00

      Length  Mean peak  Highest peak       Full
Lane       m          m             m  min a day  Takes
L1        10        5.0             5       0.00  car
L2        18       18.0            18      42.45  truck

Left behind a day: car  Difference  Noise  Clearly better
split vs shared               0.00   0.00  (too close to call)

Left behind a day: truck  Difference  Noise  Clearly better
split vs shared                 0.00   0.00  (too close to call)

A trial of fewer than 500 days can miss rare bad days.
