Geo: 9 days, seed 1, 77.4 vehicles a day

Layout "small"

           Vehicles  Left behind  Stranded  Missed a  Mean wait  Longest wait
Type          a day        a day     a day   sailing        min           min
car            77.4        74.00     51.44     83.2%       54.9           108
All types      77.4        74.00     51.44     83.2%       54.9           108

              Carried   Deck  Left behind  No room  Stuck in  Stuck at   Stuck in
Sailing         a day   used        a day   aboard    a lane   a booth  the queue
08:00 Tern       13.0  15.9%        22.56     0.00      0.00      1.00      21.56
09:00 Tern       13.0  15.9%        51.44     0.00      0.00      1.00      50.44
All sailings     26.0  15.9%        74.00     0.00      0.00      2.00      72.00

      Length  Mean peak  Highest peak       Full
Lane       m          m             m  min a day  Takes
L1        60       60.0            60      95.11  car

Layout "large"

           Vehicles  Left behind  Stranded  Missed a  Mean wait  Longest wait
Type          a day        a day     a day   sailing        min           min
car            77.4         0.00      0.00      0.0%       32.0            62
All types      77.4         0.00      0.00      0.0%       32.0            62

              Carried   Deck  Left behind  No room  Stuck in  Stuck at   Stuck in
Sailing         a day   used        a day   aboard    a lane   a booth  the queue
08:00 Tern       42.6  51.9%         0.00     0.00      0.00      0.00       0.00
09:00 Tern       34.9  42.5%         0.00     0.00      0.00      0.00       0.00
All sailings     77.4  47.2%         0.00     0.00      0.00      0.00       0.00

      Length  Mean peak  Highest peak       Full
Lane       m          m             m  min a day  Takes
L1       400      213.3           280       0.00  car

Left behind a day: car  Difference  Noise  Clearly better
large vs small              -74.00  79.21  (too close to call)

A trial of fewer than 500 days can miss rare bad days.
