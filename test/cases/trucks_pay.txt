Skerry: 500 days, seed 1, 56.5 vehicles a day

Layout "long lane"

           Vehicles  Left behind  Stranded  Missed a  Mean wait  Longest wait
Type          a day        a day     a day   sailing        min           min
car            45.2         5.18      0.00     11.5%       42.0           131
truck          11.3         1.87      0.00     16.5%       46.2           137
All types      56.5         7.06      0.00     12.5%       42.8           137

              Carried   Deck  Left behind  No room  Stuck in  Stuck at   Stuck in
Sailing         a day   used        a day   aboard    a lane   a booth  the queue
08:00 Tern       17.4  87.0%         1.03     0.90      0.13      0.00       0.00
09:00 Tern       18.1  91.3%         2.24     2.05      0.20      0.00       0.00
10:00 Tern       17.2  87.4%         3.78     3.42      0.36      0.00       0.00
11:00 Wren        3.8   5.2%         0.00     0.00      0.00      0.00       0.00
All sailings     56.5  41.0%         7.06     6.36      0.69      0.00       0.00

      Length  Mean peak  Highest peak       Full
Lane       m          m             m  min a day  Takes
L1       400      173.9           343       0.00  car, truck

Layout "short lane"

           Vehicles  Left behind  Stranded  Missed a  Mean wait  Longest wait
Type          a day        a day     a day   sailing        min           min
car            45.2         2.58      0.00      5.7%       38.3           131
truck          11.3         2.64      0.00     23.2%       50.2           144
All types      56.5         5.22      0.00      9.2%       40.7           144

              Carried   Deck  Left behind  No room  Stuck in  Stuck at   Stuck in
Sailing         a day   used        a day   aboard    a lane   a booth  the queue
08:00 Tern       17.8  86.9%         0.71     0.67      0.03      0.00       0.00
09:00 Tern       18.5  91.3%         1.61     1.57      0.03      0.01       0.00
10:00 Tern       17.3  88.0%         2.91     2.89      0.01      0.01       0.00
11:00 Wren        2.9   5.1%         0.00     0.00      0.00      0.00       0.00
All sailings     56.5  41.0%         5.22     5.13      0.07      0.02       0.00

      Length  Mean peak  Highest peak       Full
Lane       m          m             m  min a day  Takes
L1        30       29.9            30     136.16  car, truck

Left behind a day: car   Difference  Noise  Clearly better
short lane vs long lane       -2.60   0.60  short lane

Left behind a day: truck  Difference  Noise  Clearly better
short lane vs long lane        +0.76   0.18  long lane
