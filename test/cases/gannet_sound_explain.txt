Gannet Sound: 500 days, seed 1, 493.1 vehicles a day

Layout "today"

           Vehicles  Left behind  Stranded  Missed a  Mean wait  Longest wait
Type          a day        a day     a day   sailing        min           min
car           397.0         5.64      0.20      1.4%       48.3           184
camper         49.0         0.79      0.02      1.6%       49.1           167
truck          47.1         1.09      0.04      2.3%       50.8           212
All types     493.1         7.51      0.25      1.5%       48.6           212

                  Carried   Deck  Left behind  No room  Stuck in  Stuck at   Stuck in
Sailing             a day   used        a day   aboard    a lane   a booth  the queue
07:30 Puffin         51.6  61.3%         0.10     0.00      0.00      0.04       0.06
09:00 Shearwater     52.3  72.2%         1.28     0.28      0.00      0.22       0.78
10:30 Puffin         52.2  65.2%         2.47     0.19      0.00      0.40       1.88
12:00 Shearwater     54.1  68.6%         0.72     0.44      0.00      0.06       0.22
13:30 Puffin         52.3  60.6%         0.33     0.12      0.00      0.05       0.16
15:00 Shearwater     51.5  65.4%         0.27     0.12      0.00      0.03       0.12
16:30 Puffin         60.1  67.5%         0.38     0.13      0.00      0.06       0.19
18:00 Shearwater     72.5  87.1%         1.71     1.56      0.01      0.03       0.12
19:30 Puffin         46.3  53.9%         0.25     0.10      0.00      0.05       0.10
All sailings        492.8  66.6%         7.51     2.93      0.01      0.93       3.64

      Length  Mean peak  Highest peak       Full
Lane       m          m             m  min a day  Takes
L1        90       87.5          87.5      77.10  truck
L2        90       89.6            90       0.00  car, camper
L3        90       89.5            90       0.00  car, camper
L4        90       87.5            90       0.00  car, camper
L5        90       64.0            90       0.00  car, camper
L6        90       23.6            90       0.00  car, camper
L7        90        2.9            85       0.00  car, camper

Layout "two truck lanes"

           Vehicles  Left behind  Stranded  Missed a  Mean wait  Longest wait
Type          a day        a day     a day   sailing        min           min
car           397.0         0.93      0.00      0.2%       46.6           124
camper         49.0         0.12      0.00      0.3%       47.2           123
truck          47.1         0.45      0.00      1.0%       49.2           149
All types     493.1         1.50      0.00      0.3%       46.9           149

                  Carried   Deck  Left behind  No room  Stuck in  Stuck at   Stuck in
Sailing             a day   used        a day   aboard    a lane   a booth  the queue
07:30 Puffin         51.9  61.7%         0.00     0.00      0.00      0.00       0.00
09:00 Shearwater     53.9  74.1%         0.24     0.24      0.00      0.00       0.00
10:30 Puffin         53.9  67.3%         0.13     0.08      0.00      0.01       0.04
12:00 Shearwater     51.6  65.4%         0.07     0.05      0.00      0.00       0.01
13:30 Puffin         51.8  60.0%         0.00     0.00      0.00      0.00       0.00
15:00 Shearwater     51.3  65.2%         0.01     0.01      0.00      0.00       0.00
16:30 Puffin         60.6  68.1%         0.00     0.00      0.00      0.00       0.00
18:00 Shearwater     72.5  87.0%         1.04     1.03      0.00      0.00       0.00
19:30 Puffin         45.7  53.2%         0.00     0.00      0.00      0.00       0.00
All sailings        493.1  66.6%         1.50     1.43      0.00      0.02       0.05

      Length  Mean peak  Highest peak       Full
Lane       m          m             m  min a day  Takes
L1        90       87.5          87.5       3.96  truck
L2        90       59.3          87.5       3.96  truck
L3        90       89.7            90       0.42  car, camper
L4        90       89.6            90       0.42  car, camper
L5        90       87.7            90       0.42  car, camper
L6        90       64.9            90       0.42  car, camper
L7        90       23.2            90       0.42  car, camper

Layout "extra booth"

           Vehicles  Left behind  Stranded  Missed a  Mean wait  Longest wait
Type          a day        a day     a day   sailing        min           min
car           397.0         1.22      0.00      0.3%       46.7           150
camper         49.0         0.18      0.00      0.4%       47.4           149
truck          47.1         0.50      0.00      1.1%       49.3           149
All types     493.1         1.91      0.00      0.4%       47.0           150

                  Carried   Deck  Left behind  No room  Stuck in  Stuck at   Stuck in
Sailing             a day   used        a day   aboard    a lane   a booth  the queue
07:30 Puffin         51.9  61.7%         0.00     0.00      0.00      0.00       0.00
09:00 Shearwater     53.7  73.9%         0.32     0.23      0.00      0.03       0.05
10:30 Puffin         53.6  66.9%         0.33     0.08      0.00      0.09       0.16
12:00 Shearwater     51.9  65.8%         0.16     0.09      0.00      0.01       0.06
13:30 Puffin         51.8  60.1%         0.04     0.02      0.00      0.01       0.01
15:00 Shearwater     51.4  65.3%         0.02     0.01      0.00      0.00       0.00
16:30 Puffin         60.6  68.1%         0.02     0.01      0.00      0.01       0.00
18:00 Shearwater     72.5  87.0%         1.02     1.01      0.01      0.00       0.00
19:30 Puffin         45.7  53.2%         0.00     0.00      0.00      0.00       0.00
All sailings        493.1  66.6%         1.91     1.46      0.01      0.15       0.28

      Length  Mean peak  Highest peak       Full
Lane       m          m             m  min a day  Takes
L1        90       87.5          87.5      71.56  truck
L2        90       89.7            90       0.00  car, camper
L3        90       89.5            90       0.00  car, camper
L4        90       87.5            90       0.00  car, camper
L5        90       63.8            90       0.00  car, camper
L6        90       22.3            90       0.00  car, camper
L7        90        1.9            65       0.00  car, camper

Left behind a day: car          Difference  Noise  Clearly better
two truck lanes vs today             -4.71   2.11  two truck lanes
extra booth vs today                 -4.41   1.92  extra booth
extra booth vs two truck lanes       +0.29   0.34  (too close to call)

Left behind a day: camper       Difference  Noise  Clearly better
two truck lanes vs today             -0.67   0.33  two truck lanes
extra booth vs today                 -0.61   0.28  extra booth
extra booth vs two truck lanes      +0.058  0.075  (too close to call)

Left behind a day: truck        Difference  Noise  Clearly better
two truck lanes vs today             -0.64   0.30  two truck lanes
extra booth vs today                 -0.59   0.28  extra booth
extra booth vs two truck lanes      +0.050  0.046  two truck lanes
