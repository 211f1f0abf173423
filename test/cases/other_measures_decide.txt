Gannet Sound: 500 days, seed 2, 489.1 vehicles a day

                 Left behind  Stranded  Missed a  Mean wait  Longest wait  On the road
Layout                 a day     a day   sailing        min           min    min a day
today                   5.40      0.12      1.1%       48.1           187         0.00
two truck lanes         1.25      0.02      0.3%       46.8           158         0.77
extra booth             1.44      0.02      0.3%       46.8           158        11.85

Vehicles left behind a day      Difference  Noise  Clearly better
two truck lanes vs today             -4.15   1.65  two truck lanes
extra booth vs today                 -3.96   1.51  extra booth
extra booth vs two truck lanes       +0.19   0.25  (too close to call)

Vehicles stranded a day         Difference  Noise  Clearly better
two truck lanes vs today             -0.10   0.16  (too close to call)
extra booth vs today                 -0.10   0.16  (too close to call)
extra booth vs two truck lanes        0.00   0.00  (too close to call)

Minutes on the road a day       Difference  Noise  Clearly better
two truck lanes vs today             +0.77   1.16  (too close to call)
extra booth vs today                +11.85   3.85  today
extra booth vs two truck lanes      +11.08   3.28  two truck lanes

Preferred: fewer minutes on the road.
Winner: two truck lanes
Against every other layout, it's clearly better on at least one measure and clearly worse on none.
Against today, the preferred measure is too close to call, so the other measures decided.
