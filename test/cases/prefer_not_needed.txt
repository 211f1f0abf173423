Otter Bay: 500 days, seed 1, 87.0 vehicles a day

               Left behind  Stranded  Missed a  Mean wait  Longest wait  On the road
Layout               a day     a day   sailing        min           min    min a day
long approach        20.28      0.06     21.6%       47.0           176         0.28
second booth          2.95      0.00      3.4%       33.9           118        15.78
both                  2.95      0.00      3.4%       33.9           118         0.00

Vehicles left behind a day     Difference  Noise  Clearly better
second booth vs long approach      -17.33   4.06  second booth
both vs long approach              -17.33   4.06  both
both vs second booth                 0.00   0.00  (too close to call)

Vehicles stranded a day        Difference  Noise  Clearly better
second booth vs long approach      -0.056  0.100  (too close to call)
both vs long approach              -0.056  0.100  (too close to call)
both vs second booth                 0.00   0.00  (too close to call)

Minutes on the road a day      Difference  Noise  Clearly better
second booth vs long approach      +15.51   4.50  long approach
both vs long approach               -0.28   0.41  (too close to call)
both vs second booth               -15.78   4.65  both

Preferred: fewer minutes on the road.
Winner: both
Against every other layout, it's clearly better on at least one measure and clearly worse on none.
Against long approach, the preferred measure is too close to call, so the other measures decided.
