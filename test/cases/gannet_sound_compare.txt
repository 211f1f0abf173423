Gannet Sound: 500 days, seed 1, 493.1 vehicles a day

                 Left behind  Stranded  Missed a  Mean wait  Longest wait  On the road
Layout                 a day     a day   sailing        min           min    min a day
today                   7.51      0.25      1.5%       48.6           212        35.15
two truck lanes         1.50      0.00      0.3%       46.9           149         1.10
extra booth             1.91      0.00      0.4%       47.0           150        14.76

Vehicles left behind a day      Difference  Noise  Clearly better
two truck lanes vs today             -6.01   2.69  two truck lanes
extra booth vs today                 -5.61   2.42  extra booth
extra booth vs two truck lanes       +0.40   0.42  (too close to call)

Vehicles stranded a day         Difference  Noise  Clearly better
two truck lanes vs today             -0.25   0.27  (too close to call)
extra booth vs today                 -0.25   0.27  (too close to call)
extra booth vs two truck lanes        0.00   0.00  (too close to call)

Minutes on the road a day       Difference  Noise  Clearly better
two truck lanes vs today            -34.05   9.66  two truck lanes
extra booth vs today                -20.39   6.35  extra booth
extra booth vs two truck lanes      +13.66   4.09  two truck lanes

Winner: two truck lanes
Against every other layout, it's clearly better on at least one measure and clearly worse on none.
