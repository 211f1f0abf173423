Cove: 10 days, seed 1, 38.4 vehicles a day

        Left behind  Stranded  Missed a  Mean wait  Longest wait  On the road
Layout        a day     a day   sailing        min           min    min a day
old           13.30     10.50     34.6%       41.1            95        37.07
new            0.90      0.90      2.3%       33.0            60         3.29

Vehicles left behind a day  Difference  Noise  Clearly better
new vs old                      -12.40  13.94  (too close to call)

Vehicles stranded a day  Difference  Noise  Clearly better
new vs old                    -9.60  10.88  (too close to call)

Minutes on the road a day  Difference  Noise  Clearly better
new vs old                     -33.78  36.73  (too close to call)

No winner: no layout stands clear of all the others.
It takes at least 11 days to tell 2 layouts apart.
A trial of fewer than 500 days can miss rare bad days.
