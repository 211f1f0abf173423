Cove: 499 days, seed 1, 36.4 vehicles a day

        Left behind  Stranded  Missed a  Mean wait  Longest wait  On the road
Layout        a day     a day   sailing        min           min    min a day
old           11.60      8.00     31.5%       42.2           109        37.08
new            0.23      0.13      0.6%       33.6            89         1.93

Vehicles left behind a day  Difference  Noise  Clearly better
new vs old                      -11.37   2.16  new

Vehicles stranded a day  Difference  Noise  Clearly better
new vs old                    -7.87   1.50  new

Minutes on the road a day  Difference  Noise  Clearly better
new vs old                     -35.14   6.52  new

Winner: new
Against every other layout, it's clearly better on at least one measure and clearly worse on none.
A trial of fewer than 500 days can miss rare bad days.
