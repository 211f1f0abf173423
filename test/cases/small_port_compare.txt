Cove: 100 days, seed 1, 35.8 vehicles a day

        Left behind  Stranded  Missed a  Mean wait  Longest wait  On the road
Layout        a day     a day   sailing        min           min    min a day
old           11.42      7.67     31.5%       43.0           109        37.13
new            0.22      0.11      0.6%       33.7            85         1.64

Vehicles left behind a day  Difference  Noise  Clearly better
new vs old                      -11.20   4.65  new

Vehicles stranded a day  Difference  Noise  Clearly better
new vs old                    -7.56   3.19  new

Minutes on the road a day  Difference  Noise  Clearly better
new vs old                     -35.49  14.53  new

Winner: new
Against every other layout, it's clearly better on at least one measure and clearly worse on none.
A trial of fewer than 500 days can miss rare bad days.
