Cove: 100 days, seed 1, 35.8 vehicles a day

        Left behind  Stranded  Missed a  Mean wait  Longest wait  On the road
Layout        a day     a day   sailing        min           min    min a day
old           15.50     11.10     42.1%       44.3           110        44.34
new            0.32      0.15      0.9%       33.9            86         1.64

Vehicles left behind a day  Difference  Noise  Clearly better
new vs old                      -15.18   5.56  new

Minutes on the road a day  Difference  Noise  Clearly better
new vs old                     -42.70  15.74  new

Winner: new
Against every other layout, it's clearly better on at least one measure and clearly worse on neither.
