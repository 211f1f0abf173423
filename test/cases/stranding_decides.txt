Skerry: 500 days, seed 1, 13.4 vehicles a day

               Left behind  Stranded  Missed a  Mean wait  Longest wait  On the road
Layout               a day     a day   sailing        min           min    min a day
coaches first         2.25      2.22     16.8%       90.4           240         0.00
trucks first          2.25      0.05     16.8%       90.4           239         0.00

Vehicles left behind a day     Difference  Noise  Clearly better
trucks first vs coaches first        0.00   0.00  (too close to call)

Vehicles stranded a day        Difference  Noise  Clearly better
trucks first vs coaches first       -2.17   0.49  trucks first

Minutes on the road a day      Difference  Noise  Clearly better
trucks first vs coaches first        0.00   0.00  (too close to call)

Winner: trucks first
Against every other layout, it's clearly better on at least one measure and clearly worse on none.
