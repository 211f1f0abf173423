Otter Bay: 500 days, seed 1, 0.0 vehicles a day

               Left behind  Stranded  Missed a  Mean wait  Longest wait  On the road
Layout               a day     a day   sailing        min           min    min a day
today                 0.00      0.00         -          -             -         0.00
long approach         0.00      0.00         -          -             -         0.00

Vehicles left behind a day  Difference  Noise  Clearly better
long approach vs today            0.00   0.00  (too close to call)

Vehicles stranded a day  Difference  Noise  Clearly better
long approach vs today         0.00   0.00  (too close to call)

Minutes on the road a day  Difference  Noise  Clearly better
long approach vs today           0.00   0.00  (too close to call)

No winner: no layout stands clear of all the others.
