Otter Bay: 500 days, seed 1, 87.0 vehicles a day

               Left behind  Stranded  Missed a  Mean wait  Longest wait  On the road
Layout               a day     a day   sailing        min           min    min a day
cars                  0.55      0.00      0.6%       32.3            99         5.28
cars and vans         0.55      0.00      0.6%       32.3            99         5.28

Vehicles left behind a day  Difference  Noise  Clearly better
cars and vans vs cars             0.00   0.00  (too close to call)

Vehicles stranded a day  Difference  Noise  Clearly better
cars and vans vs cars          0.00   0.00  (too close to call)

Minutes on the road a day  Difference  Noise  Clearly better
cars and vans vs cars            0.00   0.00  (too close to call)

No winner: no layout stands clear of all the others.
