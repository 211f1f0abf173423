Otter Bay: 8 days, seed 1, 92.9 vehicles a day

               Left behind  Stranded  Missed a  Mean wait  Longest wait  On the road
Layout               a day     a day   sailing        min           min    min a day
long approach        15.38      0.00     16.0%       43.6           133         0.00
second booth          3.00      0.00      3.2%       34.1            84        15.39

Vehicles left behind a day     Difference  Noise  Clearly better
second booth vs long approach      -12.38  20.02  (too close to call)

Vehicles stranded a day        Difference  Noise  Clearly better
second booth vs long approach        0.00   0.00  (too close to call)

Minutes on the road a day      Difference  Noise  Clearly better
second booth vs long approach      +15.39  26.33  (too close to call)

Preferred: fewer minutes on the road.
No winner: no layout stands clear of all the others.
It takes at least 11 days to tell 2 layouts apart.
A trial of fewer than 500 days can miss rare bad days.
