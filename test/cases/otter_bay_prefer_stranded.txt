Otter Bay: 500 days, seed 1, 87.0 vehicles a day

               Left behind  Stranded  Missed a  Mean wait  Longest wait  On the road
Layout               a day     a day   sailing        min           min    min a day
today                20.28      0.06     21.6%       47.0           176        68.33
long approach        20.28      0.06     21.6%       47.0           176         0.28
second booth          2.95      0.00      3.4%       33.9           118        15.78

Vehicles left behind a day     Difference  Noise  Clearly better
long approach vs today               0.00   0.00  (too close to call)
second booth vs today              -17.33   4.06  second booth
second booth vs long approach      -17.33   4.06  second booth

Vehicles stranded a day        Difference  Noise  Clearly better
long approach vs today               0.00   0.00  (too close to call)
second booth vs today              -0.056  0.100  (too close to call)
second booth vs long approach      -0.056  0.100  (too close to call)

Minutes on the road a day      Difference  Noise  Clearly better
long approach vs today             -68.05  14.57  long approach
second booth vs today              -52.54  11.18  second booth
second booth vs long approach      +15.51   4.50  long approach

Preferred: fewer vehicles stranded.
No winner: no layout stands clear of all the others.
Ruled out: today, which is beaten by long approach.
