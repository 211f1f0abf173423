Otter Bay in winter: 200 days, seed 3, 87.2 vehicles a day

               Left behind  Stranded  Missed a  Mean wait  Longest wait  On the road
Layout               a day     a day   sailing        min           min    min a day
long approach        20.10     10.27     22.6%       40.1           143         0.47
second booth          2.85      1.50      3.3%       33.1            93        16.02

Vehicles left behind a day     Difference  Noise  Clearly better
second booth vs long approach      -17.25   5.56  second booth

Vehicles stranded a day        Difference  Noise  Clearly better
second booth vs long approach       -8.77   2.87  second booth

Minutes on the road a day      Difference  Noise  Clearly better
second booth vs long approach      +15.55   5.63  long approach

Preferred: fewer vehicles stranded.
Winner: second booth
It wins only by that preference, and is clearly worse on another measure.
A trial of fewer than 500 days can miss rare bad days.
