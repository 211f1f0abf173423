Otter Bay: 120 days, seed 1, 86.8 vehicles a day

               Left behind  Stranded  Missed a  Mean wait  Longest wait  On the road
Layout               a day     a day   sailing        min           min    min a day
today                22.23      0.07     23.3%       48.5           176        72.55
long approach        22.23      0.07     23.3%       48.5           176         0.61
second booth          3.50      0.00      4.0%       34.6           106         0.00

Vehicles left behind a day     Difference  Noise  Clearly better
long approach vs today               0.00   0.00  (too close to call)
second booth vs today              -18.73   9.18  second booth
second booth vs long approach      -18.73   9.18  second booth

Vehicles stranded a day        Difference  Noise  Clearly better
long approach vs today               0.00   0.00  (too close to call)
second booth vs today              -0.067   0.18  (too close to call)
second booth vs long approach      -0.067   0.18  (too close to call)

Minutes on the road a day      Difference  Noise  Clearly better
long approach vs today             -71.94  31.49  long approach
second booth vs today              -72.55  31.97  second booth
second booth vs long approach       -0.61   1.34  (too close to call)

Preferred: fewer vehicles stranded.
Winner: second booth
Against every other layout, it's clearly better on at least one measure and clearly worse on none.
Against today, the preferred measure is too close to call, so the other measures decided.
Against long approach, the preferred measure is too close to call, so the other measures decided.
A trial of fewer than 500 days can miss rare bad days.
