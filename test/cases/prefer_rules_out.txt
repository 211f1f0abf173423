Otter Bay: 150 days, seed 2, 86.7 vehicles a day

                 Left behind  Stranded  Missed a  Mean wait  Longest wait  On the road
Layout                 a day     a day   sailing        min           min    min a day
second booth            2.74      0.00      3.2%       33.7           105        15.72
long approach          20.37      0.06     21.8%       47.0           177         0.46
longer approach        20.37      0.06     21.8%       47.0           177         0.28

Vehicles left behind a day        Difference  Noise  Clearly better
long approach vs second booth         +17.63   7.57  second booth
longer approach vs second booth       +17.63   7.57  second booth
longer approach vs long approach        0.00   0.00  (too close to call)

Vehicles stranded a day           Difference  Noise  Clearly better
long approach vs second booth         +0.060   0.21  (too close to call)
longer approach vs second booth       +0.060   0.21  (too close to call)
longer approach vs long approach        0.00   0.00  (too close to call)

Minutes on the road a day         Difference  Noise  Clearly better
long approach vs second booth         -15.26   8.37  long approach
longer approach vs second booth       -15.44   8.49  longer approach
longer approach vs long approach       -0.17   0.36  (too close to call)

Preferred: fewer minutes on the road.
No winner: no layout stands clear of all the others.
Ruled out: second booth, which is beaten by long approach.
A trial of fewer than 500 days can miss rare bad days.
