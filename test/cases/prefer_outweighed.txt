Skerry: 300 days, seed 1, 33.1 vehicles a day

              Left behind  Stranded  Missed a  Mean wait  Longest wait  On the road
Layout              a day     a day   sailing        min           min    min a day
cars first           2.63      2.63      7.9%       80.1           239         0.00
trucks first         8.49      0.03     25.6%      101.3           239         0.00
no approach          8.49      0.03     25.6%      101.3           239         6.15

Vehicles left behind a day   Difference  Noise  Clearly better
trucks first vs cars first        +5.86   1.68  cars first
no approach vs cars first         +5.86   1.68  cars first
no approach vs trucks first        0.00   0.00  (too close to call)

Vehicles stranded a day      Difference  Noise  Clearly better
trucks first vs cars first        -2.59   0.71  trucks first
no approach vs cars first         -2.59   0.71  no approach
no approach vs trucks first        0.00   0.00  (too close to call)

Minutes on the road a day    Difference  Noise  Clearly better
trucks first vs cars first         0.00   0.00  (too close to call)
no approach vs cars first         +6.15   1.45  cars first
no approach vs trucks first       +6.15   1.45  trucks first

Preferred: fewer vehicles left behind.
No winner: no layout stands clear of all the others.
Ruled out: no approach, which is beaten by trucks first.
Stranding outweighs the preference: cars first clearly strands more than trucks first.
Stranding outweighs the preference: cars first clearly strands more than no approach.
A trial of fewer than 500 days can miss rare bad days.
