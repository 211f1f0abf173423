Skerry: 500 days, seed 1, 33.1 vehicles a day

              Left behind  Stranded  Missed a  Mean wait  Longest wait  On the road
Layout              a day     a day   sailing        min           min    min a day
cars first           2.60      2.60      7.9%       79.7           239         0.00
trucks first         8.35      0.03     25.2%      100.5           240         0.00

Vehicles left behind a day  Difference  Noise  Clearly better
trucks first vs cars first       +5.75   1.18  cars first

Vehicles stranded a day     Difference  Noise  Clearly better
trucks first vs cars first       -2.57   0.50  trucks first

Minutes on the road a day   Difference  Noise  Clearly better
trucks first vs cars first        0.00   0.00  (too close to call)

No winner: no layout stands clear of all the others.
