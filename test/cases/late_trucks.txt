Holm: 500 days, seed 1, 20.0 vehicles a day

                  Left behind  Stranded  Missed a  Mean wait  Longest wait  On the road
Layout                  a day     a day   sailing        min           min    min a day
in order                 0.03      0.01      0.2%       40.1            91         0.00
long first               0.03      0.01      0.2%       40.1            91         0.00
truck lane first         0.03      0.01      0.2%       40.1            91         0.00

Vehicles left behind a day      Difference  Noise  Clearly better
long first vs in order                0.00   0.00  (too close to call)
truck lane first vs in order          0.00   0.00  (too close to call)
truck lane first vs long first        0.00   0.00  (too close to call)

Vehicles stranded a day         Difference  Noise  Clearly better
long first vs in order                0.00   0.00  (too close to call)
truck lane first vs in order          0.00   0.00  (too close to call)
truck lane first vs long first        0.00   0.00  (too close to call)

Minutes on the road a day       Difference  Noise  Clearly better
long first vs in order                0.00   0.00  (too close to call)
truck lane first vs in order          0.00   0.00  (too close to call)
truck lane first vs long first        0.00   0.00  (too close to call)

No winner: no layout stands clear of all the others.
