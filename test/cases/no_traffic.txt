Calm: 499 days, seed 1, 0.0 vehicles a day

Layout "b"

           Vehicles  Left behind  Stranded  Missed a  Mean wait  Longest wait
Type          a day        a day     a day   sailing        min           min
car             0.0         0.00      0.00         -          -             -
All types       0.0         0.00      0.00         -          -             -

              Carried  Deck  Left behind  No room  Stuck in  Stuck at   Stuck in
Sailing         a day  used        a day   aboard    a lane   a booth  the queue
08:00 Tern        0.0  0.0%         0.00     0.00      0.00      0.00       0.00
09:00 Puffer      0.0     -         0.00     0.00      0.00      0.00       0.00
All sailings      0.0  0.0%         0.00     0.00      0.00      0.00       0.00

      Length  Mean peak  Highest peak       Full
Lane       m          m             m  min a day  Takes
L1        50        0.0             0       0.00  car

Left behind a day: car  Difference  Noise  Clearly better
b vs a                        0.00   0.00  (too close to call)

A trial of fewer than 500 days can miss rare bad days.
