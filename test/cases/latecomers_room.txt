Holm: 41 days, seed 1, 2.2 vehicles a day

Layout "one lane"

           Vehicles  Left behind  Stranded  Missed a  Mean wait  Longest wait
Type          a day        a day     a day   sailing        min           min
car             1.3         0.00      0.00      0.0%       15.8            45
truck           0.9         0.83      0.00     89.5%       42.8            47
All types       2.2         0.83      0.00     37.0%       27.0            47

              Carried   Deck  Left behind  No room  Stuck in  Stuck at   Stuck in
Sailing         a day   used        a day   aboard    a lane   a booth  the queue
09:00 Tern        1.3  39.3%         0.83     0.27      0.56      0.00       0.00
09:30 Wren        0.9   7.7%         0.00     0.00      0.00      0.00       0.00
All sailings      2.2  10.6%         0.83     0.27      0.56      0.00       0.00

      Length  Mean peak  Highest peak       Full
Lane       m          m             m  min a day  Takes
L1       200       23.3            59       0.00  car, truck

Left behind a day: car  Difference  Noise  Clearly better
two lanes vs one lane         0.00   0.00  (too close to call)

Left behind a day: truck  Difference  Noise  Clearly better
two lanes vs one lane          -0.56   0.37  two lanes

A trial of fewer than 500 days can miss rare bad days.
