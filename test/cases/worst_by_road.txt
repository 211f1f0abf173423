Otter Bay, layout "today": day 19, the worst of 30, seed 3
Vehicles: 12, of which 0 missed a sailing and 0 never sailed
Left behind, over all sailings: 0
Minutes on the road: 1.9

    Time  Queue  Blocked   L1    L2
                  booths  35m  150m
07:11:48      2        0    0    10  THE QUEUE REACHES THE ROAD
07:11:54      1        0    0    15  the road is clear
07:12:32      2        0    0    15  THE QUEUE REACHES THE ROAD
07:12:50      1        0    0    20  the road is clear
07:20:00      2        0    0    30  THE QUEUE REACHES THE ROAD
07:20:21      1        0    0    35  the road is clear
07:21:23      2        0    0    40  THE QUEUE REACHES THE ROAD
07:22:32      1        0    0    45  the road is clear
07:30:00      0        0    0    60
07:55:00      0        0    0    60  Tern starts loading
08:00:00      0        0    0     0  Tern sails with 12 (60 of 300 m), leaving 0 behind
