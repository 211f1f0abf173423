Otter Bay, layout "Café side": day 3, seed 1
Vehicles: 83, of which 0 missed a sailing and 0 never sailed
Left behind, over all sailings: 0
Minutes on the road: 0.1

    Time  Queue  Blocked    L1    L2
                  booths   35m  150m
06:56:00      0        0     0     0  Tern starts loading
07:00:00      0        0     0     0
07:01:00      0        0     0     0  Tern sails with 0 (0 of 300 m), leaving 0 behind
07:30:00      0        0  17.5    55
07:47:01      0        1    35   100  truck 23 finds no room, and blocks its booth
07:55:00      1        1    35   105  Tern starts loading
07:55:00      1        0    35    60  truck 23 frees its booth for lane 1
07:58:56      2        0     0     0  THE QUEUE REACHES THE ROAD
07:59:00      1        0     0     0  the road is clear
08:00:00      2        0     0     0  Tern sails with 30 (200 of 300 m), leaving 0 behind
08:30:00      0        0  17.5   100
08:55:00      0        0    35   140  Tern starts loading
09:00:00      0        0     0     0  Tern sails with 31 (180 of 300 m), leaving 0 behind
09:30:00      0        0  17.5    70
09:55:00      0        0    35   100  Tern starts loading
10:00:00      0        0     0     0  Tern sails with 22 (135 of 300 m), leaving 0 behind
10:30:00      0        0     0     0
10:55:00      0        0     0     0  Tern starts loading
11:00:00      0        0     0     0  Tern sails with 0 (0 of 300 m), leaving 0 behind
11:30:00      0        0     0     0
11:55:00      0        0     0     0  Tern starts loading
12:00:00      0        0     0     0  Tern sails with 0 (0 of 300 m), leaving 0 behind
