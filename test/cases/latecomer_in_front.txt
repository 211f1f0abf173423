Holm, layout "one lane": day 6, seed 1
Vehicles: 2, of which 1 missed a sailing and 0 never sailed
Left behind, over all sailings: 1
Minutes on the road: 0.0

    Time  Queue  Blocked    L1
                  booths  200m
08:43:21      1        0     0  truck 1 arrives
08:43:21      0        0     0  truck 1 reaches a booth
08:47:41      1        0     0  car 2 arrives
08:47:41      0        0     0  car 2 reaches a booth
08:48:07      0        0     5  car 2 parks in lane 1
08:48:31      0        0    23  truck 1 parks in lane 1
09:00:00      0        0    23  Tern starts loading
09:00:00      0        0    18  car 2 boards from lane 1 to deck lane 1
09:00:00      0        0    18  Tern sails with 1 (5 of 20 m), leaving 1 behind
09:30:00      0        0    18  Wren starts loading
09:30:00      0        0     0  truck 1 boards from lane 1 to deck lane 1
09:30:00      0        0     0  Wren sails with 1 (18 of 200 m), leaving 0 behind
