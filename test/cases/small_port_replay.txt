Cove, layout "new": day 4, the worst of 100, seed 1
Vehicles: 52, of which 9 missed a sailing and 9 never sailed
Left behind, over all sailings: 9
Minutes on the road: 24.3

    Time  Queue  Blocked    L1
                  booths  210m
07:30:00      0        0   107
08:00:00      0        0   183  Tern starts loading
08:00:00      0        0     0  Tern sails with 21 (183 of 300 m), leaving 0 behind
08:23:28      2        0   112  THE QUEUE REACHES THE ROAD
08:24:03      1        0   130  the road is clear
08:25:15      3        0   130  THE QUEUE REACHES THE ROAD
08:26:18      1        0   153  the road is clear
08:30:00      0        0   181
08:36:45      1        1   209  car 43 finds no room, and blocks its booth
08:37:20      2        1   209  THE QUEUE REACHES THE ROAD
09:00:00      9        1   209  Tern starts loading
09:00:00      9        0   209  car 43 frees its booth for lane 1
09:00:00      8        0     0  Tern sails with 22 (214 of 300 m), leaving 9 behind
