Holm, layout "long first": day 11, seed 1
Vehicles: 7, of which 0 missed a sailing and 0 never sailed
Left behind, over all sailings: 0
Minutes on the road: 0.0

    Time  Queue  Blocked    L1    L2
                  booths  300m  300m
08:31:03      1        0     0     0  truck 1 arrives
08:31:03      0        0     0     0  truck 1 reaches a booth
08:32:22      1        0     0     0  car 2 arrives
08:32:22      0        0     0     0  car 2 reaches a booth
08:32:47      0        0     5     0  car 2 parks in lane 1
08:34:03      0        0     5    18  truck 1 parks in lane 2
08:42:41      1        0     5    18  car 3 arrives
08:42:41      0        0     5    18  car 3 reaches a booth
08:42:53      0        0    10    18  car 3 parks in lane 1
08:46:06      1        0    10    18  truck 4 arrives
08:46:06      0        0    10    18  truck 4 reaches a booth
08:49:11      0        0    10    36  truck 4 parks in lane 2
08:52:56      1        0    10    36  truck 5 arrives
08:52:56      0        0    10    36  truck 5 reaches a booth
08:55:48      1        0    10    36  car 6 arrives
08:55:48      0        0    10    36  car 6 reaches a booth
08:56:00      0        0    10    54  truck 5 parks in lane 2
08:56:01      0        0    15    54  car 6 parks in lane 1
08:59:42      1        0    15    54  truck 7 arrives
08:59:42      0        0    15    54  truck 7 reaches a booth
09:00:00      0        0    15    54  Tern starts loading
09:00:00      0        0    15    36  truck 1 boards from lane 2 to deck lane 1
09:00:00      0        0    10    36  car 2 boards from lane 1 to deck lane 1
09:00:00      0        0     5    36  car 3 boards from lane 1 to deck lane 1
09:00:00      0        0     5    18  truck 4 boards from lane 2 to deck lane 1
09:00:00      0        0     0    18  car 6 boards from lane 1 to deck lane 1
09:00:00      0        0     0    18  Tern sails with 5 (51 of 55 m), leaving 0 behind
09:01:49      0        0     0    36  truck 7 parks in lane 2
09:30:00      0        0     0    36  Wren starts loading
09:30:00      0        0     0    18  truck 5 boards from lane 2 to deck lane 1
09:30:00      0        0     0     0  truck 7 boards from lane 2 to deck lane 1
09:30:00      0        0     0     0  Wren sails with 2 (36 of 200 m), leaving 0 behind
