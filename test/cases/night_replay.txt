Otter Bay at night, layout "today": day 25, the worst of 40, seed 5
Vehicles: 58, of which 49 missed a sailing and 23 never sailed
Left behind, over all sailings: 58
Minutes on the road: 127.9

    Time  Queue  Blocked    L1    L2
                  booths   35m  150m
22:34:17      2        0     0     0  THE QUEUE REACHES THE ROAD
22:34:52      2        0  17.5     0  the road is clear
22:37:28      2        0    35     0  THE QUEUE REACHES THE ROAD
22:38:55      1        0    35    10  the road is clear
22:41:50      1        1    35    10  truck 5 finds no room, and blocks its booth
22:54:07      4        1    35    10  THE QUEUE REACHES THE ROAD
23:00:00      9        1    35    10
23:25:00     21        1    35    10  Tern starts loading
23:25:00     21        0    35    10  truck 5 frees its booth for lane 1
23:30:00     17        0     0     0  Tern sails with 9 (95 of 300 m), leaving 17 behind
23:43:01     18        1    35    20  truck 16 finds no room, and blocks its booth
24:00:00     21        1    35    20
24:10:00     23        1    35    20  Tern starts loading
24:10:00     23        0    35    20  truck 16 frees its booth for lane 1
24:15:00     21        0     0     0  Tern sails with 12 (110 of 300 m), leaving 18 behind
24:26:01     23        1    35    25  truck 29 finds no room, and blocks its booth
24:30:00     23        1    35    25
24:55:00     29        1    35    25  Tern starts loading
24:55:00     29        0    35    20  truck 29 frees its booth for lane 1
25:00:00     22        0     0     0  Tern sails with 14 (107.5 of 300 m), leaving 23 behind
