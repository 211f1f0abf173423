# Ferry Lane Layout Trials
This program helps a ferry port's planner to choose a layout before repainting the holding yard. Would another truck lane help, or another booth? You describe your booths, lanes, sailings and traffic in a file. The program plays the same simulated days through each layout, and shows which one leaves fewer vehicles behind, strands fewer and keeps the queue off the road. It only names a winner if the difference stands clear of the day-to-day noise.

It has three commands. `compare` judges the layouts, `explain` shows who is left behind and why, and `replay` shows one day as a timeline.

## Comparing layouts
Build the program in this folder with `stet release -o out/ferry-trials`, which takes a few minutes. It needs a C compiler, since the random numbers come from the GNU C library's `erand48`. If you move the program, keep the whole of out/ together.

Then compare the three layouts of Gannet Sound, a made-up port that you can copy to describe your own. The program plays 500 days with seed 1, unless you choose others with `--days N` and `--seed N`. The same file, days and seed always give the same result.
```
$ out/ferry-trials compare ports/gannet-sound.json
Gannet Sound: 500 days, seed 1, 493.1 vehicles a day

                 Left behind  Stranded  Missed a  Mean wait  Longest wait  On the road
Layout                 a day     a day   sailing        min           min    min a day
today                   7.51      0.25      1.5%       48.6           212        35.15
two truck lanes         1.50      0.00      0.3%       46.9           149         1.10
extra booth             1.91      0.00      0.4%       47.0           150        14.76

Vehicles left behind a day      Difference  Noise  Clearly better
two truck lanes vs today             -6.01   2.69  two truck lanes
extra booth vs today                 -5.61   2.42  extra booth
extra booth vs two truck lanes       +0.40   0.42  (too close to call)

Vehicles stranded a day         Difference  Noise  Clearly better
two truck lanes vs today             -0.25   0.27  (too close to call)
extra booth vs today                 -0.25   0.27  (too close to call)
extra booth vs two truck lanes        0.00   0.00  (too close to call)

Minutes on the road a day       Difference  Noise  Clearly better
two truck lanes vs today            -34.05   9.66  two truck lanes
extra booth vs today                -20.39   6.35  extra booth
extra booth vs two truck lanes      +13.66   4.09  two truck lanes

Winner: two truck lanes
Against every other layout, it's clearly better on at least one measure and clearly worse on none.
```
- **Left behind** counts each time that a ferry leaves without a vehicle that arrived in time for it and that it could have carried, even one that's still out on the road. A vehicle that's left twice counts twice. **Missed a sailing** is the share of vehicles that were left at least once.
- **Stranded** vehicles are still there after the last sailing.
- A **wait** runs from arrival to departure, or to the last sailing for a stranded vehicle.
- **On the road** is the time for which the queue for the booths is longer than the approach.
- A layout beats another if it's clearly better on at least one of the three measures and clearly worse on none. So stranding alone can decide a trial, and a trade-off has no winner unless you prefer a measure.
- A difference is clear only if it's larger than the **noise**. The noise comes from the day-by-day differences, by Hoeffding's inequality, and more days make it smaller. If each day's difference is as likely to fall one way as the other, at most 5% of trials show any clear difference, over all three measures. It takes at least 11 days to tell two layouts apart, and 13 for three.
- A few freak days can't decide a trial, and a short one may not meet any. So it can favor a layout that's a little better on most days and far worse on a few. Use at least the default 500 days for a decision. A shorter comparison ends with a caution that says so.

## Before you trust the figures
- **Each day starts empty,** and ends at the last sailing. Stranded vehicles aren't carried over to the next day. That flatters a port that never closes and can't keep up, since its real backlog would grow from day to day.
- **The figures depend heavily on `loading_minutes`,** which is 0 if you leave it out. Gannet Sound's ferries load for 10 minutes. With that left out, "today" leaves 85.87 vehicles behind a day, and not 7.51.
- **Waits are shown but not judged,** so the winner can have the longest. Look at the two columns of waits yourself.

## Saying which measure matters most
In ports/otter-bay.json, a long approach keeps the queue off the road, but a second booth leaves fewer behind. That's a trade-off, so there's no winner. `--prefer MEASURE` can settle it, where MEASURE is `left-behind`, `stranded` or `road`.
```
$ out/ferry-trials compare ports/otter-bay.json --prefer road
...
Vehicles left behind a day     Difference  Noise  Clearly better
...
second booth vs long approach      -17.33   4.06  second booth
...
Minutes on the road a day      Difference  Noise  Clearly better
long approach vs today             -68.05  14.57  long approach
second booth vs today              -52.54  11.18  second booth
second booth vs long approach      +15.51   4.50  long approach

Preferred: fewer minutes on the road.
Winner: long approach
It wins only by that preference, and is clearly worse on another measure.
```
**Choose the measure before you see the figures.** With `--prefer left-behind`, the same days make "second booth" the winner. If you choose afterward, you may only be picking the answer that you like.

- A layout that's clearly better than another on the preferred measure beats it, however much worse it is on left behind or on the road. Here the clear road costs 17 more vehicles left behind a day.
- **No preference makes up for stranding.** A layout that clearly strands more vehicles than another never beats it, so it can't win. If there's no winner, the conclusion names each pair where that cancels a clear lead on your measure: `Stranding outweighs the preference: cars first clearly strands more than trucks first.`
- Where the preferred measure is too close to call, that pair is judged as it is without the option. The winner still has to beat every other layout, and the conclusion names each one that it beat this way: `Against today, the preferred measure is too close to call, so the other measures decided.` Another seed or more days may then name another winner.
- Only the conclusion changes, and a layout that wins without the option still wins with it. `explain` and `replay` don't take it.

## Explaining who is left behind
`explain` plays the same days as `compare`, given the same `--days` and `--seed`, and shows what to change next and who pays for it. Each layout gets three tables: by type, by sailing and by holding lane. `--layout NAME` shows only that layout and the pairs that include it, and changes no figure.
```
$ out/ferry-trials explain ports/gannet-sound.json
Gannet Sound: 500 days, seed 1, 493.1 vehicles a day

Layout "today"

           Vehicles  Left behind  Stranded  Missed a  Mean wait  Longest wait
Type          a day        a day     a day   sailing        min           min
car           397.0         5.64      0.20      1.4%       48.3           184
camper         49.0         0.79      0.02      1.6%       49.1           167
truck          47.1         1.09      0.04      2.3%       50.8           212
All types     493.1         7.51      0.25      1.5%       48.6           212

                  Carried   Deck  Left behind  No room  Stuck in  Stuck at   Stuck in
Sailing             a day   used        a day   aboard    a lane   a booth  the queue
07:30 Puffin         51.6  61.3%         0.10     0.00      0.00      0.04       0.06
09:00 Shearwater     52.3  72.2%         1.28     0.28      0.00      0.22       0.78
10:30 Puffin         52.2  65.2%         2.47     0.19      0.00      0.40       1.88
12:00 Shearwater     54.1  68.6%         0.72     0.44      0.00      0.06       0.22
13:30 Puffin         52.3  60.6%         0.33     0.12      0.00      0.05       0.16
15:00 Shearwater     51.5  65.4%         0.27     0.12      0.00      0.03       0.12
16:30 Puffin         60.1  67.5%         0.38     0.13      0.00      0.06       0.19
18:00 Shearwater     72.5  87.1%         1.71     1.56      0.01      0.03       0.12
19:30 Puffin         46.3  53.9%         0.25     0.10      0.00      0.05       0.10
All sailings        492.8  66.6%         7.51     2.93      0.01      0.93       3.64

      Length  Mean peak  Highest peak       Full
Lane       m          m             m  min a day  Takes
L1        90       87.5          87.5      77.10  truck
L2        90       89.6            90       0.00  car, camper
L3        90       89.5            90       0.00  car, camper
L4        90       87.5            90       0.00  car, camper
L5        90       64.0            90       0.00  car, camper
L6        90       23.6            90       0.00  car, camper
L7        90        2.9            85       0.00  car, camper
...
```
Today's layout leaves 7.51 vehicles behind a day. Most are cars, but a truck is the likeliest to miss a sailing. Only 2.93 had no room aboard. The rest were stuck, most of them in the queue, and the 10:30 leaves the most although it sails a third empty. The lanes show why: the one truck lane is full for 77 minutes a day, while trucks block the booths, and L7 is nearly always empty. So a car lane can be spared for trucks, as the winner does.
```
Layout "two truck lanes"
...
                  Carried   Deck  Left behind  No room  Stuck in  Stuck at   Stuck in
Sailing             a day   used        a day   aboard    a lane   a booth  the queue
...
18:00 Shearwater     72.5  87.0%         1.04     1.03      0.00      0.00       0.00
19:30 Puffin         45.7  53.2%         0.00     0.00      0.00      0.00       0.00
All sailings        493.1  66.6%         1.50     1.43      0.00      0.02       0.05
...
Left behind a day: truck        Difference  Noise  Clearly better
two truck lanes vs today             -0.64   0.30  two truck lanes
extra booth vs today                 -0.59   0.28  extra booth
extra booth vs two truck lanes      +0.050  0.046  two truck lanes
```
Of the 1.50 that the winner still leaves, 1.43 had no room aboard, mostly at 18:00. So look at that sailing next, before more lanes or booths. The last tables, one for each type, show that trucks gain from the change too.

- **Carried** and **Deck used** include latecomers. A figure with nothing to divide by is `-`.
- Each vehicle that a sailing leaves behind gets one reason. Take the latecomers off the deck as it sailed, and try those that were left, in order of arrival. One that fits uses up that room, and was **stuck** where it stood as the ferry sailed: in a lane, at a booth (checking in or held), or in the queue (the road included). The rest had **no room aboard**. This is only a reckoning, and changes nothing in the day.
- A lane's **peak** on a day is the most meters that `replay --every-move` shows in it. It's **full** while a vehicle that it could take when empty blocks a booth, up to the last sailing. Several lanes can be full at once.
- The tables for each type share a 5% of their own, among every pair and every type, and are never less strict than `compare`. They name no winner.

**"No room aboard" doesn't clear the layout.** It can come from an earlier sailing's backlog, which a better layout might have cleared. At 12:00, today's layout has no room for 0.44 vehicles a day, and "two truck lanes" for only 0.05, with the same ferry and the same traffic.

## Replaying the worst day
`replay` shows the day that left the most vehicles behind. A tie goes to the longer time on the road, and then to the earlier day. `--layout NAME` chooses a layout other than the first, `--day N` shows a day other than the worst, and `--every-move` follows each vehicle. Give it the same `--days` and `--seed` as the comparison. The columns show the vehicles in the queue, the booths that are blocked, and the meters in use in each lane.
```
$ out/ferry-trials replay ports/gannet-sound.json
Gannet Sound, layout "today": day 337, the worst of 500, seed 1
Vehicles: 606, of which 184 missed a sailing and 15 never sailed
Left behind, over all sailings: 184
Minutes on the road: 403.5

    Time  Queue  Blocked    L1    L2    L3    L4    L5    L6    L7
...
08:00:00      0        0    35  85.5  13.5     0     0     0     0
08:18:49      1        1  87.5  85.5    72     0     0     0     0  truck 96 finds no room, and blocks its booth
08:19:57      1        2  87.5  85.5    72     0     0     0     0  truck 98 finds no room, and blocks its booth
08:24:28      7        2  87.5  85.5    72     0     0     0     0  THE QUEUE REACHES THE ROAD
08:30:00     13        2  87.5  85.5    72     0     0     0     0
08:50:00     27        2  87.5  85.5    72     0     0     0     0  Shearwater starts loading
08:50:00     27        1  87.5    30    72     0     0     0     0  truck 96 frees its booth for lane 1
08:50:00     27        0  87.5    10    72     0     0     0     0  truck 98 frees its booth for lane 1
08:58:05     12        0     0     0     0     0     0     0     0  the road is clear
...
```

## Exit codes
All three commands use the same codes.

| Code | What it means |
|-|-|
| 0 | The report was printed, with or without a winner. |
| 1 | The port file couldn't be read, or was refused. |
| 2 | An option was wrong, or named a layout that the port doesn't have. |
| 3 | Some of the output was lost. |
| 4 | C gave a bad random number, so there are no results. |

## Describing a port
Vehicles join one queue for the booths, check in, and park in a holding lane. One that finds no room blocks its booth. While a ferry loads, vehicles board from the fronts of the lanes, and those held at the booths move up behind them. Nobody overtakes in the queue or in a lane, so a vehicle that doesn't fit aboard holds up those behind it. The file is JSON, and a `?` marks what may be left out.

| Field | What it holds |
|-|-|
| `name` | The port's name. |
| `vehicle_types` | Each has a `name`, a `length_m` that includes the gap to the next vehicle, and `check_in_seconds` with the `fastest`, `typical` and `slowest` time. |
| `traffic` | Flows, which add up where they overlap. Each has `from`, `to`, `per_hour`, and a `mix` of whole-number weights, as in `{"car": 9, "truck": 1}`. A weight is at least 1, so leave a type out of the mix if none of it comes. Vehicles arrive at random at that rate. |
| `daily_swing_percent`? | The most that a whole day may be busier or quieter than expected. 0 by default. |
| `ferries` | Each has a `name`, the times that it `departs`, a `deck` of lanes, and `loading_minutes`? (0 by default), for which its ramp is open. |
| `cutoff_minutes`? | A vehicle is in time for a sailing if it arrives more than this long before it. 0 by default. |
| `layouts` | Two or more. Each has a `name`, `booths`, `approach_m` (the room to queue before the road), `lanes` and `loading`?. |
| a lane | Its `length_m`, and the types that it `takes`? (all by default). |
| `loading`? | Which front vehicle boards next: `first_come` (the default), `longest_first` or `lane_by_lane`. |

Times run from `00:00` to `48:00`, for a day that goes past midnight. Lengths are exact to the centimeter, up to 100,000 m, and a flow may have up to 100,000 vehicles an hour.

**Names are the same** if they differ only in case, spaces at either end, the way that an accent was typed, a zero-width space (U+200B), or a no-break space (U+00A0) in place of a space. Two layouts or two types can't have the same name. `--layout`, `mix` and `takes` find a name however it's typed, and it's printed as it was defined. A `mix` that names a type twice is refused, and in `takes` it counts once. Other look-alikes, such as a Cyrillic "о" for a Latin "o", may pass as different names.

**Times after midnight go on from `24:00`,** so half past midnight is `24:30`. A port is refused if a sailing leaves at or before the start of the earliest flow with more than 0 an hour, unless there's no such flow. That can't catch every slip: if traffic starts at `05:00`, or a night flow is written from `00:00`, the next morning's `06:00` passes as that same day's. Write it as `30:00`.

**A vehicle takes the least shared lane.** In the yard and on deck, it goes to the lane with room that takes the fewest types, and then to the first that's listed. Only types that come are counted: those in the mix of a flow with more than 0 an hour. The rule has two limits.
- **Even a very rare type counts, so the lanes' order matters.** With one van a year, a lane for cars and vans is as shared as one for cars and trucks. Cars then fill whichever is listed first, even if it's the trucks' only lane. So list first the lanes that should fill first.
- **Longer lanes can lose.** Cars may park behind trucks while other shared lanes stand empty, and are then held up when a truck can't board. Shorter lanes fill sooner, which spreads the vehicles out. The lanes' peaks in `explain` show whether some go unused.

**Latecomers board last.** A latecomer isn't in time for the sailing that's being loaded, though it may be for the next. It only boards when no vehicle that was in time is at the front of a lane and fits aboard, and `loading` then chooses among the latecomers. But nobody overtakes in a lane, and no deck room is saved for a vehicle that hasn't reached the front of one. So a latecomer that got through the booths first can still take the last room.

**A car may pass a held truck.** A car that has just checked in may take room that's too short for a truck that's held at its booth. Several cars may then sail in that truck's place. So a short shared lane can leave fewer vehicles behind than a long one, at the trucks' cost. `explain` shows whether it does.

## What's proved
The compiler proves these rules for every port that's accepted, as it was read, and for any numbers that C gives. They're about runs that finish: it isn't proved that the program never crashes or always ends.

**The trial is fair.**
- Each day's vehicles are drawn once, and every layout gets exactly those. All three commands ask for them by your seed and the day's number, and the days use no clock, file or other source of chance.
- Each vehicle has its type's length, and comes from a flow with that type in its mix. It has a lane in every layout, and is in time for a ferry that can carry it.
- If there's any traffic, some of it starts before each sailing leaves.

**A day keeps the rules.**
- Each sailing is made once, in order. Each vehicle ends the day on one ferry or stranded, and none sails before it has checked in.
- No holding lane or deck lane holds more than its length, or a type that it isn't meant for. No more booths are in use than the layout has.
- A vehicle only queues while every booth is in use. It only blocks a booth while no lane has room for it, or the room is saved for one that was held before it.
- A ferry only leaves a vehicle that had already checked in if it doesn't fit aboard, or another that's waiting and could share a holding lane with it doesn't.
- Each single choice of a lane, or of who boards next, is made as described above, with latecomers last.

**The scores and the winner follow from the days.** Here "clearly" means by more than the noise.
- Each day's left behind, missed a sailing, stranded, waits and time on the road are as defined above. A stranded vehicle always counts as left behind.
- The conclusion names a winner exactly when one layout beats every other, by the rules above. A layout that clearly strands more than another never beats it.
- `--prefer` changes only the conclusion. A layout that wins without it also wins with it, and one that only wins with it is clearly worse than some layout on another measure.
- Without `--day`, a replay plays the layout's worst day.

**An explanation adds up.**
- It scores each layout as a comparison does. Before rounding, its types add up to the total left behind, and so do its sailings' four reasons.
- Those that are called stuck would all fit aboard together, beside those that were in time and sailed. None of the rest would fit in the gaps that remain.

## What's checked on every run
Each number from C has to be at least 0 and below 1, or the program stops with no results. It's proved that this check lets no bad number through, and changes no good one. The program also stops if it draws an arrival outside its flow's hours, or a check-in time outside its type's range.

## What's only tested
Tests try these on examples, and many of them on generated inputs too.
- **The random days.** The C code follows the formula in POSIX, and the traffic has the right rates, mixes and check-in times, from three separate streams. The same seed and day give the same vehicles, and others give different ones.
- **The noise.** It's the right size for the 5% that's promised, in a comparison and in an explanation.
- **Whole days.** They agree with a slow model that ticks a second at a time. That covers the order of events and of held vehicles, who is in front of whom, and that a day is made of just the choices that are proved. A type that never comes changes no figure of a comparison.
- **An explanation's details.** These are the row that each count goes in, the order in which vehicles are tried on deck, where a stuck one stood, what each sailing carried, each type's other figures, and each lane's peak and time full.
- **The input.** The port and the options are read as they're written, and a fair port is accepted. A name is found exactly when it would be refused as a repeat.
- **The printing.** This takes in the averages, the "Noise" and "Clearly better" columns, all of the conclusion but who wins, the caution, the timeline and the exit codes.
