# Reviews

## 2027-01-06, at e15870f
One small bug. No wrong figure, lost vehicle or panic was seen.

### What was tried
- A separate model, which ticks a second at a time, on 500 random ports with many ties, instant check-ins and ferries back to back. It agreed on every figure of `compare` and `explain`, the conclusion under each `--prefer`, the worst day, each replayed sailing, and which ports are refused as unfair.
- About 100 odd files and options: cut short, doubled, repeated keys, other encodings, each limit's edge, odd names, links, and the output piped back in. README.md's samples match the program.
- Size: a day of 4.8 million vehicles takes 4 to 8 s, and 100 layouts of the sample take 15 s.

### Bug
**A name isn't found if its accent or case was typed another way.** It's refused with a message, so no figure is wrong.
- Input: in ports/otter-bay.json, rename "today" to `"cafe\u0301"`, and run `replay PORT --layout café`, typing the é as one character.
- Right answer: that layout's replay. NOTES.md says that case, spaces at either end and the way that an accent was typed "don't make a name different", and the program refuses a file with both spellings as a repeat.
- What it did: exit 2, with `there's no layout named "café", only "café", "long approach", "second booth"`.
- `--layout Today` is refused too. So is a type that's spelled another way in `mix` or `takes`, with exit 1, as in `there's no vehicle type named "véhicule"`.

### For the owner to decide
Each follows a written rule, but could mislead a planner. The worst is first.

1. **With `--prefer`, the seed can pick the winner, even at 500 days.** In ports/gannet-sound.json, give "today" an `approach_m` of 5000, and run `compare --prefer road`. Of seeds 1 to 100, 48 name "today" and 51 name "two truck lanes", with no caution. Their gap on the road is near the noise, and when it's too close to call, the other measures decide the other way. Should the report say when a winner came from that fallback?
2. **Rare stranding doesn't stop a winner.** In that port, seed 1 names "today", which strands 0.25 a day against 0.00, and 15 on its worst day. That's "too close to call", although README.md's heading says that no preference makes up for stranding. With `--days 1000`, or without the third layout, it's clear and there's no winner. Should a winner that stranded more carry a warning?
3. **A type that never comes can decide a trial.** In ports/otter-bay.json, add a type "van" with no traffic. Give two layouts one booth, a 20 m approach, a 90 m lane for cars and trucks, and then a 150 m lane. If that lane takes cars, 0.55 are left behind a day. If it takes cars and vans, 26.90 are, and the first layout wins. Both lanes then take two types, so cars fill the trucks' only lane because it's listed first. Listing it last gives 0.55 again. Deck lanes do the same. Should the choice of a lane change, or README.md warn that the order matters?
4. **Leaving out `loading_minutes` changes the figures greatly.** Without the sample's 10 minutes, "today" leaves 85.87 behind a day, not 7.51, and strands 6.03, not 0.25. Should it have no default?
5. **A sailing written as `00:30` leaves before the day's traffic, with no warning.** Give Otter Bay traffic from 20:00 to 22:55, and sailings at 21:00, 22:00, 23:00 and 00:30. "today" strands 9.07 a day, against 1.11 with `24:30`. Should a sailing that nobody can be in time for be refused?
6. **NOTES.md's open question still stands.** test/cases/stranding_trade_off.json with `--prefer left-behind` has no winner, where the ticket's words give "cars first". The report doesn't say that stranding is the reason.
7. **A very large yard is slow once it fills.** With 200 lanes, 30 booths, 48 sailings of twenty 180 m lanes and 23,000 vehicles a day, comparing three layouts took 7 minutes. With 20 lanes it took 68 s. That's beyond any one-berth port, so it isn't counted as a bug. With 60 lanes and 4,700 vehicles it took 18 s.

These gaps were settled by an earlier ticket, and are still as README.md says:
- A short trial can name a layout that's far worse on a few days. Take the sample's first two layouts, with approaches of 5000 and 0. "today" wins for 99 of 100 seeds at 30 days, with the caution, and for none at 500.
- A short shared lane wins at the trucks' cost. In test/cases/trucks_pay.json it leaves 2.64 trucks behind a day against 1.87, and only `explain` shows that.
- A latecomer can take the last room. In test/cases/latecomer_in_front.json, one shared lane leaves 0.82 behind a day, against 0.38 with two.

## 2027-01-06, at f3b04d8
No new bug. The code is the same as in the review above, so its bug and its seven points still stand. This review looked where that one didn't.

### What was tried
- **The random traffic,** read from about 7,000 replayed days. The counts, arrival times, mixes, check-in times and daily swing fit their distributions. Neighboring days and seeds are unrelated, and changing a mix or a check-in time moves no arrival.
- **False alarms.** Two mirror-image layouts showed a clear difference for 0, 5 and 2 of 1,000 seeds, at 15, 100 and 500 days. That's well within the 5%.
- **The timeline.** A separate checker followed 299,000 lines of `replay --every-move`, on 400 random ports. It agreed with every column, choice of lane, boarding and total.
- **Changes that shouldn't matter,** on those ports: shifting every time, tripling every length, reordering layouts or ferries, scaling a mix, and adding an empty flow or a lane that nothing fits. None changed a figure or a winner.
- **Bad numbers from C,** in a scratch copy. With 1, NaN or a number just below 0, each command exits with 4 and prints no results. 0 and erand48's largest number cause no panic.
- **The released program:** through a link, from another folder, reading a pipe, 32 at once, and paused for over a minute. Each gave the same output. With its C helper missing, cut short or killed, it stops with a message and no results. A helper that can't start exits with 2, as a bad option does.
- **Size:** a million days of Otter Bay take 3 minutes and 180 MB. An overloaded ferry every 5 minutes, 999 booths, 150 types and 790 flows each take at most 15 s for 500 days.

### For the owner to decide
Each follows a written rule, but could mislead a planner. The worst is first.

1. **Longer shared lanes can lose clearly to shorter ones, because cars park behind trucks while other lanes stand empty.** In ports/otter-bay.json, let Tern leave at 09:00, 11:00 and 12:00. Add a ferry at 08:00 and 10:00, which loads for 5 minutes and has one 300 m lane for cars only. Give two layouts two booths, a 60 m approach and eight lanes that take every type, of 60 m in one and 150 m in the other. The short lanes win for all of seeds 1 to 20. With seed 1 they leave 18.87 behind a day, against 34.94. In the long layout, the car ferry sails a fifth full while four lanes are never used. A marshal would keep the trucks apart, so the trial judges the parking rule more than the yard. This is the rule of point 3 above, but no order of the lanes avoids it. It's not common: of 600 variants of the sample with a booth, a lane or length added, the smaller layout won 9, and 8 of those had shared lanes made longer. Should the choice of a lane change, or README.md warn of it?
2. **A port that never closes looks far better than it is.** Each day starts empty, which NOTES.md says and README.md doesn't. Give Otter Bay 30 vehicles an hour from 00:00 to 23:55, and a sailing every hour from 01:00 to 24:00. "today" leaves 731.94 behind a day, and strands 52.85. Run the same pattern to 48:00, and it leaves 2511.64, so about 1,780 on the second day. "second booth" goes from 35.58 to 70.87, so only the layout that can't keep up is flattered. Should the report warn when many are stranded?
3. **The winner can have by far the longest wait.** In ports/gannet-sound.json, raise the first flow to 45 an hour, and give "two truck lanes" the loading `lane_by_lane`. It wins, and is said to be "clearly worse on none", with a longest wait of 451 minutes against 289 and 232. With `first_come` its longest is 209. The table shows this, but waits aren't among the three measures. Should the conclusion mention them?
4. **A weight of 0 in a `mix` is refused,** with `"traffic[0].mix.*": must be at least 1`. README.md only asks for whole numbers, and `{"car": 9, "truck": 0}` is a natural way to try a day with no trucks. Should it be allowed?
