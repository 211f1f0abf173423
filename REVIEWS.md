# Reviews

## 2027-01-06, at e15870f
One small bug. No wrong figure, lost vehicle or panic was seen.

### What was tried
- A separate model, which ticks a second at a time, on 500 random ports with many ties, instant check-ins and ferries back to back. It agreed on every figure of `compare` and `explain`, the conclusion under each `--prefer`, the worst day, each replayed sailing, and which ports are refused as unfair.
- About 100 odd files and options: cut short, doubled, repeated keys, other encodings, each limit's edge, odd names, links, and the output piped back in. README.md's samples match the program.
- Size: a day of 4.8 million vehicles takes 4 to 8 s, and 100 layouts of the sample take 15 s.

### Bug
**A name isn't found if its accent or case was typed another way.** It's refused with a message, so no figure is wrong.
- Input: in ports/otter-bay.json, rename "today" to `"cafe\u0301"`, and run `replay PORT --layout café`, typing the é as one character.
- Right answer: that layout's replay. NOTES.md says that case, spaces at either end and the way that an accent was typed "don't make a name different", and the program refuses a file with both spellings as a repeat.
- What it did: exit 2, with `there's no layout named "café", only "café", "long approach", "second booth"`.
- `--layout Today` is refused too. So is a type that's spelled another way in `mix` or `takes`, with exit 1, as in `there's no vehicle type named "véhicule"`.

### For the owner to decide
Each follows a written rule, but could mislead a planner. The worst is first.

1. **With `--prefer`, the seed can pick the winner, even at 500 days.** In ports/gannet-sound.json, give "today" an `approach_m` of 5000, and run `compare --prefer road`. Of seeds 1 to 100, 48 name "today" and 51 name "two truck lanes", with no caution. Their gap on the road is near the noise, and when it's too close to call, the other measures decide the other way. Should the report say when a winner came from that fallback?
2. **Rare stranding doesn't stop a winner.** In that port, seed 1 names "today", which strands 0.25 a day against 0.00, and 15 on its worst day. That's "too close to call", although README.md's heading says that no preference makes up for stranding. With `--days 1000`, or without the third layout, it's clear and there's no winner. Should a winner that stranded more carry a warning?
3. **A type that never comes can decide a trial.** In ports/otter-bay.json, add a type "van" with no traffic. Give two layouts one booth, a 20 m approach, a 90 m lane for cars and trucks, and then a 150 m lane. If that lane takes cars, 0.55 are left behind a day. If it takes cars and vans, 26.90 are, and the first layout wins. Both lanes then take two types, so cars fill the trucks' only lane because it's listed first. Listing it last gives 0.55 again. Deck lanes do the same. Should the choice of a lane change, or README.md warn that the order matters?
4. **Leaving out `loading_minutes` changes the figures greatly.** Without the sample's 10 minutes, "today" leaves 85.87 behind a day, not 7.51, and strands 6.03, not 0.25. Should it have no default?
5. **A sailing written as `00:30` leaves before the day's traffic, with no warning.** Give Otter Bay traffic from 20:00 to 22:55, and sailings at 21:00, 22:00, 23:00 and 00:30. "today" strands 9.07 a day, against 1.11 with `24:30`. Should a sailing that nobody can be in time for be refused?
6. **NOTES.md's open question still stands.** test/cases/stranding_trade_off.json with `--prefer left-behind` has no winner, where the ticket's words give "cars first". The report doesn't say that stranding is the reason.
7. **A very large yard is slow once it fills.** With 200 lanes, 30 booths, 48 sailings of twenty 180 m lanes and 23,000 vehicles a day, comparing three layouts took 7 minutes. With 20 lanes it took 68 s. That's beyond any one-berth port, so it isn't counted as a bug. With 60 lanes and 4,700 vehicles it took 18 s.

These gaps were settled by an earlier ticket, and are still as README.md says:
- A short trial can name a layout that's far worse on a few days. Take the sample's first two layouts, with approaches of 5000 and 0. "today" wins for 99 of 100 seeds at 30 days, with the caution, and for none at 500.
- A short shared lane wins at the trucks' cost. In test/cases/trucks_pay.json it leaves 2.64 trucks behind a day against 1.87, and only `explain` shows that.
- A latecomer can take the last room. In test/cases/latecomer_in_front.json, one shared lane leaves 0.82 behind a day, against 0.38 with two.
