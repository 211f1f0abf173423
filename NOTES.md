# Notes

## Rules that must always hold
1. Every layout faces the very same vehicles, arriving at the same moments.
2. The same port file and seed give the same result, and a replay shows the very day that was scored.
3. No vehicle vanishes or is counted twice. Each one sails, or is still waiting when the day ends.
4. No vehicle squeezes into a holding lane or a deck lane that's too short for it, or that isn't meant for its type.
5. A winner is only named when the difference stands clear of the day-to-day noise. If no layout is really better than another, at most 5% of comparisons show any clear difference, over all three measures. If none is better for any type, at most 5% of explanations do. "No better" means that each day's difference is as likely to fall one way as the other.
6. No random number from C is used until it has been checked to be at least 0 and below 1.
7. A layout that clearly strands more vehicles than another is never named the winner, and is never said to beat it, whichever measure is preferred.
8. `--prefer` changes only the conclusion, and a layout that wins without it also wins with it. Every figure, noise and "Clearly better" stays as it is.
9. A latecomer never boards while a vehicle that was in time is at the front of a lane and fits aboard.
10. For the same port, days and seed, an explanation's types, its sailings and its four reasons each add up, before rounding, to exactly what the comparison says was left behind.
11. The vehicles that are called stuck at a sailing would all fit aboard together, beside those that were in time and sailed on it.
12. A type that never comes changes no figure of a comparison, whichever lanes take it.
13. A name is found exactly when it would be refused as a repeat.

## Other rules
**A day**
- A day's vehicles depend only on the seed, the day's number, and the port's vehicle types, traffic and daily swing. Adding days or layouts doesn't change them, though more layouts raise the noise that a difference has to clear.
- Vehicles that block booths move up as each vehicle boards, and get the new room in the order that they were held. So a held car waits for a truck that was held before it and could use the same lane. Once nobody else can board, the car may take room that's too short for that truck.
- A check-in that ends in the second that a ferry leaves can still board it. A vehicle that arrives in that second can't.

**A comparison**
- A truck counts as one vehicle, as a car does.
- With no winner, each layout that's beaten gets a "Ruled out" line, which names the first listed layout that beats it. With `--prefer`, layouts can beat each other in a circle, and then all of them are ruled out.
- With `--prefer`, the conclusion begins with the preference, even if there's no winner. Its lines on pairs that are too close to call, or where stranding outweighs the preference, come last, before any caution. They're in listed order, of the first layout that they name and then the second.

**An explanation**
- An explanation of fewer than 500 days ends with the same caution as a comparison. A replay has none.
- Every type is shown, and shares in the 5%, even one that never comes. Fewer than three types count as three.
- When those that a sailing left are tried on its deck, the vehicles that were in time and sailed keep their deck lanes. Each one that's tried goes by the usual choice of a lane, and one that doesn't fit holds up nobody. A stuck vehicle counts where it stood as the ferry sailed, even if the next ferry's loading moves it in that same second.

**Ports that are refused**
- A type in the traffic has no lane in some layout, or may arrive too late for every ferry that can carry it. That goes for a flow with 0 an hour too, since the planner may turn that flow on.
- Two ferries would load or leave at the same time, since there's one berth, or a ferry would start loading before 00:00.
- A field isn't known.
- Several sailings leave by the time that the traffic starts: the refusal names the first that's listed.
