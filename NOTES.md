# Notes

## Open questions
1. Should a flow with 0 an hour be let off the check that its types have a lane and a ferry? Such a flow doesn't count for the choice of a lane, or for when the traffic starts. But a port is still refused if a type in its mix has no lane in some layout, or no ferry, though that type may never come. The ticket doesn't name that check, so it's kept.

## Rules that must always hold
1. Every layout faces the very same vehicles, arriving at the same moments.
2. The same port file and seed give the same result, and a replay shows the very day that was scored.
3. No vehicle vanishes or is counted twice. Each one sails, or is still waiting when the day ends.
4. No vehicle squeezes into a holding lane or a deck lane that's too short for it, or that isn't meant for its type.
5. A winner is only named when the difference stands clear of the day-to-day noise.
6. No random number from C is used until it has been checked to be at least 0 and below 1.
7. A layout that clearly strands more vehicles than another is never named the winner, and is never said to beat it, whichever measure is preferred.
8. A latecomer never boards while a vehicle that was in time is at the front of a lane and fits aboard.
9. If no layout is really better than another, at most 5% of trials show any clear difference, over all three measures. "No better" means that each day's difference is as likely to fall one way as the other.
10. For the same port, days and seed, an explanation's types, its sailings and its four reasons each add up, before rounding, to exactly what the comparison says was left behind.
11. The vehicles that are called stuck at a sailing would all fit aboard together, beside those that were in time and sailed on it.
12. If no layout is really better for any type, in the sense of rule 9, at most 5% of explanations show any clear difference.
13. `--prefer` changes only the conclusion. Every figure, noise and "Clearly better" stays as it is.
14. A layout that wins without `--prefer` also wins with it, whichever measure is preferred.
15. A type that never comes changes no figure of a comparison, whichever lanes take it.
16. A name is found exactly when it would be refused as a repeat.

## Other rules
- Layouts are compared on three measures: vehicles left behind, vehicles stranded and time on the road. One beats another if it's clearly better on at least one and clearly worse on none, so without `--prefer` a trade-off has no winner. A truck counts as one, as a car does.
- With `compare --prefer MEASURE`, a layout also beats another if it's clearly better on that measure, unless it clearly strands more. Where that measure is too close to call, the pair is judged as without the option. A winner still has to beat every other layout.
- A "Ruled out" line names the first listed layout that beats the loser, with any preference. Layouts can beat each other in a circle, and then all of them are ruled out.
- With `--prefer`, the conclusion begins with the preference, with or without a winner. A winner that wouldn't have won without it is said to win only by that preference. It ends with a line for each layout against which the winner is too close to call on that measure, in listed order, before any caution.
- With `--prefer` and no winner, the conclusion ends with a line for each pair where the first is clearly better on that measure but clearly strands more, in listed order of the first and then the second, before any caution.
- There's no minimum number of days, but every comparison or explanation of fewer than 500 ends with a caution, with or without a winner. A replay has none.
- Each day starts with an empty terminal, and ends at the last sailing. Stranded vehicles aren't carried over.
- In the yard and on deck, a vehicle goes to the lane with room that takes the fewest types, and then to the first that's listed. Only the types that come are counted: those in the mix of a flow with more than 0 an hour. `explain` still shows every type.
- Nobody overtakes in the queue or in a lane, so a vehicle that doesn't fit aboard holds up those behind it.
- Vehicles that block booths move up as each vehicle boards, and get the new room in the order that they were held. So a held car waits for a truck that was held before it and could use the same lane.
- Once nobody else can board, that car may take room that's too short for the truck. So may a car that has just checked in, as a marshal would wave it in to keep the booth open.
- A latecomer is a vehicle that isn't in time for the sailing that's being loaded. One that arrives exactly at the cutoff is late. It doesn't count as left behind by that sailing, and being late doesn't count against it at the next.
- Of the vehicles at the fronts of the lanes that fit aboard, the policy chooses among those that were in time, and among the latecomers only if there are none. No deck room is saved for a vehicle that hasn't reached the front of a lane.
- A check-in that ends in the second that a ferry leaves can still board it. A vehicle that arrives in that second can't.
- The worst day is the one with the most left behind. A tie goes to the longer time on the road, and then to the earlier day.
- Each vehicle that a sailing leaves behind gets one reason. The latecomers are taken off the deck as it sailed, and the others keep their deck lanes. Those that were left are then tried in order of arrival, by the usual choice of deck lane. One that fits uses up that room and was stuck. One that doesn't had no room aboard, and holds up nobody.
- A stuck vehicle counts where it stood as the ferry sailed, even if the next ferry's loading moves it in that same second. Checking in and being held are both at a booth, and the road is part of the queue.
- A holding lane's peak counts a vehicle that parks and boards in the same second, as `replay --every-move` shows it. A lane is full while a vehicle that it could take when empty, by type and by length, blocks a booth, up to the last sailing.
- An explanation's tables for each type share a 5% of their own among every pair of layouts and every type, even one that never comes. Fewer than three types count as three. They name no winner, and `--layout` changes none of their figures.
- A day's vehicles depend only on the seed, the day's number, and the port's vehicle types, traffic and daily swing. Adding days or layouts doesn't change them, though more layouts raise the noise that a difference has to clear.
- A port is refused if a type in its traffic has no lane in some layout, or may arrive too late for every ferry that can carry it. That goes for a flow with 0 an hour too.
- If several sailings leave by the time that the traffic starts, the refusal names the first that's listed.
- There's one berth, so a port is refused if two ferries would load or leave at the same time. It's also refused if a ferry would start loading before 00:00.
- A port is refused if it has a field that isn't known, or two layouts or vehicle types with the same name. README.md says which names are the same.
