# Notes

## Open questions
1. **Should a short trial name a winner?** Two layouts can have one after 10 days, but a short trial can miss a layout's rare bad days. On one made-up port, a layout that's slightly better on most days has over three times the time on the road in the long run. It won for 135 of 200 seeds at 30 days, 55 at 100 days, and none at the default of 500. The alternative is a minimum number of days, though none would suit every port.
2. **Should a stranded vehicle count for more than one that takes the next ferry?** Each missed ferry counts as one, for a truck as for a car. On one made-up port, the winner stranded 2.55 vehicles a day and the loser 0.07. The alternatives are to make stranding a third measure, or to give weights to types.
3. **May a car that has just checked in pass a truck that's held for the same lane?** It may, if it fits. Several cars then sail in the truck's place, so a 60 m shared lane can beat a 600 m one (6.05 left behind a day against 6.94). The alternative is to hold the car too, which blocks another booth.
4. **May a vehicle that missed the cutoff take the place of one that was in time?** It may, as under `longest_first`, where late trucks raised one port's left behind from 0.09 a day to 2.64. The alternative is to load latecomers last, or not at all.

## Rules that must always hold
1. Every layout faces the very same vehicles, arriving at the same moments.
2. The same port file and seed give the same result, and a replay shows the very day that was scored.
3. No vehicle vanishes or is counted twice. Each one sails, or is still waiting when the day ends.
4. No vehicle squeezes into a holding lane or a deck lane that's too short for it, or that isn't meant for its type.
5. A winner is only named when the difference stands clear of the day-to-day noise.
6. No random number from C is used until it has been checked to be at least 0 and below 1.

## Other rules
- Vehicles left behind and time on the road aren't weighed against each other, so a trade-off between them has no winner.
- Each day starts with an empty terminal, and ends at the last sailing. Stranded vehicles aren't carried over.
- In the yard and on deck, a vehicle goes to the lane with room that takes the fewest types, and then to the first that's listed.
- Nobody overtakes in the queue or in a lane, so a vehicle that doesn't fit aboard holds up those behind it.
- Vehicles that block booths move up as each vehicle boards, and get the new room in the order that they were held. So a held car waits for a truck that was held before it and could use the same lane.
- Once nobody else can board, that car may take room that's too short for the truck. So may a car that has just checked in.
- A vehicle that misses the cutoff still boards if it gets to the ramp and fits. It just doesn't count as left behind.
- A check-in that ends in the second that a ferry leaves can still board it. A vehicle that arrives in that second can't.
- The worst day is the one with the most left behind. A tie goes to the longer time on the road, and then to the earlier day.
- A day's vehicles depend only on the seed, the day's number, and the port's vehicle types, traffic and daily swing. Adding days or layouts doesn't change them, though more layouts raise the noise that a difference has to clear.
- A port is refused if a type in its traffic has no lane in some layout, or may arrive too late for every ferry that can carry it.
- There's one berth, so a port is refused if two ferries would load or leave at the same time. It's also refused if a ferry would start loading before 00:00.
- A port is refused if it has a field that isn't known, or two layouts or vehicle types with the same name. Case, spaces at either end and the way that an accent was typed don't make a name different.
