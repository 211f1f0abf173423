
## Other rules
- Each day starts with an empty terminal, and ends at the last sailing. Stranded vehicles aren't carried over.
- In the yard and on deck, a vehicle goes to the lane with room that takes the fewest types, and then to the first that's listed.
- Nobody overtakes in the queue or in a lane, so a vehicle that doesn't fit aboard holds up those behind it.
- Vehicles that block booths get new room in the order that they were held.
- A vehicle that misses the cutoff still boards if it gets to the ramp and fits. It just doesn't count as left behind.
- A check-in that ends in the second that a ferry leaves can still board it. A vehicle that arrives in that second can't.
- The worst day is the one with the most left behind. A tie goes to the longer time on the road, and then to the earlier day.
- A day's vehicles depend only on the seed, the day's number, and the port's vehicle types, traffic and daily swing. Adding days or layouts doesn't change them, though more layouts raise the noise that a difference has to clear.
- A port is refused if a type in its traffic has no lane in some layout, or may arrive too late for every ferry that can carry it.
- There's one berth, so a port is refused if two ferries would load or leave at the same time.
- A port is refused if it has a field that isn't known, or two layouts or vehicle types with the same name.
