# Notes

## Open questions
- SPEC.md asks for fewer vehicles left behind and a clear road, but not which matters more. The program doesn't weigh one against the other: when two layouts each win one, it shows that and names no winner.
- SPEC.md doesn't say how long loading takes. Here a ferry loads in an instant, from the holding lanes alone, so a yard that's smaller than the deck never fills the ferry. A port that keeps checking in while it loads will do better than the figures say.

## Rules that must always hold
1. Every layout faces the very same vehicles, arriving at the same moments.
2. The same port file and seed give the same result, and a replay shows the very day that was scored.
3. No vehicle vanishes or is counted twice. Each one sails, or is still waiting when the day ends.
4. No vehicle squeezes into a holding lane or a deck lane that's too short for it, or that isn't meant for its type.
5. A winner is only named when the difference stands clear of the day-to-day noise.
6. No random number from C is used until it has been checked to be at least 0 and below 1.
