# Notes

## Open questions
- **What makes an arrangement the best?** The spec doesn't say. Here it's the least time lost by all
  drivers together, in both directions, including the time that slow drivers spend in a pullout.
- **Are two pullouts exactly two?** Here it's at most two, so one wins if a second does no good.
- **How do the local drivers behave?** The speeds and habits are plausible guesses, and haven't been
  calibrated against a survey. They suit comparing sites better than forecasting seconds.

## Rules that must always hold
1. Every comparison uses the same drivers, arriving at the same times.
2. Nobody starts overtaking without enough visible clear road.
3. Vehicles change order only by a recorded overtake or pullout stop.
4. No vehicle vanishes along the way.
5. No two vehicles are ever on the same piece of road.
6. No arrangement that was tried beats the one shown as the best, and one that doesn't help is never
   said to.
