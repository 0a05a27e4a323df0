# Notes

## Rules that must always hold
1. Every comparison uses the same drivers, arriving at the same times, under the same driving rules.
   That includes an arrangement that `--show` asks about.
2. Nobody starts overtaking without enough visible clear road.
3. Vehicles change order only by a recorded overtake or pullout stop.
4. No vehicle vanishes along the way.
5. No two vehicles are ever on the same piece of road.
6. No arrangement that was tried, by the search or because someone asked, beats the one shown as the
   best. None helps when the verdict says that none does, and one that doesn't help is never said to.
   With periods, these go by the unrounded loss over the year.
7. The same pullouts stand in every period. Each period has exactly the drivers and figures that it
   would have as the description's only traffic, whatever other periods there are, in whatever order.
8. The order in which `--show` names its sites changes nothing.
9. A run that exits 2 leaves every file as it was, and leaves no new one.
10. Within README.md's limit, the meeting can read each ranking row's names, and the name and figure
    of every site in the arrangement shown.

## Other rules
- Each day runs until its last driver has left. Time moves in half seconds.
- Each kind of vehicle arrives at random, at its average rate.
- A driver's pace is 90% to 110% of the typical speed for their vehicle, so some exceed the limit.
  Hills slow heavy vehicles going down as well as up.
- A driver is queuing when they're in an unbroken line behind someone who would take at least 15%
  longer over the whole empty road, or when they'd go at least 15% faster than the line's leader on
  the hill or bend that it's on. A driver pulls aside only for those who are that much quicker.
- A driver sees as far as their section's sight distance, but no further into a later section than
  they could from its start, and never past the end of the road.
- A driver overtakes only to gain 10 km/h or more, and won't pass into a bend or a hill that would
  slow them. A driver who has decided to pull aside doesn't overtake, and nor does one who's still on
  the first 12 m of the road, where an oncoming lorry may be leaving.
- The room to move back in after a pass goes by where the next vehicle ahead is when it starts.
- A driver pulls aside only on their own side, if there's a space, they can brake for it in comfort,
  and they aren't queuing themselves. They come to a full stop, and rejoin when there's a gap and
  nobody is overtaking nearby. They leave a shared pullout one at a time, from the front.
- A pullout is 25 m long, plus 15 m for each space. A site that sticks out past an end of the road,
  or overlaps another on its side, is refused. So is a road on which nobody ever arrives.
- Every candidate is tried alone. The best 30 arrangements of each size are then tried with each
  other site added, which covers every pair of up to 31 candidates.
- If nothing helps, the verdict says so, and the picture still shows the best that was tried, or the
  one that was asked about. Any saving counts as helping, even one that's given as "under 0.1 s" a
  trip or "under 0.1 h" a year.
- If several of `--show`'s names are wrong, the refusal names the one that sorts first.
- A tie with the runner-up goes by the unrounded loss. If nothing helps, no runner-up is named.
- Periods' names are compared exactly, as sites' are, both for repeats and by `--period`. That option
  is refused for a description without periods.
- Whether somebody arrives in a period goes by the simulated days, so a tiny rate can count as nobody.
- Hours are each rounded from their exact value, with halves away from zero, so the figures that are
  shown may not add up in the last place.
- The film follows a vehicle that uses the new pullouts and gathers a queue, a camper van if there
  is one, and a car only if there's nothing else. Of those that use the most of them, it's the one
  whose queue on the present road is the median.
- The picture grows taller to fit every period, the verdict, and any "It's worse" or "You asked about"
  line. Those lines wrap if they're long.
- The ranking chart has the first six arrangements, so one that was asked about may not be on it.
- A period's own best is the highest ranked of the arrangements that lose least in it.
- If the names that were asked about come to over 100 characters, the picture's headings give their
  number, as in "the 15 sites that you asked about".
- The map's hillside and trees are a sketch, from the road's heights and sight distances.
