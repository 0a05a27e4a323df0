# Behind the Camper Van

This program helps a road planner show a village meeting what a few new pullouts would do for a
mountain road. You describe the road, its traffic and the candidate sites in a JSON file. The program
drives the same simulated traffic past each arrangement of pullouts, and prints a ranking. It also
saves an animated picture of the present road beside the best arrangement that it tried.

## Running it

From this folder, build the program and run it on the example, which takes a few seconds:

    stet build
    tmp/main examples/larch-pass.json tmp/larch-pass.svg

It prints this report:

```
Larch Pass road, 3.8 km
4,067 drivers over 10 simulated days of 60 min, the same in every comparison

                              Lost per  Lost by  Lost by   Queuing  Longest
New pullouts                      trip     cars   others  per trip    queue  Overtakes  Stops
None (the present road)         34.7 s   37.4 s    2.3 s    78.7 s       21        241      0
Chapel + High meadow            22.4 s   23.0 s   15.1 s    50.3 s       15        232    243
Chapel + Spring                 22.7 s   23.5 s   12.5 s    50.2 s       16        188    198
Quarry gate + Spring            23.9 s   24.8 s   12.8 s    51.5 s       15        176    192
Chapel + Viewpoint              24.1 s   24.8 s   16.1 s    53.2 s       17        235    251
Spring + High meadow            24.6 s   25.4 s   14.5 s    51.6 s       17        155    219
Chapel + Old toll house         24.8 s   26.1 s    9.0 s    56.2 s       21        235    140
Spring + Viewpoint              24.9 s   25.6 s   16.5 s    51.7 s       17        159    256
Spring + Old toll house         25.0 s   26.1 s   11.9 s    52.9 s       14        159    169
Quarry gate + High meadow       25.3 s   26.1 s   15.0 s    56.3 s       15        241    222
Quarry gate + Chapel            25.5 s   26.9 s    9.0 s    57.9 s       21        243    136
Sawmill + Spring                25.6 s   26.7 s   11.8 s    54.6 s       17        162    150
Sawmill + Chapel                25.6 s   27.0 s    8.9 s    58.2 s       21        240    122
Chapel                          25.6 s   27.1 s    8.5 s    58.5 s       21        235    116
Spring                          25.8 s   27.1 s   11.3 s    55.3 s       17        159    144
High meadow + Old toll house    27.4 s   28.5 s   13.6 s    60.6 s       16        230    198
High meadow + Viewpoint         27.8 s   28.8 s   15.7 s    61.0 s       16        230    238
Sawmill + High meadow           27.9 s   29.1 s   13.5 s    62.1 s       16        233    180
High meadow                     28.2 s   29.5 s   13.0 s    63.0 s       16        230    173
Quarry gate + Viewpoint         28.6 s   29.8 s   14.8 s    62.7 s       17        249    206
Quarry gate + Old toll house    29.8 s   31.8 s    5.7 s    67.4 s       21        249     83
Quarry gate                     30.7 s   32.8 s    5.1 s    69.7 s       21        249     58
Sawmill + Quarry gate           30.7 s   32.8 s    5.4 s    69.7 s       21        251     62
Viewpoint + Old toll house      31.6 s   33.2 s   12.9 s    68.9 s       18        241    175
Sawmill + Viewpoint             32.1 s   33.8 s   12.8 s    70.3 s       18        244    160
Viewpoint                       32.5 s   34.2 s   12.3 s    71.2 s       18        241    150
Sawmill + Old toll house        33.5 s   36.0 s    3.6 s    75.4 s       21        244     33
Old toll house                  33.8 s   36.4 s    3.0 s    76.3 s       21        241     25
Sawmill                         34.3 s   37.0 s    2.9 s    77.7 s       21        244      8

Best tried: Chapel + High meadow. It saves 12.3 s a trip, and beats the present road on 10 of 10 days.
It beats the runner-up, Chapel + Spring, on 6 of 10 days.
```

Time *lost* is measured against the same driver's trip on an empty road, and the ranking goes by it.
Time *queuing* is the time spent on the road in a line behind a clearly slower vehicle. If the winner
beats the runner-up on only about half the days, as above, treat them as tied, or simulate more
days. The report says when they tie exactly, as when the runner-up adds a pullout that nobody uses.

Open tmp/larch-pass.svg in a web browser. It follows one camper van along both roads, on a map and in
close-up, above charts of the results. An arrow at each site points the way that the traffic it serves
is driving. A viewer that can't animate shows a still of the queue.

| Option | What it does |
|-|-|
| `-n N`, `--pullouts N` | Search for at most N new pullouts. The default is 2. |
| `--speed N` | Play N times faster than life. The default is 8. |
| `--events FILE` | Save every arrival, overtake and stop on both roads, as CSV. |
| `--period NAME` | Film this period. The report and the CSV don't change. |
| `--show NAME` | Show your own arrangement in place of the best. Give it once for each site. |

A 20 km road with 15 candidates takes a minute or two on four cores.

## Describing a road

To study your own road, save a description like this one, and give its name in place of the example's.

```json
{
  "name": "Mill Hill",
  "speed_limit_kmh": 80,
  "road": [
    { "length_m": 900, "grade_percent": 8, "sight_m": 200 },
    { "length_m": 150, "grade_percent": 6, "turn_degrees": 150, "sight_m": 50 },
    { "length_m": 1200, "grade_percent": 9, "turn_degrees": -40, "sight_m": 150 }
  ],
  "traffic": { "outbound": { "cars": 250, "campers": 15 }, "inbound": { "cars": 150 } },
  "sites": [
    { "name": "Barn", "at_m": 800, "direction": "outbound" },
    { "name": "Ford", "at_m": 1500, "direction": "outbound" }
  ]
}
```

Outbound traffic drives the sections in the order that they're listed.

| Field | Meaning | Default |
|-|-|-|
| `from`, `to` | The places at the two ends | Start, End |
| `drive_on` | `left` or `right` | `right` |
| **In a section** | | |
| `length_m`, `sight_m` | Its length, and how far ahead a driver on it can see | |
| `grade_percent` | Positive if it climbs, going outbound | 0 |
| `turn_degrees` | How far it turns over its length, positive to the left | 0 |
| **In `traffic`** | | |
| `outbound`, `inbound` | `cars`, `campers`, `lorries` and `tractors` an hour | 0 of each |
| `periods` | A list of periods, in place of `outbound` and `inbound` | |
| `minutes`, `days` | How long traffic arrives for, and on how many different days | 60, 10 |
| `seed` | Change it for other drivers and arrival times | 1 |
| `gap_seconds` | The range of gaps that drivers like to leave | `{ "min": 1.2, "max": 2.4 }` |
| `pull_aside_queue` | The range of queues that make a driver pull aside | `{ "min": 2, "max": 4 }` |
| **In a period** | | |
| `name` | A name that no other period has | |
| `hours_a_year` | A whole number, at least 1. They may total at most 8760 | |
| `outbound`, `inbound` | As in `traffic`, whose other settings apply to every period | 0 of each |
| **In a site** | | |
| `at_m` | Its middle, from the start of the first section | |
| `direction` | The traffic that it serves, `outbound` or `inbound` | |
| `spaces` | How many vehicles it holds | 1 |
| `exists` | `true` for a pullout that the present road already has | `false` |

## A whole year's traffic

If the traffic varies, describe it in periods, as examples/mill-hill.json does:

```json
"periods": [
  { "name": "Morning", "hours_a_year": 400,
    "outbound": { "cars": 350, "campers": 24 }, "inbound": { "cars": 60 } },
  { "name": "Evening", "hours_a_year": 400,
    "outbound": { "cars": 60 }, "inbound": { "cars": 350, "campers": 20, "lorries": 10 } }
]
```

The report then ranks the arrangements by hours a year:

```
New pullouts             Lost a year  Saved a year
None (the present road)     2727.8 h         0.0 h
Ford + Gate                 1962.6 h       765.2 h
Barn + Ford                 1974.9 h       752.9 h
Barn + Gate                 2031.6 h       696.2 h
Ford                        2206.7 h       521.1 h
Barn                        2275.7 h       452.0 h
Gate                        2483.6 h       244.1 h

Best tried: Ford + Gate. It saves 765.2 h a year, and beats the present road on 3 of 3 days.
It beats the runner-up, Barn + Ford, on 1 of 3 days.
```

Every arrangement is tried in every period, so a run takes about as long as the periods would one by
one. The ranking goes by the yearly loss: the time that all drivers lose for each hour simulated,
times `hours_a_year`, added up over the periods. A "day" is that day of all the periods together,
weighted in the same way. A period in which nobody arrives loses nothing, but somebody has to arrive
in at least one.

- **The report** names any periods in which the best is worse than the present road. Each period then
  has a table of the present road, the year's first-ranked arrangement and, if another loses less in
  that period, the one that loses least.
- **The picture** charts hours saved a year, and what each period gains or loses. The film and the
  "Now and with pullouts" chart show the period with traffic in which the first-ranked arrangement
  saves most hours a year. `--period` picks another, in which somebody has to arrive.
- **The CSV** covers every period in your order, and has `period` as its first column.

## "What about the barn and the gate instead?"

If someone at the meeting suggests another arrangement, name its sites with `--show`:

    tmp/main examples/mill-hill.json tmp/asked.svg --show Barn --show Gate

The lines under the ranking then read:

```
Best tried: Ford + Gate. It saves 765.2 h a year, and beats the present road on 3 of 3 days.
It beats the runner-up, Barn + Ford, on 1 of 3 days.
You asked about: Barn + Gate. It saves 696.2 h a year.
```

Name any candidates, in any order, and more than `-n` if you like. Names match exactly. A site that's
unknown, already exists or is named twice is refused, and nothing is written.

- **The ranking** has your arrangement exactly once, since it has been tried. So it can be the best,
  the runner-up or a period's own best. A tie goes to fewer pullouts, and then to the search's.
- **The report** gains that line, and each period's table gains a last row for your arrangement,
  unless it has one.
- **The picture** has the line too. Its right side, the "Now and with pullouts" chart and the periods'
  chart show your arrangement, and the filmed period and vehicle are chosen for it. `--period` still
  works. The other two charts highlight it and its sites, where they appear.
- **The CSV** has it as the second road, called `asked` in place of `best`.

## Output files and exit codes

The program saves the picture, then any CSV, and then prints the report. An output replaces any file
that already has its name, apart from these two cases, which are refused:

- **An output's name can't end in `.json`,** in capitals or not, since it could replace a description.
  Only the name that you give is checked for that, so a link to another description is followed, and
  that description is replaced.
- **The description, the picture and the CSV each need a file of their own,** by any spelling or link,
  even a hard one. A disk that ignores capitals can hide that two new names are one file, as with
  `LOG.csv --events log.csv`. Then only the picture is saved, and the exit code is 3.

To print the picture or the CSV, name /dev/stdout or /dev/fd/1. The report then goes to standard error.

| Exit code | What it means |
|-|-|
| 0 | The run succeeded, whether or not any arrangement helps. |
| 2 | The description couldn't be read, or there's a mistake in it or in the command. No file was changed or made. |
| 3 | An output couldn't be written. The run stopped there, and kept what it had already saved. |

## Names in the picture

The ranking and "each site alone" charts show their names whole, at 14 px or more, however long or many
they are. Names wrap, and the picture grows taller. Every candidate has its name and figure at the end
of a line from its dot. Sites at the same distance along the road share a dot.

**The limit is that a map can't grow.** A name that's wider than the map, which takes about 100
ordinary letters or 75 capitals, is cut short there with "…". One with no room beside its place is
left off the map, where the shown arrangement's sites get first choice.

All of this goes by the widths of Latin, Greek and Cyrillic letters in Arial, which Helvetica and
Liberation Sans share, and by estimates for other scripts. In a wider font, names may touch or overrun.

## The model's limits

- **Best means the least time lost by everyone,** in both directions, including the time that slow
  drivers spend in a pullout. Cost and safety don't count.
- **Two pullouts means at most two.** One wins if a second does no good. `-n` limits only the search.
- **The drivers are uncalibrated.** Their speeds and habits are plausible guesses, and don't come from
  a survey. They suit comparing sites better than forecasting seconds or hours.
- **They overtake cautiously,** which flatters pullouts. On a 5 km climb with 40 slow vehicles an hour,
  perfect sight and nothing coming, a car still loses 43 s.
- **Nobody is let out of a pullout.** A driver waits for a gap, which at 1,500 cars an hour can take
  an hour.
- **Nothing beyond the ends counts.** Nobody arrives in a queue, and nothing is saved past the end, so
  a site near either end looks poor unless you describe more road.
- **Each day starts with an empty road,** so a short `minutes` understates the loss. Larch Pass's
  present road loses 25.2 s a trip with 5 minutes, and 34.7 s with 60.
- **Excess traffic waits off the road.** If more arrives than the road can carry, the wait is lost
  time, but isn't in the queue figures. The film may open with its vehicle still waiting.

NOTES.md says more about how the drivers behave.

## What's proved

Stet proves these rules for every run that finishes. `stet prove` checks the proofs.

**The comparison is fair.**
- The present road and every arrangement, including one that you ask about, meet the same drivers,
  arriving at the same times, under the same driving rules.
- Every arrangement is run in every period, and each period gets the drivers that it would have as the
  only traffic.

**The drivers keep to the rules.**
- Nobody starts to overtake unless all the road that the pass needs is in sight, with no oncoming
  vehicle on it or alongside. That road leaves two seconds to spare from anyone coming at the top speed.
- Nobody sees further than the sections' sight distances allow.
- A planned pass gets right past one or two vehicles within 20 seconds, and ends short of the next.
- At each move, the passer keeps to the plan, a driver who's being passed doesn't speed up, and nobody
  on the road exceeds the top speed.
- A driver who follows, comes on to the road or leaves a pullout doesn't move to within 2 m of the
  vehicle ahead in their lane.
- Nobody vanishes. Each vehicle that entered is on the road exactly once, pulled aside, or past the far
  end, and a day ends only when all of its drivers have reached that end.
- The recorded entries, overtakes, stops and finishes account for the order of the vehicles. This rests
  on a check of every move as the program runs, which would stop it if one vehicle got past another
  without overtaking.

**The ranking follows the figures.**
- The totals add up the days' figures.
- The ranking goes by the unrounded time lost, weighted by each period's hours, and a tie goes to fewer
  pullouts. So nothing in it beats the best.
- No arrangement is ranked twice, and the search offers no more new pullouts than `-n`.
- An arrangement that you ask about is in the ranking, and nothing else joins or leaves it.

**The verdict follows the ranking.**
- It says "Best tried" exactly when the first in the ranking loses less than the present road, so never
  when that one gains in no period. When it says that nothing helps, nothing in the ranking does.
- With periods, "Best tried" has an "It's worse" line exactly when it loses more in one of them.
- The "You asked about" line gives a saving exactly when your arrangement loses less than the present
  road.

**Mistakes are refused.**
- `--show` accepts your names exactly when each is a candidate's and is given once. They pick just
  those sites, whatever order you give them in.
- A run that exits 2 has written no file.
- No output is written if the name that you give it ends in `.json`.

## What's only tested

Everything else is only tested, and `stet test --scripts` runs the tests. They check that:

- Your description and options are read correctly, and reach the proved code in the right units.
- The simulated road has just the existing pullouts and the arrangement's, in the right places, and
  its top speed is 110% of the limit.
- Drivers do overtake when they can, a whole pass goes to plan, and nobody leaves a pullout into it.
- The right drivers count as queuing, and drivers pull aside when they should.
- No two vehicles ever touch, which also depends on those behind, overtaking or parked.
- Each day does end, and its figures, including the time lost, are counted correctly.
- The search tries the arrangements that it should, and wins a tie with one of the same size that you
  ask about.
- The report has the right names and numbers, including the savings and the days won, and its lines are
  in the right places.
- The picture and the CSV show what was simulated.
- Two names that lead to one file are recognised.

The main tests use random roads, and check the results in a second way:

| In src/ | What it does |
|-|-|
| observer.tests | Watches each half second of traffic, and measures each pass |
| tally.tests | Counts the figures again, without the record |
| event_log.tests | Works out the order on the road from the CSV alone |
| picture/look.tests | Checks that no two vehicles overlap, at their size in the close-up |
| picture/audience.tests | Plays the SVG, and compares each frame of both sides with the traffic |
| picture/reader.tests | Reads the names on the charts and maps, at their true size in Arial |

The SVG is played by a small viewer in the tests, and not by a browser. The tests that run the whole
command are in src/command/, by subject, and the scripts in test/ run the built program.
