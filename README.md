# Behind the Camper Van

Shows a village meeting what a few pullouts would do for a mountain road. You describe the road, its
traffic and the candidate sites. The command drives the same traffic past each arrangement, prints a
ranking, and saves an animated SVG of the present road beside the best arrangement tried.

    stet build
    tmp/main examples/larch-pass.json tmp/larch-pass.svg

```
                              Lost per  Lost by  Lost by   Queuing  Longest
New pullouts                      trip     cars   others  per trip    queue  Overtakes  Stops
None (the present road)         34.7 s   37.4 s    2.3 s    78.2 s       21        241      0
Chapel + High meadow            22.3 s   23.0 s   15.1 s    49.7 s       15        234    238
Chapel + Spring                 22.6 s   23.5 s   12.5 s    49.6 s       16        189    195
...
Best tried: Chapel + High meadow. It saves 12.3 s a trip, and beats the present road on 10 of 10 days.
It beats the runner-up, Chapel + Spring, on 6 of 10 days.
```

Open the SVG in a web browser. It follows one camper van along both roads, on a map and in close-up,
above charts of the results. A viewer that can't animate shows a still of the queue.

| Option | |
|-|-|
| `-n N`, `--pullouts N` | Build at most N new pullouts. The default is 2. |
| `--speed N` | Play N times faster than life. The default is 8. |
| `--events FILE` | Save every arrival, overtake and stop on both roads, as CSV. |

Time *lost* is measured against the same driver's trip on an empty road, and the ranking goes by it.
Time *queuing* is all the time spent behind a slower vehicle. If the winner beats the runner-up on
only about half the days, as above, treat them as tied, or simulate more days.

The example takes a second or two. A 20 km road with 15 candidates takes about a minute on four
cores. The exit code is 2 for a mistake in the input, and 3 if an output can't be written.

## Describing a road

```json
{
  "name": "Mill Hill",
  "speed_limit_kmh": 80,
  "road": [
    { "length_m": 900, "grade_percent": 8, "sight_m": 200 },
    { "length_m": 150, "grade_percent": 6, "turn_degrees": 150, "sight_m": 50 },
    { "length_m": 1200, "grade_percent": 9, "turn_degrees": -40, "sight_m": 150 }
  ],
  "traffic": { "outbound": { "cars": 250, "campers": 15 }, "inbound": { "cars": 150 } },
  "sites": [
    { "name": "Barn", "at_m": 800, "direction": "outbound" },
    { "name": "Ford", "at_m": 1500, "direction": "outbound" }
  ]
}
```

Outbound traffic drives the sections in the order that they're listed.

| Field | Meaning | Default |
|-|-|-|
| `from`, `to` | The places at the two ends | Start, End |
| `drive_on` | `left` or `right` | `right` |
| **In a section** | | |
| `length_m`, `sight_m` | Its length, and how far ahead a driver on it can see | |
| `grade_percent` | Positive if it climbs, going outbound | 0 |
| `turn_degrees` | How far it turns over its length, positive to the left | 0 |
| **In `traffic`** | | |
| `outbound`, `inbound` | `cars`, `campers`, `lorries` and `tractors` an hour | 0 of each |
| `minutes`, `days` | How long traffic arrives for, and on how many different days | 60, 10 |
| `seed` | Change it for other drivers and arrival times | 1 |
| `gap_seconds` | The range of gaps that drivers like to leave | `{ "min": 1.2, "max": 2.4 }` |
| `pull_aside_queue` | The range of queues that make a driver pull aside | `{ "min": 2, "max": 4 }` |
| **In a site** | | |
| `at_m` | Its middle, from the start of the first section | |
| `direction` | The traffic that it serves, `outbound` or `inbound` | |
| `spaces` | How many vehicles it holds | 1 |
| `exists` | `true` for a pullout that the present road already has | `false` |

NOTES.md says how the drivers behave. The model hasn't been calibrated against a real road.

## What's proved, and what isn't

- **The same drivers.** It's proved that the results for the present road and for every arrangement
  come from the same drivers, arriving at the same times.
- **Overtaking.** It's proved that a driver only pulls out with a planned pass, and that the plan
  gets right past, within sight, with two seconds to spare from anyone oncoming at the top speed,
  whether seen or just out of sight. Sight is proved to stay within each stretch's distance. Laying
  out the stretches, finding the nearby vehicles, and keeping to the plan and to the top speed are
  only tested.
- **Order.** It's proved that replaying the record gives the order of the vehicles on the road. This
  rests on a check of every move as the program runs, which would stop it if one vehicle got past
  another without overtaking. Writing the record as CSV is only tested.
- **Nobody vanishes.** It's proved that each vehicle that entered is on the road exactly once, pulled
  aside, or past the far end, and that a day ends only when all of its drivers have reached that end.
  That each day does end is only tested.
- **No collisions.** It's proved that the following speed never takes a driver into what they're
  following. That no two vehicles ever touch is only tested, by an observer that checks each half
  second of traffic on random roads.
- **The best.** It's proved that nothing that was tried is counted as losing less time than the
  winner. Counting that time, the verdict's wording and the picture are only tested.
