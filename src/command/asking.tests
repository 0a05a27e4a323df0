// An arrangement that's asked about with --show.
import json
import server/scenarios { CommandResult, run_command, write_file }
import /src/main { outputs, refusal, with_tool }
import /src/picture/audience
import /src/samples
import /src/scenario { Site }
import ./roads {
  barn, both_ways, describe_road, ford, gate, going_down, going_up, listing, up_and_down,
}

fn lines_with(text: Str, words: Str) -> List<Text> {
  text.lines().filter(line => line.contains(words)).map(line => copy line)
}

test "--show has to name a candidate, and only once" with scenarios {
  with_tool(() => {
    describe_road(both_ways, [barn, ford, gate])
    expect refusal("--show Barn --show Chapel") == "there's no site named Chapel"
    expect refusal("--show Barn,Gate") == "there's no site named Barn,Gate"
    expect refusal("--show Gate --show Gate") == "Gate is named more than once"

    describe_road(both_ways, [barn, ford.replace(" }", `, "exists": true }`), gate])
    expect refusal("--show Ford") == "Ford already exists, so it isn't a candidate"
  })
}

test "the order of --show's names changes no output" with scenarios {
  with_tool(() => {
    describe_road(both_ways, [gate, barn, ford], minutes: 8)
    first = outputs("--show Barn --show Ford --show Gate")
    expect first.0.contains("You asked about: Gate + Barn + Ford. ")
    expect outputs("--show Gate --show Barn --show Ford") == first
    expect outputs("--show Ford --show Barn --show Gate") == first
  })
}

test "--show adds a line with what its arrangement saves" with scenarios {
  with_tool(() => {
    describe_road(both_ways, [barn, ford, gate])
    stdout = """
      Mill Hill, 2.25 km
      613 drivers over 3 simulated days of 30 min, the same in every comparison

                               Lost per  Lost by  Lost by   Queuing  Longest
      New pullouts                 trip     cars   others  per trip    queue  Overtakes  Stops
      None (the present road)    21.1 s   22.3 s    0.5 s    41.3 s       13          0      0
      Barn + Ford                11.9 s   11.9 s   12.7 s    22.4 s        9          0     27
      Ford + Gate                14.0 s   14.3 s   10.0 s    27.3 s       10          0     21
      Ford                       14.4 s   14.7 s    9.4 s    28.6 s       10          0     18
      Barn + Gate                14.5 s   14.9 s    8.4 s    27.0 s       11          0     17
      Barn                       14.9 s   15.4 s    7.7 s    28.3 s       11          0     14
      Gate                       20.7 s   21.9 s    1.2 s    40.0 s       13          0      3

      Best tried: Barn + Ford. It saves 9.2 s a trip, and beats the present road on 3 of 3 days.
      It beats the runner-up, Ford + Gate, on 3 of 3 days.
      You asked about: Barn + Gate. It saves 6.5 s a trip.

      """
    expect run_command("road.json out.svg --show Gate --show Barn") == CommandResult { stdout }
  })
}

test "--show says so if its arrangement saves nothing" with scenarios {
  with_tool(() => {
    describe_road(`"outbound": { "cars": 250, "campers": 15 }`, [barn, ford, gate])
    stdout = """
      Mill Hill, 2.25 km
      383 drivers over 3 simulated days of 30 min, the same in every comparison

                               Lost per  Lost by  Lost by   Queuing  Longest
      New pullouts                 trip     cars   others  per trip    queue  Overtakes  Stops
      None (the present road)    29.3 s   31.5 s    0.1 s    53.7 s       13          0      0
      Ford                       18.6 s   19.1 s   11.8 s    33.3 s       10          0     18
      Barn                       19.4 s   20.2 s    9.6 s    32.8 s       11          0     14
      Gate                       29.3 s   31.5 s    0.1 s    53.7 s       13          0      0

      Best tried: Ford. It saves 10.7 s a trip, and beats the present road on 3 of 3 days.
      It beats the runner-up, Barn, on 2 of 3 days.
      You asked about: Gate. It doesn't improve on the present road.

      """
    expect run_command("road.json out.svg -n 1 --show Gate") == CommandResult { stdout }
  })
}

test "--show gives hours a year, and adds a row to each period's table" with scenarios {
  with_tool(() => {
    periods = listing([("Morning", 400, going_up), ("Evening", 400, going_down)])
    describe_road(periods, [barn, ford, gate])
    stdout = """
      Mill Hill, 2.25 km
      1,259 drivers over 3 simulated days of 30 min in each period, the same in every comparison

      New pullouts             Lost a year  Saved a year
      None (the present road)     2727.8 h         0.0 h
      Ford + Gate                 1962.6 h       765.2 h
      Barn + Ford                 1974.9 h       752.9 h
      Barn + Gate                 2031.6 h       696.2 h
      Ford                        2206.7 h       521.1 h
      Barn                        2275.7 h       452.0 h
      Gate                        2483.6 h       244.1 h

      Best tried: Ford + Gate. It saves 765.2 h a year, and beats the present road on 3 of 3 days.
      It beats the runner-up, Barn + Ford, on 1 of 3 days.
      You asked about: Barn + Gate. It saves 696.2 h a year.

      Morning, 400 h a year
                               Lost per  Lost by  Lost by   Queuing  Longest
      New pullouts                 trip     cars   others  per trip    queue  Overtakes  Stops
      None (the present road)    36.9 s   39.7 s    0.5 s    69.8 s       19          0      0
      Ford + Gate                25.9 s   26.8 s   14.3 s    48.5 s       19          0     28
      Barn + Ford                21.0 s   20.9 s   21.9 s    36.0 s       18          0     45
      Barn + Gate                27.3 s   28.4 s   13.2 s    48.4 s       18          0     24

      Evening, 400 h a year
                               Lost per  Lost by  Lost by   Queuing  Longest
      New pullouts                 trip     cars   others  per trip    queue  Overtakes  Stops
      None (the present road)    21.4 s   22.7 s    2.6 s    50.3 s       23          0      0
      Ford + Gate                16.1 s   16.2 s   14.5 s    34.8 s       14          0     23
      Barn + Gate                16.1 s   16.2 s   14.5 s    34.8 s       14          0     23

      """
    expect run_command(
      "road.json out.svg --show Barn --show Gate --period Evening --events out.csv"
    ) == CommandResult { stdout }
  })
}

test "-n limits only the search" with scenarios {
  with_tool(() => {
    describe_road(both_ways, [barn, ford, gate])
    stdout = """
      Mill Hill, 2.25 km
      613 drivers over 3 simulated days of 30 min, the same in every comparison

                               Lost per  Lost by  Lost by   Queuing  Longest
      New pullouts                 trip     cars   others  per trip    queue  Overtakes  Stops
      None (the present road)    21.1 s   22.3 s    0.5 s    41.3 s       13          0      0
      Barn + Ford                11.9 s   11.9 s   12.7 s    22.4 s        9          0     27
      Ford                       14.4 s   14.7 s    9.4 s    28.6 s       10          0     18
      Barn                       14.9 s   15.4 s    7.7 s    28.3 s       11          0     14
      Gate                       20.7 s   21.9 s    1.2 s    40.0 s       13          0      3

      Best tried: Barn + Ford. It saves 9.2 s a trip, and beats the present road on 3 of 3 days.
      It beats the runner-up, Ford, on 3 of 3 days.
      You asked about: Barn + Ford. It saves 9.2 s a trip.

      """
    expect run_command("road.json out.svg -n 1 --show Ford --show Barn") == CommandResult { stdout }
  })
}

test "an arrangement that's asked about is the best tried, if it beats the search's"
    with scenarios {
  with_tool(() => {
    describe_road(up_and_down(), [barn, ford, gate])
    stdout = """
      Mill Hill, 2.25 km
      1,259 drivers over 3 simulated days of 30 min in each period, the same in every comparison

      New pullouts             Lost a year  Saved a year
      None (the present road)     2727.8 h         0.0 h
      Barn + Ford + Gate          1730.7 h       997.1 h
      Ford + Gate                 1962.6 h       765.2 h
      Barn + Ford                 1974.9 h       752.9 h
      Barn + Gate                 2031.6 h       696.2 h
      Ford                        2206.7 h       521.1 h
      Barn                        2275.7 h       452.0 h
      Gate                        2483.6 h       244.1 h

      Best tried: Barn + Ford + Gate. It saves 997.1 h a year, and beats the present road on 3 of 3 days.
      It beats the runner-up, Ford + Gate, on 3 of 3 days.
      You asked about: Barn + Ford + Gate. It saves 997.1 h a year.

      Morning, 400 h a year
                               Lost per  Lost by  Lost by   Queuing  Longest
      New pullouts                 trip     cars   others  per trip    queue  Overtakes  Stops
      None (the present road)    36.9 s   39.7 s    0.5 s    69.8 s       19          0      0
      Barn + Ford + Gate         21.0 s   20.9 s   21.9 s    36.0 s       18          0     45

      Evening, 400 h a year
                               Lost per  Lost by  Lost by   Queuing  Longest
      New pullouts                 trip     cars   others  per trip    queue  Overtakes  Stops
      None (the present road)    21.4 s   22.7 s    2.6 s    50.3 s       23          0      0
      Barn + Ford + Gate         16.1 s   16.2 s   14.5 s    34.8 s       14          0     23

      """
    expect run_command("road.json out.svg --show Barn --show Ford --show Gate")
      == CommandResult { stdout }
  })
}

test "a best that was asked about has its warning, and needn't be each period's best"
    with scenarios {
  with_tool(() => {
    foot = `{ "name": "Foot", "at_m": 80, "direction": "inbound" }`
    describe_road(up_and_down(), [barn, ford, gate, foot])
    stdout = """
      Mill Hill, 2.25 km
      1,259 drivers over 3 simulated days of 30 min in each period, the same in every comparison

      New pullouts             Lost a year  Saved a year
      None (the present road)     2727.8 h         0.0 h
      Barn + Ford + Foot          2001.0 h       726.7 h
      Ford                        2206.7 h       521.1 h
      Barn                        2275.7 h       452.0 h
      Gate                        2483.6 h       244.1 h
      Foot                        2754.0 h       -26.2 h

      Best tried: Barn + Ford + Foot. It saves 726.7 h a year, and beats the present road on 3 of 3 days.
      It beats the runner-up, Ford, on 3 of 3 days.
      It's worse than the present road in: Evening.
      You asked about: Barn + Ford + Foot. It saves 726.7 h a year.

      Morning, 400 h a year
                               Lost per  Lost by  Lost by   Queuing  Longest
      New pullouts                 trip     cars   others  per trip    queue  Overtakes  Stops
      None (the present road)    36.9 s   39.7 s    0.5 s    69.8 s       19          0      0
      Barn + Ford + Foot         21.0 s   20.9 s   21.9 s    36.0 s       18          0     45

      Evening, 400 h a year
                               Lost per  Lost by  Lost by   Queuing  Longest
      New pullouts                 trip     cars   others  per trip    queue  Overtakes  Stops
      None (the present road)    21.4 s   22.7 s    2.6 s    50.3 s       23          0      0
      Barn + Ford + Foot         22.0 s   22.0 s   21.2 s    48.2 s       23          0     28
      Gate                       16.1 s   16.2 s   14.5 s    34.8 s       14          0     23

      """
    expect run_command("road.json out.svg -n 1 --show Foot --show Barn --show Ford")
      == CommandResult { stdout }
  })
}

test "an arrangement that's asked about loses a tie to one with fewer pullouts" with scenarios {
  with_tool(() => {
    describe_road(`"outbound": { "cars": 250, "campers": 15 }`, [barn, ford, gate])
    stdout = """
      Mill Hill, 2.25 km
      383 drivers over 3 simulated days of 30 min, the same in every comparison

                               Lost per  Lost by  Lost by   Queuing  Longest
      New pullouts                 trip     cars   others  per trip    queue  Overtakes  Stops
      None (the present road)    29.3 s   31.5 s    0.1 s    53.7 s       13          0      0
      Ford                       18.6 s   19.1 s   11.8 s    33.3 s       10          0     18
      Ford + Gate                18.6 s   19.1 s   11.8 s    33.3 s       10          0     18
      Barn                       19.4 s   20.2 s    9.6 s    32.8 s       11          0     14
      Gate                       29.3 s   31.5 s    0.1 s    53.7 s       13          0      0

      Best tried: Ford. It saves 10.7 s a trip, and beats the present road on 3 of 3 days.
      It ties with the runner-up, Ford + Gate.
      You asked about: Ford + Gate. It saves 10.7 s a trip.

      """
    expect run_command("road.json out.svg -n 1 --show Ford --show Gate") == CommandResult { stdout }
  })
}

test "an arrangement that's asked about can be the runner-up, and a period's best" with scenarios {
  with_tool(() => {
    describe_road(up_and_down(evening_hours: 2000), [barn, ford, gate])
    stdout = """
      Mill Hill, 2.25 km
      1,259 drivers over 3 simulated days of 30 min in each period, the same in every comparison

      New pullouts             Lost a year  Saved a year
      None (the present road)     6669.1 h         0.0 h
      Gate                        5448.4 h      1220.7 h
      Barn + Ford                 5916.2 h       752.9 h
      Ford                        6148.0 h       521.1 h
      Barn                        6217.1 h       452.0 h

      Best tried: Gate. It saves 1220.7 h a year, and beats the present road on 3 of 3 days.
      It beats the runner-up, Barn + Ford, on 3 of 3 days.
      You asked about: Barn + Ford. It saves 752.9 h a year.

      Morning, 400 h a year
                               Lost per  Lost by  Lost by   Queuing  Longest
      New pullouts                 trip     cars   others  per trip    queue  Overtakes  Stops
      None (the present road)    36.9 s   39.7 s    0.5 s    69.8 s       19          0      0
      Gate                       36.9 s   39.7 s    0.5 s    69.8 s       19          0      0
      Barn + Ford                21.0 s   20.9 s   21.9 s    36.0 s       18          0     45

      Evening, 2000 h a year
                               Lost per  Lost by  Lost by   Queuing  Longest
      New pullouts                 trip     cars   others  per trip    queue  Overtakes  Stops
      None (the present road)    21.4 s   22.7 s    2.6 s    50.3 s       23          0      0
      Gate                       16.1 s   16.2 s   14.5 s    34.8 s       14          0     23
      Barn + Ford                21.4 s   22.7 s    2.6 s    50.3 s       23          0      0

      """
    expect run_command("road.json out.svg -n 1 --show Barn --show Ford") == CommandResult { stdout }
  })
}

test "--show films and records what deleting the other candidates would" with scenarios {
  with_tool(() => {
    var plan = samples.mill_hill()
    plan.traffic.minutes = 15
    plan.sites.push(Site { name: "Top", at_m: 2000.0, direction: :outbound, exists: true })
    write_file("road.json", json.encode(plan))
    (printed, picture, record) = outputs("-n 1 --show Barn --show Gate")
    expect audience.watch(plan, picture, 8.0) == [0, 2]

    _ = plan.sites.remove(1)
    write_file("road.json", json.encode(plan))
    (printed_alone, picture_alone, record_alone) = outputs("-n 2")
    expect printed_alone.contains("Best tried: Barn + Gate. ")
    expect record == record_alone.replace(",best,", ",asked,") and record != record_alone

    // Its rows are the same in the ranking and in each period's table.
    rows = [printed, printed_alone].map(text => lines_with(text, "Barn + Gate  "))
    expect rows[0].size == 3 and rows[0] == rows[1]
    for words in ["With pullouts at", "Both sides follow"] {
      expect lines_with(picture, words)[0] == lines_with(picture_alone, words)[0]
    }
  })
}
