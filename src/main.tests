// These tests run the real main on a simulated machine.
import csv
import json
import server/scenarios { CommandResult, read_file, run_command, write_file }
import ./picture/audience
import ./samples
import ./scenario { Site }

const hill = """
  \{
    "name": "Test hill", "from": "Foot", "to": "Top", "speed_limit_kmh": 80,
    "road": [\{ "length_m": 1500, "grade_percent": 9, "sight_m": 100 }],
    "traffic": \{ "minutes": 5, "days": 2, "outbound": \{ "cars": 400, "campers": 40 } },
    "sites": [
      \{ "name": "Barn", "at_m": 900, "direction": "outbound" },
      \{ "name": "Ford", "at_m": 900, "direction": "inbound" }
    ]
  }
  """

fn with_tool(scene: fn()) {
  steep = hill.replace(": 9,", ": 90,")
  scenarios.run(main, autostart: false, files: [("hill.json", hill), ("steep.json", steep)], scene)
}

test "the sites are ranked, in the same way each time" with scenarios {
  with_tool(() => {
    first = run_command("hill.json out.svg")
    expect first.stdout.contains("Best tried: Barn. ") and first.stdout.contains("Barn + Ford")
    expect run_command("hill.json out.svg") == CommandResult { stdout: first.stdout }
    expect not run_command("hill.json out.svg -n 1").stdout.contains("Barn + Ford")
    expect run_command("hill.json out.svg -n 0").exit_code == 2
  })
}

test "a missing or mistaken description is refused" with scenarios {
  with_tool(() => {
    expect run_command("x out.svg")
      == CommandResult { exit_code: 2, stderr: "pullouts: \"x\": no such file or folder\n" }
    expect run_command("steep.json out.svg") == CommandResult {
      exit_code: 2,
      stderr: "pullouts: \"road[0].grade_percent\": must be -50 to 50\n",
    }
  })
}

test "the record has the same arrivals on both roads, and a finish for each" with scenarios {
  with_tool(() => {
    expect run_command("hill.json out.svg --events log.csv").exit_code == 0
    rows = csv.rows(read_file("log.csv") else panic("not saved"), ',')
    arrivals = ["present", "best"].map(road => {
      rows.filter(row => row[0] == road and row[7] == "enters").map(row => row[1..].join(","))
    })

    expect arrivals[0] == arrivals[1] and arrivals[0].size == 65
    expect rows.count(row => row[7] == "finishes") == 2 * 65

    stops = rows.filter(row => row[7] == "pulls aside")
    expect not stops.is_empty() and stops.all(row => row[0] == "best" and row[8] == "Barn")
    expect rows.count(row => row[7] == "rejoins") == stops.size
  })
}

test "the report, the picture and the record are all about the same traffic" with scenarios {
  with_tool(() => {
    plan = samples.larch_pass(days: 4)
    write_file("pass.json", json.encode(plan))
    printed = run_command("pass.json out.svg --speed 4 --events log.csv").stdout
    picture = read_file("out.svg") else panic("not saved")
    expect not picture.contains("(day 1,")  // The first day could be filmed by accident.

    built = audience.watch(plan, picture, 4.0)
    names = built.map(index => plan.sites[index].name).join(" + ")
    expect built.size == 2 and printed.contains("Best tried: {names}. ")

    // The table's first two rows end with their overtakes and stops.
    rows = csv.rows(read_file("log.csv") else panic("not saved"), ',')
    for index, road in ["present", "best"] {
      counts = ["overtakes", "pulls aside"].map(
        event => rows.count(row => row[0] == road and row[7] == event)
      )
      expect printed.lines()[5 + index].words().filter_map(word => word.to_int()).last_items(2)
        == counts
    }
  })
}

test "an output never replaces the description, and one that can't be saved is reported"
    with scenarios {
  with_tool(() => {
    write_file("hill.txt", hill)
    expect run_command("hill.txt out.svg --events ./hill.txt")
      == CommandResult { exit_code: 2, stderr: "pullouts: --events needs a file of its own\n" }
    expect run_command("hill.txt hill.txt").exit_code == 2 and read_file("hill.txt") == hill
    expect run_command("hill.json out.svg --events ./hill.json") == CommandResult {
      exit_code: 2,
      stderr: "pullouts: --events needs a file of its own, but ./hill.json is named like a description\n",
    }

    expect run_command("hill.json hill.json").exit_code == 2
    expect run_command("hill.json new.svg --events new.svg").exit_code == 2
    expect run_command("hill.json missing/out.svg").exit_code == 3
    expect read_file("hill.json") == hill
    expect run_command("hill.json out.svg --events missing/log.csv").exit_code == 3
  })
}

test "an output that's printed is the same as one that's saved" with scenarios {
  with_tool(() => {
    arguments = "hill.json out.svg --events log.csv"
    summary = run_command(arguments).stdout
    for file in ["out.svg", "log.csv"] {
      for stream in ["/dev/stdout", "/dev/fd/1"] {
        printed = run_command(arguments.replace(file, stream))
        expect printed.exit_code == 0 and printed.stdout == read_file(file)
        expect printed.stderr == summary
      }
    }
  })
}

test "the picture animates both roads, and shows names as text" with scenarios {
  with_tool(() => {
    write_file("odd.json", hill.replace("Barn", "<Ox> & Cart"))
    expect run_command("odd.json out.svg").exit_code == 0
    picture = read_file("out.svg") else panic("not saved")
    expect picture.contains("The present road") and picture.contains("<animateTransform")
    expect picture.contains("With a pullout at &lt;Ox&gt; &amp; Cart")
      and not picture.contains("<Ox>")
  })
}

test "a road with no traffic is refused" with scenarios {
  with_tool(() => {
    write_file("empty.json", hill.replace(`"cars": 400, "campers": 40`, ""))
    expect run_command("empty.json out.svg") == CommandResult {
      exit_code: 2,
      stderr: "pullouts: no vehicle ever arrives: give more traffic, minutes or days\n",
    }
  })
}

// The rest of these tests use Mill Hill, with a choice of these periods and sites.
const going_up = `"outbound": { "cars": 350, "campers": 24 }, "inbound": { "cars": 60 }`

const going_down =
  `"outbound": { "cars": 60 }, "inbound": { "cars": 350, "campers": 20, "lorries": 10 }`

const only_cars = `"outbound": { "cars": 900 }`

const barn = `{ "name": "Barn", "at_m": 800, "direction": "outbound" }`
const ford = `{ "name": "Ford", "at_m": 1500, "direction": "outbound" }`
const gate = `{ "name": "Gate", "at_m": 1300, "direction": "inbound" }`
const top = `{ "name": "Top", "at_m": 2000, "direction": "outbound" }`

fn listing(periods: [(Str, Int, Str)]) -> Text {
  items = periods.map(((name, hours, flows)) => {
    rest = if flows.is_empty() { "" } else { ", {flows}" }
    "\{ \"name\": \"{name}\", \"hours_a_year\": {hours}{rest} }"
  })

  "\"periods\": [{items.join(", ")}]"
}

// Saves road.json.
fn describe_road(traffic: Str, sites: [Str], minutes: Int = 30) {
  write_file(
    "road.json",
    """
      \{
        "name": "Mill Hill", "speed_limit_kmh": 80,
        "road": [
          \{ "length_m": 900, "grade_percent": 8, "sight_m": 200 },
          \{ "length_m": 150, "grade_percent": 6, "turn_degrees": 150, "sight_m": 50 },
          \{ "length_m": 1200, "grade_percent": 9, "turn_degrees": -40, "sight_m": 150 }
        ],
        "traffic": \{ "minutes": {minutes}, "days": 3, {traffic} },
        "sites": [{sites.join(", ")}]
      }
      """,
  )
}

fn describe_farming_year() {
  harvest = `"outbound": { "cars": 200, "tractors": 10 }`
  describe_road(
    listing([("Harvest", 700, harvest), ("Night", 8000, ""), ("Festival", 60, only_cars)]),
    [top],
  )
}

// Checks that the command exits with 2 and writes nothing, and returns its message.
fn refusal(options: Str = "") -> Text {
  refused = run_command("road.json out.svg --events log.csv {options}".trim())
  expect refused.exit_code == 2 and refused.stdout == ""
  expect read_file("out.svg") is none and read_file("log.csv") is none
  refused.stderr.trim().trim_prefix("pullouts: ")
}

test "the year's best needn't be each period's" with scenarios {
  with_tool(() => {
    describe_road(listing([("Morning", 400, going_up), ("Evening", 400, going_down)]), [
      barn,
      ford,
      gate,
    ])
    stdout = """
      Mill Hill, 2.25 km
      1,259 drivers over 3 simulated days of 30 min in each period, the same in every comparison

      New pullouts             Lost a year  Saved a year
      None (the present road)     2727.8 h         0.0 h
      Ford + Gate                 1962.6 h       765.2 h
      Barn + Ford                 1974.9 h       752.9 h
      Barn + Gate                 2031.6 h       696.2 h
      Ford                        2206.7 h       521.1 h
      Barn                        2275.7 h       452.0 h
      Gate                        2483.6 h       244.1 h

      Best tried: Ford + Gate. It saves 765.2 h a year, and beats the present road on 3 of 3 days.
      It beats the runner-up, Barn + Ford, on 1 of 3 days.

      Morning, 400 h a year
                               Lost per  Lost by  Lost by   Queuing  Longest
      New pullouts                 trip     cars   others  per trip    queue  Overtakes  Stops
      None (the present road)    36.9 s   39.7 s    0.5 s    69.8 s       19          0      0
      Ford + Gate                25.9 s   26.8 s   14.3 s    48.5 s       19          0     28
      Barn + Ford                21.0 s   20.9 s   21.9 s    36.0 s       18          0     45

      Evening, 400 h a year
                               Lost per  Lost by  Lost by   Queuing  Longest
      New pullouts                 trip     cars   others  per trip    queue  Overtakes  Stops
      None (the present road)    21.4 s   22.7 s    2.6 s    50.3 s       23          0      0
      Ford + Gate                16.1 s   16.2 s   14.5 s    34.8 s       14          0     23

      """
    expect run_command("road.json out.svg") == CommandResult { stdout }

    // Asking about the best adds a line, and no row.
    answer = "You asked about: Ford + Gate. It saves 765.2 h a year."
    expect run_command("road.json out.svg --show Gate --show Ford")
      == CommandResult { stdout: stdout.replace("\nMorning,", "{answer}\n\nMorning,") }
  })
}

test "a period that's worse off is named, and one with no drivers loses nothing" with scenarios {
  with_tool(() => {
    describe_farming_year()
    stdout = """
      Mill Hill, 2.25 km
      1,604 drivers over 3 simulated days of 30 min in each period, the same in every comparison

      New pullouts             Lost a year  Saved a year
      None (the present road)     1964.1 h         0.0 h
      Top                         1690.3 h       273.7 h

      Best tried: Top. It saves 273.7 h a year, and beats the present road on 3 of 3 days.
      It's worse than the present road in: Festival.

      Harvest, 700 h a year
                               Lost per  Lost by  Lost by   Queuing  Longest
      New pullouts                 trip     cars   others  per trip    queue  Overtakes  Stops
      None (the present road)    48.6 s   51.2 s    0.0 s    75.6 s       17          0      0
      Top                        40.9 s   42.2 s   17.7 s    62.3 s       15          0     15

      Night, 8000 h a year
                               Lost per  Lost by  Lost by   Queuing  Longest
      New pullouts                 trip     cars   others  per trip    queue  Overtakes  Stops
      None (the present road)     0.0 s    0.0 s    0.0 s     0.0 s        0          0      0
      Top                         0.0 s    0.0 s    0.0 s     0.0 s        0          0      0

      Festival, 60 h a year
                               Lost per  Lost by  Lost by   Queuing  Longest
      New pullouts                 trip     cars   others  per trip    queue  Overtakes  Stops
      None (the present road)     8.1 s    8.1 s    0.0 s    17.1 s        9          0      0
      Top                         9.3 s    9.3 s    0.0 s    16.6 s        9          0     32

      """
    expect run_command("road.json out.svg") == CommandResult { stdout }

    answer = "You asked about: Top. It saves 273.7 h a year."
    expect run_command("road.json out.svg --show Top")
      == CommandResult { stdout: stdout.replace("Festival.\n", "Festival.\n{answer}\n") }
  })
}

test "a site that helps in one period, but not over the year, isn't put forward" with scenarios {
  with_tool(() => {
    describe_road(listing([("Morning", 23, going_up), ("Commuters", 2000, only_cars)]), [top])
    stdout = """
      Mill Hill, 2.25 km
      1,948 drivers over 3 simulated days of 30 min in each period, the same in every comparison

      New pullouts             Lost a year  Saved a year
      None (the present road)     4038.0 h         0.0 h
      Top                         4604.7 h      -566.7 h

      No arrangement that was tried improves on the present road.

      Morning, 23 h a year
                               Lost per  Lost by  Lost by   Queuing  Longest
      New pullouts                 trip     cars   others  per trip    queue  Overtakes  Stops
      None (the present road)    36.9 s   39.7 s    0.5 s    69.8 s       19          0      0
      Top                        32.7 s   34.0 s   16.0 s    59.9 s       18          0     30

      Commuters, 2000 h a year
                               Lost per  Lost by  Lost by   Queuing  Longest
      New pullouts                 trip     cars   others  per trip    queue  Overtakes  Stops
      None (the present road)     8.1 s    8.1 s    0.0 s    17.1 s        9          0      0
      Top                         9.3 s    9.3 s    0.0 s    16.6 s        9          0     32

      """
    expect run_command("road.json out.svg") == CommandResult { stdout }
  })
}

test "without periods, the report is by the trip, and an unused pullout ties" with scenarios {
  with_tool(() => {
    describe_road(`"outbound": { "cars": 350, "campers": 24 }`, [barn, gate])
    stdout = """
      Mill Hill, 2.25 km
      539 drivers over 3 simulated days of 30 min, the same in every comparison

                               Lost per  Lost by  Lost by   Queuing  Longest
      New pullouts                 trip     cars   others  per trip    queue  Overtakes  Stops
      None (the present road)    43.5 s   47.4 s    0.5 s    82.3 s       19          0      0
      Barn                       32.2 s   33.9 s   13.2 s    57.0 s       18          0     24
      Barn + Gate                32.2 s   33.9 s   13.2 s    57.0 s       18          0     24
      Gate                       43.5 s   47.4 s    0.5 s    82.3 s       19          0      0

      Best tried: Barn. It saves 11.3 s a trip, and beats the present road on 3 of 3 days.
      It ties with the runner-up, Barn + Gate.

      """
    expect run_command("road.json out.svg") == CommandResult { stdout }
  })
}

test "periods that make no sense are refused, and nothing is written" with scenarios {
  with_tool(() => {
    sites = [barn, ford, gate]
    describe_road(listing([("Morning", 4381, going_up), ("Evening", 4380, going_down)]), sites)
    expect refusal() == "the periods total 8761 hours, but a year has 8760"

    describe_road(`"inbound": {}, ` + listing([("Morning", 400, going_up)]), sites)
    expect refusal() == "traffic can't have periods beside outbound or inbound"

    describe_road(listing([]), sites)
    expect refusal() == "periods needs at least one period"

    describe_road(listing([("Night", 10, ""), ("Dawn", 10, `"inbound": { "cars": 0.001 }`)]), sites)
    expect refusal() == "no vehicle ever arrives: give more traffic, minutes or days"
  })
}

test "each period has the figures and the record that it has alone, in any order" with scenarios {
  var periods = [("Up, early", 300, going_up), ("Down", 20, going_down), ("Rush", 5, only_cars)]
  if each(false, true) { periods.reverse() }
  with_tool(() => {
    arguments = "road.json out.svg --events log.csv"
    var tables = ""
    var record = "period,road,day,direction,time_s,vehicle,kind,driven_m,event,detail\r\n"
    for (name, hours, flows) in periods {
      describe_road(flows, [ford], minutes: 8)
      alone = run_command(arguments).stdout.lines()[3..7]
      tables.add("\n{name}, {hours} h a year\n{alone.join("\n")}\n")

      cell = if name.has(',') { "\"{name}\"" } else { "{name}" }
      saved = read_file("log.csv") else panic("not saved")
      for line in saved.lines()[1..] { record.add("{cell},{line}\r\n") }
    }

    describe_road(
      listing([("Night", 8000, ""), periods[0], periods[1], periods[2]]),
      [ford],
      minutes: 8,
    )
    expect run_command(arguments).stdout.ends_with(tables)
    expect read_file("log.csv") == record and record.contains("pulls aside")
  })
}

test "--period changes the film, and neither the report nor the record" with scenarios {
  with_tool(() => {
    describe_road(listing([("Evening", 2000, going_down), ("Morning", 100, going_up)]), [
      barn,
      ford,
      gate,
    ])
    stdout = """
      Mill Hill, 2.25 km
      1,259 drivers over 3 simulated days of 30 min in each period, the same in every comparison

      New pullouts             Lost a year  Saved a year
      None (the present road)     5362.3 h         0.0 h
      Gate                        4141.5 h      1220.7 h
      Ford                        5232.0 h       130.3 h
      Barn                        5249.3 h       113.0 h

      Best tried: Gate. It saves 1220.7 h a year, and beats the present road on 3 of 3 days.
      It beats the runner-up, Ford, on 3 of 3 days.

      Evening, 2000 h a year
                               Lost per  Lost by  Lost by   Queuing  Longest
      New pullouts                 trip     cars   others  per trip    queue  Overtakes  Stops
      None (the present road)    21.4 s   22.7 s    2.6 s    50.3 s       23          0      0
      Gate                       16.1 s   16.2 s   14.5 s    34.8 s       14          0     23

      Morning, 100 h a year
                               Lost per  Lost by  Lost by   Queuing  Longest
      New pullouts                 trip     cars   others  per trip    queue  Overtakes  Stops
      None (the present road)    36.9 s   39.7 s    0.5 s    69.8 s       19          0      0
      Gate                       36.9 s   39.7 s    0.5 s    69.8 s       19          0      0
      Ford                       25.9 s   26.8 s   14.3 s    48.5 s       19          0     28

      """
    expect run_command("road.json a.svg -n 1 --events a.csv") == CommandResult { stdout }
    expect run_command("road.json b.svg -n 1 --period Morning --events b.csv")
      == CommandResult { stdout }
    expect read_file("a.csv") is some(record) and read_file("b.csv") == record
    expect read_file("a.svg")?.contains("With a pullout at Gate — Evening") == true
    expect read_file("b.svg")?.contains("With a pullout at Gate — Morning") == true
  })
}

test "the film shows the traffic of the period that it names, past the year's best" with scenarios {
  name = each("Morning", "Evening")
  with_tool(() => {
    var plan = samples.mill_hill()
    plan.traffic.minutes = 8
    write_file("road.json", json.encode(plan))
    printed = run_command("road.json out.svg -n 1 --period {name}").stdout
    picture = read_file("out.svg") else panic("not saved")
    expect picture.contains("The present road — {name}") and picture.contains("(green) — {name}")

    [site] = audience.watch(plan, picture, 8.0) else panic("not one pullout")
    expect printed.contains("Best tried: {plan.sites[site].name}. ")
  })
}

test "--period has to name a period where somebody arrives" with scenarios {
  with_tool(() => {
    describe_farming_year()
    expect refusal("--period Night") == "no vehicle arrives in Night, so it can't be filmed"
    expect refusal("--period harvest") == "there's no period named harvest"

    describe_road(
      listing([("Morning", 10, going_up), ("Dawn", 10, `"inbound": { "cars": 0.001 }`)]),
      [top],
    )
    expect refusal("--period Dawn") == "no vehicle arrives in Dawn, so it can't be filmed"

    describe_road(going_up, [top])
    expect refusal("--period Morning") == "there's no period named Morning"
  })
}

const both_ways =
  `"outbound": { "cars": 250, "campers": 15 }, "inbound": { "cars": 150, "campers": 8 }`

test "--show adds a line with what its arrangement saves" with scenarios {
  with_tool(() => {
    describe_road(both_ways, [barn, ford, gate])
    stdout = """
      Mill Hill, 2.25 km
      613 drivers over 3 simulated days of 30 min, the same in every comparison

                               Lost per  Lost by  Lost by   Queuing  Longest
      New pullouts                 trip     cars   others  per trip    queue  Overtakes  Stops
      None (the present road)    21.1 s   22.3 s    0.5 s    41.3 s       13          0      0
      Barn + Ford                11.9 s   11.9 s   12.7 s    22.4 s        9          0     27
      Ford + Gate                14.0 s   14.3 s   10.0 s    27.3 s       10          0     21
      Ford                       14.4 s   14.7 s    9.4 s    28.6 s       10          0     18
      Barn + Gate                14.5 s   14.9 s    8.4 s    27.0 s       11          0     17
      Barn                       14.9 s   15.4 s    7.7 s    28.3 s       11          0     14
      Gate                       20.7 s   21.9 s    1.2 s    40.0 s       13          0      3

      Best tried: Barn + Ford. It saves 9.2 s a trip, and beats the present road on 3 of 3 days.
      It beats the runner-up, Ford + Gate, on 3 of 3 days.
      You asked about: Barn + Gate. It saves 6.5 s a trip.

      """
    expect run_command("road.json out.svg --show Gate --show Barn") == CommandResult { stdout }
  })
}

test "--show says so if its arrangement saves nothing" with scenarios {
  with_tool(() => {
    describe_road(`"outbound": { "cars": 250, "campers": 15 }`, [barn, ford, gate])
    stdout = """
      Mill Hill, 2.25 km
      383 drivers over 3 simulated days of 30 min, the same in every comparison

                               Lost per  Lost by  Lost by   Queuing  Longest
      New pullouts                 trip     cars   others  per trip    queue  Overtakes  Stops
      None (the present road)    29.3 s   31.5 s    0.1 s    53.7 s       13          0      0
      Ford                       18.6 s   19.1 s   11.8 s    33.3 s       10          0     18
      Barn                       19.4 s   20.2 s    9.6 s    32.8 s       11          0     14
      Gate                       29.3 s   31.5 s    0.1 s    53.7 s       13          0      0

      Best tried: Ford. It saves 10.7 s a trip, and beats the present road on 3 of 3 days.
      It beats the runner-up, Barn, on 2 of 3 days.
      You asked about: Gate. It doesn't improve on the present road.

      """
    expect run_command("road.json out.svg -n 1 --show Gate") == CommandResult { stdout }
  })
}

test "--show gives hours a year, and adds a row to each period's table" with scenarios {
  with_tool(() => {
    periods = listing([("Morning", 400, going_up), ("Evening", 400, going_down)])
    describe_road(periods, [barn, ford, gate])
    stdout = """
      Mill Hill, 2.25 km
      1,259 drivers over 3 simulated days of 30 min in each period, the same in every comparison

      New pullouts             Lost a year  Saved a year
      None (the present road)     2727.8 h         0.0 h
      Ford + Gate                 1962.6 h       765.2 h
      Barn + Ford                 1974.9 h       752.9 h
      Barn + Gate                 2031.6 h       696.2 h
      Ford                        2206.7 h       521.1 h
      Barn                        2275.7 h       452.0 h
      Gate                        2483.6 h       244.1 h

      Best tried: Ford + Gate. It saves 765.2 h a year, and beats the present road on 3 of 3 days.
      It beats the runner-up, Barn + Ford, on 1 of 3 days.
      You asked about: Barn + Gate. It saves 696.2 h a year.

      Morning, 400 h a year
                               Lost per  Lost by  Lost by   Queuing  Longest
      New pullouts                 trip     cars   others  per trip    queue  Overtakes  Stops
      None (the present road)    36.9 s   39.7 s    0.5 s    69.8 s       19          0      0
      Ford + Gate                25.9 s   26.8 s   14.3 s    48.5 s       19          0     28
      Barn + Ford                21.0 s   20.9 s   21.9 s    36.0 s       18          0     45
      Barn + Gate                27.3 s   28.4 s   13.2 s    48.4 s       18          0     24

      Evening, 400 h a year
                               Lost per  Lost by  Lost by   Queuing  Longest
      New pullouts                 trip     cars   others  per trip    queue  Overtakes  Stops
      None (the present road)    21.4 s   22.7 s    2.6 s    50.3 s       23          0      0
      Ford + Gate                16.1 s   16.2 s   14.5 s    34.8 s       14          0     23
      Barn + Gate                16.1 s   16.2 s   14.5 s    34.8 s       14          0     23

      """
    expect run_command(
      "road.json out.svg --show Barn --show Gate --period Evening --events out.csv"
    ) == CommandResult { stdout }
  })
}

test "--show has to name a candidate, and only once" with scenarios {
  with_tool(() => {
    describe_road(both_ways, [barn, ford, gate])
    expect refusal("--show Barn --show Chapel") == "there's no site named Chapel"
    expect refusal("--show Barn,Gate") == "there's no site named Barn,Gate"
    expect refusal("--show Gate --show Gate") == "Gate is named more than once"

    describe_road(both_ways, [barn, ford.replace(" }", `, "exists": true }`), gate])
    expect refusal("--show Ford") == "Ford already exists, so it isn't a candidate"
  })
}

// The report, the picture and the record for road.json.
fn outputs(options: Str) -> (Text, Text, Text) {
  ran = run_command("road.json out.svg --events log.csv {options}")
  expect ran.exit_code == 0
  (
    ran.stdout,
    read_file("out.svg") else panic("no picture"),
    read_file("log.csv") else panic("no record"),
  )
}

test "--show films and records what deleting the other candidates would" with scenarios {
  with_tool(() => {
    var plan = samples.mill_hill()
    plan.traffic.minutes = 15
    plan.sites.push(Site { name: "Top", at_m: 2000.0, direction: :outbound, exists: true })
    write_file("road.json", json.encode(plan))
    (printed, picture, record) = outputs("-n 1 --show Barn --show Gate")
    expect audience.watch(plan, picture, 8.0) == [0, 2]

    _ = plan.sites.remove(1)
    write_file("road.json", json.encode(plan))
    (printed_alone, picture_alone, record_alone) = outputs("-n 2")
    expect printed_alone.contains("Best tried: Barn + Gate. ")
    expect record == record_alone.replace(",best,", ",asked,") and record != record_alone

    // Its rows are the same in the ranking and in each period's table.
    rows = [printed, printed_alone].map(text => lines_with(text, "Barn + Gate  "))
    expect rows[0].size == 3 and rows[0] == rows[1]
    for words in ["With pullouts at", "Both sides follow"] {
      expect lines_with(picture, words)[0] == lines_with(picture_alone, words)[0]
    }
  })
}

fn lines_with(text: Str, words: Str) -> List<Text> {
  text.lines().filter(line => line.contains(words)).map(line => copy line)
}

test "the order of --show's names changes no output" with scenarios {
  with_tool(() => {
    describe_road(both_ways, [gate, barn, ford], minutes: 8)
    first = outputs("--show Barn --show Ford --show Gate")
    expect first.0.contains("You asked about: Gate + Barn + Ford. ")
    expect outputs("--show Gate --show Barn --show Ford") == first
    expect outputs("--show Ford --show Barn --show Gate") == first
  })
}

fn up_and_down(evening_hours: Int = 400) -> Text {
  listing([("Morning", 400, going_up), ("Evening", evening_hours, going_down)])
}

test "an arrangement that's asked about is the best tried, if it beats the search's"
    with scenarios {
  with_tool(() => {
    describe_road(up_and_down(), [barn, ford, gate])
    stdout = """
      Mill Hill, 2.25 km
      1,259 drivers over 3 simulated days of 30 min in each period, the same in every comparison

      New pullouts             Lost a year  Saved a year
      None (the present road)     2727.8 h         0.0 h
      Barn + Ford + Gate          1730.7 h       997.1 h
      Ford + Gate                 1962.6 h       765.2 h
      Barn + Ford                 1974.9 h       752.9 h
      Barn + Gate                 2031.6 h       696.2 h
      Ford                        2206.7 h       521.1 h
      Barn                        2275.7 h       452.0 h
      Gate                        2483.6 h       244.1 h

      Best tried: Barn + Ford + Gate. It saves 997.1 h a year, and beats the present road on 3 of 3 days.
      It beats the runner-up, Ford + Gate, on 3 of 3 days.
      You asked about: Barn + Ford + Gate. It saves 997.1 h a year.

      Morning, 400 h a year
                               Lost per  Lost by  Lost by   Queuing  Longest
      New pullouts                 trip     cars   others  per trip    queue  Overtakes  Stops
      None (the present road)    36.9 s   39.7 s    0.5 s    69.8 s       19          0      0
      Barn + Ford + Gate         21.0 s   20.9 s   21.9 s    36.0 s       18          0     45

      Evening, 400 h a year
                               Lost per  Lost by  Lost by   Queuing  Longest
      New pullouts                 trip     cars   others  per trip    queue  Overtakes  Stops
      None (the present road)    21.4 s   22.7 s    2.6 s    50.3 s       23          0      0
      Barn + Ford + Gate         16.1 s   16.2 s   14.5 s    34.8 s       14          0     23

      """
    expect run_command("road.json out.svg --show Barn --show Ford --show Gate")
      == CommandResult { stdout }
  })
}

test "-n limits only the search" with scenarios {
  with_tool(() => {
    describe_road(both_ways, [barn, ford, gate])
    stdout = """
      Mill Hill, 2.25 km
      613 drivers over 3 simulated days of 30 min, the same in every comparison

                               Lost per  Lost by  Lost by   Queuing  Longest
      New pullouts                 trip     cars   others  per trip    queue  Overtakes  Stops
      None (the present road)    21.1 s   22.3 s    0.5 s    41.3 s       13          0      0
      Barn + Ford                11.9 s   11.9 s   12.7 s    22.4 s        9          0     27
      Ford                       14.4 s   14.7 s    9.4 s    28.6 s       10          0     18
      Barn                       14.9 s   15.4 s    7.7 s    28.3 s       11          0     14
      Gate                       20.7 s   21.9 s    1.2 s    40.0 s       13          0      3

      Best tried: Barn + Ford. It saves 9.2 s a trip, and beats the present road on 3 of 3 days.
      It beats the runner-up, Ford, on 3 of 3 days.
      You asked about: Barn + Ford. It saves 9.2 s a trip.

      """
    expect run_command("road.json out.svg -n 1 --show Ford --show Barn") == CommandResult { stdout }
  })
}

test "a best that was asked about has its warning, and needn't be each period's best"
    with scenarios {
  with_tool(() => {
    foot = `{ "name": "Foot", "at_m": 80, "direction": "inbound" }`
    describe_road(up_and_down(), [barn, ford, gate, foot])
    stdout = """
      Mill Hill, 2.25 km
      1,259 drivers over 3 simulated days of 30 min in each period, the same in every comparison

      New pullouts             Lost a year  Saved a year
      None (the present road)     2727.8 h         0.0 h
      Barn + Ford + Foot          2001.0 h       726.7 h
      Ford                        2206.7 h       521.1 h
      Barn                        2275.7 h       452.0 h
      Gate                        2483.6 h       244.1 h
      Foot                        2754.0 h       -26.2 h

      Best tried: Barn + Ford + Foot. It saves 726.7 h a year, and beats the present road on 3 of 3 days.
      It beats the runner-up, Ford, on 3 of 3 days.
      It's worse than the present road in: Evening.
      You asked about: Barn + Ford + Foot. It saves 726.7 h a year.

      Morning, 400 h a year
                               Lost per  Lost by  Lost by   Queuing  Longest
      New pullouts                 trip     cars   others  per trip    queue  Overtakes  Stops
      None (the present road)    36.9 s   39.7 s    0.5 s    69.8 s       19          0      0
      Barn + Ford + Foot         21.0 s   20.9 s   21.9 s    36.0 s       18          0     45

      Evening, 400 h a year
                               Lost per  Lost by  Lost by   Queuing  Longest
      New pullouts                 trip     cars   others  per trip    queue  Overtakes  Stops
      None (the present road)    21.4 s   22.7 s    2.6 s    50.3 s       23          0      0
      Barn + Ford + Foot         22.0 s   22.0 s   21.2 s    48.2 s       23          0     28
      Gate                       16.1 s   16.2 s   14.5 s    34.8 s       14          0     23

      """
    expect run_command("road.json out.svg -n 1 --show Foot --show Barn --show Ford")
      == CommandResult { stdout }
  })
}

test "an arrangement that's asked about loses a tie to one with fewer pullouts" with scenarios {
  with_tool(() => {
    describe_road(`"outbound": { "cars": 250, "campers": 15 }`, [barn, ford, gate])
    stdout = """
      Mill Hill, 2.25 km
      383 drivers over 3 simulated days of 30 min, the same in every comparison

                               Lost per  Lost by  Lost by   Queuing  Longest
      New pullouts                 trip     cars   others  per trip    queue  Overtakes  Stops
      None (the present road)    29.3 s   31.5 s    0.1 s    53.7 s       13          0      0
      Ford                       18.6 s   19.1 s   11.8 s    33.3 s       10          0     18
      Ford + Gate                18.6 s   19.1 s   11.8 s    33.3 s       10          0     18
      Barn                       19.4 s   20.2 s    9.6 s    32.8 s       11          0     14
      Gate                       29.3 s   31.5 s    0.1 s    53.7 s       13          0      0

      Best tried: Ford. It saves 10.7 s a trip, and beats the present road on 3 of 3 days.
      It ties with the runner-up, Ford + Gate.
      You asked about: Ford + Gate. It saves 10.7 s a trip.

      """
    expect run_command("road.json out.svg -n 1 --show Ford --show Gate") == CommandResult { stdout }
  })
}

test "an arrangement that's asked about can be the runner-up, and a period's best" with scenarios {
  with_tool(() => {
    describe_road(up_and_down(evening_hours: 2000), [barn, ford, gate])
    stdout = """
      Mill Hill, 2.25 km
      1,259 drivers over 3 simulated days of 30 min in each period, the same in every comparison

      New pullouts             Lost a year  Saved a year
      None (the present road)     6669.1 h         0.0 h
      Gate                        5448.4 h      1220.7 h
      Barn + Ford                 5916.2 h       752.9 h
      Ford                        6148.0 h       521.1 h
      Barn                        6217.1 h       452.0 h

      Best tried: Gate. It saves 1220.7 h a year, and beats the present road on 3 of 3 days.
      It beats the runner-up, Barn + Ford, on 3 of 3 days.
      You asked about: Barn + Ford. It saves 752.9 h a year.

      Morning, 400 h a year
                               Lost per  Lost by  Lost by   Queuing  Longest
      New pullouts                 trip     cars   others  per trip    queue  Overtakes  Stops
      None (the present road)    36.9 s   39.7 s    0.5 s    69.8 s       19          0      0
      Gate                       36.9 s   39.7 s    0.5 s    69.8 s       19          0      0
      Barn + Ford                21.0 s   20.9 s   21.9 s    36.0 s       18          0     45

      Evening, 2000 h a year
                               Lost per  Lost by  Lost by   Queuing  Longest
      New pullouts                 trip     cars   others  per trip    queue  Overtakes  Stops
      None (the present road)    21.4 s   22.7 s    2.6 s    50.3 s       23          0      0
      Gate                       16.1 s   16.2 s   14.5 s    34.8 s       14          0     23
      Barn + Ford                21.4 s   22.7 s    2.6 s    50.3 s       23          0      0

      """
    expect run_command("road.json out.svg -n 1 --show Barn --show Ford") == CommandResult { stdout }
  })
}

test "another description is never replaced by the picture or the record" with scenarios {
  outputs = each("steep.json", "out.svg --events steep.json")
  with_tool(() => {
    before = read_file("steep.json")
    refused = run_command("hill.json {outputs}")
    expect refused.exit_code == 2 and refused.stdout == "" and refused.stderr.contains("steep.json")
    expect read_file("steep.json") == before
  })
}

test "an output's name can't end in .json, in capitals or not, even if it's new" with scenarios {
  (name, is_refused) = each(
    ("new.json", true),
    ("NEW.JSON", true),
    ("a.svg.Json", true),
    (".json", true),
    ("a.json.svg", false),
    ("json", false),
  )
  outputs = each("{name}", "out.svg --events {name}")
  with_tool(() => {
    ran = run_command("hill.json {outputs}")
    expect ran.exit_code == if is_refused { 2 } else { 0 }
    expect ran.stderr.contains(name) == is_refused and (read_file(name) is none) == is_refused
  })
}

test "one file for both outputs is refused, and is left as it was, or absent" with scenarios {
  (events, exists) = (each("log.csv", "./log.csv"), each(true, false))
  with_tool(() => {
    if exists { write_file("log.csv", "my log") }
    before = read_file("log.csv")
    expect run_command("hill.json log.csv --events {events}")
      == CommandResult { exit_code: 2, stderr: "pullouts: --events needs a file of its own\n" }
    expect read_file("log.csv") == before
  })
}

test "a disk that ignores capitals doesn't let the record replace the picture" with scenarios {
  with_tool(() => {
    scenarios.main_host().edit_disk(disk => { disk.ignores_case = true })
    write_file("log.csv", "my log")
    expect run_command("hill.json LOG.csv --events log.csv").exit_code == 2
    expect read_file("log.csv") == "my log"

    expect run_command("hill.json NEW --events new").exit_code == 3
    expect read_file("NEW")?.starts_with("<svg") == true
  })
}
