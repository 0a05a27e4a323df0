// An arrangement that's asked about with --show.
import json
import server/scenarios { run_command, write_file }
import /src/main { outputs, refusal, with_tool }
import /src/picture/audience
import /src/samples
import /src/scenario { Site }
import ./reports {
  Report, both_ways_rows, going_down_rows, going_up_rows, one_way_rows, pick, up_and_down_rows,
}
import ./roads {
  barn, beck, both_ways, describe_mill_hill, describe_moor_road, existing, fold, ford, gate, kiln,
  one_way, up_and_down,
}

fn lines_with(text: Str, words: Str) -> List<Text> {
  text.lines().filter(line => line.contains(words)).map(line => copy line)
}

test "--show has to name a candidate, and only once" with scenarios {
  with_tool(() => {
    describe_mill_hill(both_ways, [barn, ford, gate])
    expect refusal("--show Barn --show Chapel") == "there's no site named Chapel"
    expect refusal("--show Barn,Gate") == "there's no site named Barn,Gate"
    expect refusal("--show Gate --show Gate") == "Gate is named more than once"

    describe_mill_hill(both_ways, [barn, existing(ford), gate])
    expect refusal("--show Ford") == "Ford already exists, so it isn't a candidate"
  })
}

test "of several wrong names, the refusal gives the one that sorts first" with scenarios {
  with_tool(() => {
    describe_moor_road([kiln, fold, beck])
    expect refusal("--show Well --show Abbey") == "there's no site named Abbey"
  })
}

test "the order of --show's names changes no output" with scenarios {
  with_tool(() => {
    describe_mill_hill(both_ways, [gate, barn, ford], minutes: 8)
    first = outputs("--show Barn --show Ford --show Gate")
    expect first.0.contains("You asked about: Gate + Barn + Ford. ")
    expect outputs("--show Gate --show Barn --show Ford") == first
    expect outputs("--show Ford --show Barn --show Gate") == first
  })
}

test "--show adds a line with what its arrangement saves" with scenarios {
  with_tool(() => {
    describe_mill_hill(both_ways, [barn, ford, gate])
    report = Report {
      drivers: "613",
      ranking: pick(both_ways_rows, [
        "Barn + Ford", "Ford + Gate", "Ford", "Barn + Gate", "Barn", "Gate",
      ]),
      findings: [
        "Best tried: Barn + Ford. It saves 9.2 s a trip, and beats the present road on 3 of 3 days.",
        "It beats the runner-up, Ford + Gate, on 3 of 3 days.",
        "You asked about: Barn + Gate. It saves 6.5 s a trip.",
      ],
    }

    expect run_command("road.json out.svg --show Gate --show Barn") == report.printed()
  })
}

test "--show says so if its arrangement saves nothing" with scenarios {
  with_tool(() => {
    describe_mill_hill(one_way, [barn, ford, gate])
    report = Report {
      drivers: "383",
      ranking: pick(one_way_rows, ["Ford", "Barn", "Gate"]),
      findings: [
        "Best tried: Ford. It saves 10.7 s a trip, and beats the present road on 3 of 3 days.",
        "It beats the runner-up, Barn, on 2 of 3 days.",
        "You asked about: Gate. It doesn't improve on the present road.",
      ],
    }

    expect run_command("road.json out.svg -n 1 --show Gate") == report.printed()
  })
}

test "--show gives hours a year, and adds a row to each period's table" with scenarios {
  with_tool(() => {
    describe_mill_hill(up_and_down(), [barn, ford, gate])
    report = Report {
      drivers: "1,259",
      ranking: pick(up_and_down_rows, [
        "Ford + Gate", "Barn + Ford", "Barn + Gate", "Ford", "Barn", "Gate",
      ]),
      findings: [
        "Best tried: Ford + Gate. It saves 765.2 h a year, and beats the present road on 3 of 3 days.",
        "It beats the runner-up, Barn + Ford, on 1 of 3 days.",
        "You asked about: Barn + Gate. It saves 696.2 h a year.",
      ],
      periods: [
        (
          "Morning, 400 h a year",
          pick(going_up_rows, ["Ford + Gate", "Barn + Ford", "Barn + Gate"]),
        ),
        ("Evening, 400 h a year", pick(going_down_rows, ["Ford + Gate", "Barn + Gate"])),
      ],
    }

    expect run_command(
      "road.json out.svg --show Barn --show Gate --period Evening --events out.csv"
    ) == report.printed()
  })
}

test "-n limits only the search" with scenarios {
  with_tool(() => {
    describe_mill_hill(both_ways, [barn, ford, gate])
    report = Report {
      drivers: "613",
      ranking: pick(both_ways_rows, ["Barn + Ford", "Ford", "Barn", "Gate"]),
      findings: [
        "Best tried: Barn + Ford. It saves 9.2 s a trip, and beats the present road on 3 of 3 days.",
        "It beats the runner-up, Ford, on 3 of 3 days.",
        "You asked about: Barn + Ford. It saves 9.2 s a trip.",
      ],
    }

    expect run_command("road.json out.svg -n 1 --show Ford --show Barn") == report.printed()
  })
}

test "an arrangement that's asked about is the best tried, if it beats the search's"
    with scenarios {
  with_tool(() => {
    describe_mill_hill(up_and_down(), [barn, ford, gate])
    report = Report {
      drivers: "1,259",
      ranking: pick(up_and_down_rows, [
        "Barn + Ford + Gate", "Ford + Gate", "Barn + Ford", "Barn + Gate", "Ford", "Barn", "Gate",
      ]),
      findings: [
        "Best tried: Barn + Ford + Gate. It saves 997.1 h a year, and beats the present road on 3 of 3 days.",
        "It beats the runner-up, Ford + Gate, on 3 of 3 days.",
        "You asked about: Barn + Ford + Gate. It saves 997.1 h a year.",
      ],
      periods: [
        ("Morning, 400 h a year", pick(going_up_rows, ["Barn + Ford + Gate"])),
        ("Evening, 400 h a year", pick(going_down_rows, ["Barn + Ford + Gate"])),
      ],
    }

    expect run_command("road.json out.svg --show Barn --show Ford --show Gate") == report.printed()
  })
}

test "a best that was asked about has its warning, and needn't be each period's best"
    with scenarios {
  with_tool(() => {
    foot = `{ "name": "Foot", "at_m": 80, "direction": "inbound" }`
    describe_mill_hill(up_and_down(), [barn, ford, gate, foot])
    report = Report {
      drivers: "1,259",
      ranking: pick(up_and_down_rows, ["Barn + Ford + Foot", "Ford", "Barn", "Gate", "Foot"]),
      findings: [
        "Best tried: Barn + Ford + Foot. It saves 726.7 h a year, and beats the present road on 3 of 3 days.",
        "It beats the runner-up, Ford, on 3 of 3 days.",
        "It's worse than the present road in: Evening.",
        "You asked about: Barn + Ford + Foot. It saves 726.7 h a year.",
      ],
      periods: [
        ("Morning, 400 h a year", pick(going_up_rows, ["Barn + Ford + Foot"])),
        ("Evening, 400 h a year", pick(going_down_rows, ["Barn + Ford + Foot", "Gate"])),
      ],
    }

    expect run_command("road.json out.svg -n 1 --show Foot --show Barn --show Ford")
      == report.printed()
  })
}

test "an arrangement that's asked about loses a tie to one with fewer pullouts" with scenarios {
  with_tool(() => {
    describe_mill_hill(one_way, [barn, ford, gate])
    report = Report {
      drivers: "383",
      ranking: pick(one_way_rows, ["Ford", "Ford + Gate", "Barn", "Gate"]),
      findings: [
        "Best tried: Ford. It saves 10.7 s a trip, and beats the present road on 3 of 3 days.",
        "It ties with the runner-up, Ford + Gate.",
        "You asked about: Ford + Gate. It saves 10.7 s a trip.",
      ],
    }

    expect run_command("road.json out.svg -n 1 --show Ford --show Gate") == report.printed()
  })
}

test "an arrangement that's asked about can be the runner-up, and a period's best" with scenarios {
  with_tool(() => {
    describe_mill_hill(up_and_down(evening_hours: 2000), [barn, ford, gate])
    report = Report {
      drivers: "1,259",
      ranking: [
        "None (the present road)     6669.1 h         0.0 h",
        "Gate                        5448.4 h      1220.7 h",
        "Barn + Ford                 5916.2 h       752.9 h",
        "Ford                        6148.0 h       521.1 h",
        "Barn                        6217.1 h       452.0 h",
      ],
      findings: [
        "Best tried: Gate. It saves 1220.7 h a year, and beats the present road on 3 of 3 days.",
        "It beats the runner-up, Barn + Ford, on 3 of 3 days.",
        "You asked about: Barn + Ford. It saves 752.9 h a year.",
      ],
      periods: [
        ("Morning, 400 h a year", pick(going_up_rows, ["Gate", "Barn + Ford"])),
        ("Evening, 2000 h a year", pick(going_down_rows, ["Gate", "Barn + Ford"])),
      ],
    }

    expect run_command("road.json out.svg -n 1 --show Barn --show Ford") == report.printed()
  })
}

test "--show films and records what deleting the other candidates would" with scenarios {
  with_tool(() => {
    var plan = samples.mill_hill()
    plan.traffic.minutes = 15
    plan.sites.push(Site { name: "Top", at_m: 2000.0, direction: :outbound, exists: true })
    write_file("road.json", json.encode(plan))
    (printed, picture, record) = outputs("-n 1 --show Barn --show Gate")
    expect audience.watch(plan, picture, 8.0) == [0, 2]

    _ = plan.sites.remove(1)
    write_file("road.json", json.encode(plan))
    (printed_alone, picture_alone, record_alone) = outputs("-n 2")
    expect printed_alone.contains("Best tried: Barn + Gate. ")
    expect record == record_alone.replace(",best,", ",asked,") and record != record_alone

    // Its rows are the same in the ranking and in each period's table.
    rows = [printed, printed_alone].map(text => lines_with(text, "Barn + Gate  "))
    expect rows[0].size == 3 and rows[0] == rows[1]
    for words in ["With pullouts at", "Both sides follow"] {
      expect lines_with(picture, words)[0] == lines_with(picture_alone, words)[0]
    }
  })
}
