// A year that's described in periods, and --period.
import json
import server/scenarios { read_file, run_command, write_file }
import /src/main { refusal, with_tool }
import /src/picture/audience
import /src/samples
import ./reports { Report, going_down_rows, going_up_rows, only_cars_rows, pick, up_and_down_rows }
import ./roads {
  barn, describe_farming_year, describe_mill_hill, ford, gate, going_down, going_up, listing,
  only_cars, top, up_and_down,
}

test "the year's best needn't be each period's" with scenarios {
  with_tool(() => {
    describe_mill_hill(up_and_down(), [barn, ford, gate])
    var report = Report {
      drivers: "1,259",
      ranking: pick(up_and_down_rows, [
        "Ford + Gate", "Barn + Ford", "Barn + Gate", "Ford", "Barn", "Gate",
      ]),
      findings: [
        "Best tried: Ford + Gate. It saves 765.2 h a year, and beats the present road on 3 of 3 days.",
        "It beats the runner-up, Barn + Ford, on 1 of 3 days.",
      ],
      periods: [
        ("Morning, 400 h a year", pick(going_up_rows, ["Ford + Gate", "Barn + Ford"])),
        ("Evening, 400 h a year", pick(going_down_rows, ["Ford + Gate"])),
      ],
    }

    expect run_command("road.json out.svg") == report.printed()

    // Asking about the best adds a line, and no row.
    report.findings.push("You asked about: Ford + Gate. It saves 765.2 h a year.")
    expect run_command("road.json out.svg --show Gate --show Ford") == report.printed()
  })
}

test "a period that's worse off is named, and one with no drivers loses nothing" with scenarios {
  with_tool(() => {
    describe_farming_year()
    var report = Report {
      drivers: "1,604",
      ranking: [
        "None (the present road)     1964.1 h         0.0 h",
        "Top                         1690.3 h       273.7 h",
      ],
      findings: [
        "Best tried: Top. It saves 273.7 h a year, and beats the present road on 3 of 3 days.",
        "It's worse than the present road in: Festival.",
      ],
      periods: [
        (
          "Harvest, 700 h a year",
          [
            "None (the present road)    48.6 s   51.2 s    0.0 s    75.6 s       17          0      0",
            "Top                        40.9 s   42.2 s   17.7 s    62.3 s       15          0     15",
          ],
        ),
        (
          "Night, 8000 h a year",
          [
            "None (the present road)     0.0 s    0.0 s    0.0 s     0.0 s        0          0      0",
            "Top                         0.0 s    0.0 s    0.0 s     0.0 s        0          0      0",
          ],
        ),
        ("Festival, 60 h a year", pick(only_cars_rows, ["Top"])),
      ],
    }

    expect run_command("road.json out.svg") == report.printed()

    report.findings.push("You asked about: Top. It saves 273.7 h a year.")
    expect run_command("road.json out.svg --show Top") == report.printed()
  })
}

test "a site that helps in one period, but not over the year, isn't put forward" with scenarios {
  with_tool(() => {
    describe_mill_hill(listing([("Morning", 23, going_up), ("Commuters", 2000, only_cars)]), [top])
    report = Report {
      drivers: "1,948",
      ranking: [
        "None (the present road)     4038.0 h         0.0 h",
        "Top                         4604.7 h      -566.7 h",
      ],
      findings: ["No arrangement that was tried improves on the present road."],
      periods: [
        ("Morning, 23 h a year", pick(going_up_rows, ["Top"])),
        ("Commuters, 2000 h a year", pick(only_cars_rows, ["Top"])),
      ],
    }

    expect run_command("road.json out.svg") == report.printed()
  })
}

test "each period has the figures and the record that it has alone, in any order" with scenarios {
  var periods = [("Up, early", 300, going_up), ("Down", 20, going_down), ("Rush", 5, only_cars)]
  if each(false, true) { periods.reverse() }
  with_tool(() => {
    arguments = "road.json out.svg --events log.csv"
    var tables = ""
    var record = "period,road,day,direction,time_s,vehicle,kind,driven_m,event,detail\r\n"
    for (name, hours, flows) in periods {
      describe_mill_hill(flows, [ford], minutes: 8)
      alone = run_command(arguments).stdout.lines()[3..7]
      tables.add("\n{name}, {hours} h a year\n{alone.join("\n")}\n")

      cell = if name.has(',') { "\"{name}\"" } else { "{name}" }
      saved = read_file("log.csv") else panic("not saved")
      for line in saved.lines()[1..] { record.add("{cell},{line}\r\n") }
    }

    describe_mill_hill(
      listing([("Night", 8000, ""), periods[0], periods[1], periods[2]]),
      [ford],
      minutes: 8,
    )
    expect run_command(arguments).stdout.ends_with(tables)
    expect read_file("log.csv") == record and record.contains("pulls aside")
  })
}

test "--period changes the film, and neither the report nor the record" with scenarios {
  with_tool(() => {
    periods = listing([("Evening", 2000, going_down), ("Morning", 100, going_up)])
    describe_mill_hill(periods, [barn, ford, gate])
    report = Report {
      drivers: "1,259",
      ranking: [
        "None (the present road)     5362.3 h         0.0 h",
        "Gate                        4141.5 h      1220.7 h",
        "Ford                        5232.0 h       130.3 h",
        "Barn                        5249.3 h       113.0 h",
      ],
      findings: [
        "Best tried: Gate. It saves 1220.7 h a year, and beats the present road on 3 of 3 days.",
        "It beats the runner-up, Ford, on 3 of 3 days.",
      ],
      periods: [
        ("Evening, 2000 h a year", pick(going_down_rows, ["Gate"])),
        ("Morning, 100 h a year", pick(going_up_rows, ["Gate", "Ford"])),
      ],
    }

    expect run_command("road.json a.svg -n 1 --events a.csv") == report.printed()
    expect run_command("road.json b.svg -n 1 --period Morning --events b.csv") == report.printed()
    expect read_file("a.csv") is some(record) and read_file("b.csv") == record
    expect read_file("a.svg")?.contains("With a pullout at Gate — Evening") == true
    expect read_file("b.svg")?.contains("With a pullout at Gate — Morning") == true
  })
}

test "the film shows the traffic of the period that it names, past the year's best" with scenarios {
  name = each("Morning", "Evening")
  with_tool(() => {
    var plan = samples.mill_hill()
    plan.traffic.minutes = 8
    write_file("road.json", json.encode(plan))
    printed = run_command("road.json out.svg -n 1 --period {name}").stdout
    picture = read_file("out.svg") else panic("not saved")
    expect picture.contains("The present road — {name}") and picture.contains("(green) — {name}")

    [site] = audience.watch(plan, picture, 8.0) else panic("not one pullout")
    expect printed.contains("Best tried: {plan.sites[site].name}. ")
  })
}

test "--period has to name a period where somebody arrives" with scenarios {
  with_tool(() => {
    describe_farming_year()
    expect refusal("--period Night") == "no vehicle arrives in Night, so it can't be filmed"
    expect refusal("--period harvest") == "there's no period named harvest"

    describe_mill_hill(
      listing([("Morning", 10, going_up), ("Dawn", 10, `"inbound": { "cars": 0.001 }`)]),
      [top],
    )
    expect refusal("--period Dawn") == "no vehicle arrives in Dawn, so it can't be filmed"

    describe_mill_hill(going_up, [top])
    expect refusal("--period Morning") == "there's no period named Morning"
  })
}
