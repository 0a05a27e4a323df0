// The search and its report, for a description without periods.
import server/scenarios { CommandResult, run_command }
import /src/main { with_tool }
import ./reports { Report }
import ./roads {
  barn, beck, describe_mill_hill, describe_moor_road, existing, fold, gate, kiln, outbound_site,
}

test "the sites are ranked, in the same way each time" with scenarios {
  with_tool(() => {
    first = run_command("hill.json out.svg")
    expect first.stdout.contains("Best tried: Barn. ") and first.stdout.contains("Barn + Ford")
    expect run_command("hill.json out.svg") == CommandResult { stdout: first.stdout }
    expect not run_command("hill.json out.svg -n 1").stdout.contains("Barn + Ford")
    expect run_command("hill.json out.svg -n 0").exit_code == 2
  })
}

test "without periods, the report is by the trip, and an unused pullout ties" with scenarios {
  with_tool(() => {
    describe_mill_hill(`"outbound": { "cars": 350, "campers": 24 }`, [barn, gate])
    report = Report {
      drivers: "539",
      ranking: [
        "None (the present road)    43.5 s   47.4 s    0.5 s    82.3 s       19          0      0",
        "Barn                       32.2 s   33.9 s   13.2 s    57.0 s       18          0     24",
        "Barn + Gate                32.2 s   33.9 s   13.2 s    57.0 s       18          0     24",
        "Gate                       43.5 s   47.4 s    0.5 s    82.3 s       19          0      0",
      ],
      findings: [
        "Best tried: Barn. It saves 11.3 s a trip, and beats the present road on 3 of 3 days.",
        "It ties with the runner-up, Barn + Gate.",
      ],
    }

    expect run_command("road.json out.svg") == report.printed()
  })
}

test "-n 3 ranks every arrangement of three sites" with scenarios {
  with_tool(() => {
    describe_moor_road([kiln, fold, beck])
    report = Report {
      road: "Moor Road, 3 km",
      drivers: "857",
      days: "4 simulated days of 30 min",
      ranking: [
        "None (the present road)    32.9 s   36.3 s    2.4 s    71.3 s       21        141      0",
        "Kiln + Fold + Beck         22.4 s   23.3 s   14.3 s    43.5 s       20        118     76",
        "Kiln + Fold                24.4 s   25.6 s   13.3 s    47.6 s       20        124     67",
        "Kiln + Beck                25.6 s   27.6 s    7.8 s    52.4 s       21        118     42",
        "Fold + Beck                27.0 s   28.8 s   10.4 s    55.5 s       17        134     43",
        "Kiln                       27.6 s   29.9 s    6.9 s    56.6 s       21        124     33",
        "Fold                       28.9 s   31.0 s    9.5 s    59.6 s       17        141     34",
        "Beck                       31.0 s   34.1 s    3.3 s    67.3 s       21        134      9",
      ],
      findings: [
        "Best tried: Kiln + Fold + Beck. It saves 10.5 s a trip, and beats the present road on 4 of 4 days.",
        "It beats the runner-up, Kiln + Fold, on 3 of 4 days.",
      ],
    }

    expect run_command("road.json out.svg -n 3 --speed 4") == report.printed()
  })
}

test "the present road has its pullout, and sites may touch each other or an end" with scenarios {
  with_tool(() => {
    (stile, cairn_foot) = (outbound_site("Stile", 2140), outbound_site("Cairn foot", 2980))
    describe_moor_road([existing(kiln), fold, stile, cairn_foot])
    report = Report {
      road: "Moor Road, 3 km",
      drivers: "857",
      days: "4 simulated days of 30 min",
      ranking: [
        "None (the present road)    27.6 s   29.9 s    6.9 s    56.6 s       21        124     33",
        "Fold                       24.4 s   25.6 s   13.3 s    47.6 s       20        124     67",
        "Stile                      24.5 s   25.7 s   13.5 s    47.7 s       20        124     68",
        "Cairn foot                 28.0 s   29.8 s   12.3 s    56.1 s       21        124     76",
      ],
      findings: [
        "Best tried: Fold. It saves 3.2 s a trip, and beats the present road on 4 of 4 days.",
        "It beats the runner-up, Stile, on 3 of 4 days.",
      ],
    }

    expect run_command("road.json out.svg -n 1") == report.printed()
  })
}

test "a site that nobody drives past isn't put forward" with scenarios {
  with_tool(() => {
    traffic = `"minutes": 20, "days": 1, "outbound": { "cars": 200, "campers": 20 }`
    describe_moor_road([beck], traffic)
    report = Report {
      road: "Moor Road, 3 km",
      drivers: "77",
      days: "1 simulated day of 20 min",
      ranking: [
        "None (the present road)    15.6 s   17.4 s    0.4 s    38.2 s        4         15      0",
        "Beck                       15.6 s   17.4 s    0.4 s    38.2 s        4         15      0",
      ],
      findings: ["No arrangement that was tried improves on the present road."],
    }

    expect run_command("road.json out.svg") == report.printed()
  })
}
