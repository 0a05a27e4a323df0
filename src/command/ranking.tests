// The search and its report, for a description without periods.
import server/scenarios { CommandResult, run_command }
import /src/main { with_tool }
import ./reports { Report }
import ./roads { barn, describe_road, gate }

test "the sites are ranked, in the same way each time" with scenarios {
  with_tool(() => {
    first = run_command("hill.json out.svg")
    expect first.stdout.contains("Best tried: Barn. ") and first.stdout.contains("Barn + Ford")
    expect run_command("hill.json out.svg") == CommandResult { stdout: first.stdout }
    expect not run_command("hill.json out.svg -n 1").stdout.contains("Barn + Ford")
    expect run_command("hill.json out.svg -n 0").exit_code == 2
  })
}

test "without periods, the report is by the trip, and an unused pullout ties" with scenarios {
  with_tool(() => {
    describe_road(`"outbound": { "cars": 350, "campers": 24 }`, [barn, gate])
    report = Report {
      drivers: "539",
      ranking: [
        "None (the present road)    43.5 s   47.4 s    0.5 s    82.3 s       19          0      0",
        "Barn                       32.2 s   33.9 s   13.2 s    57.0 s       18          0     24",
        "Barn + Gate                32.2 s   33.9 s   13.2 s    57.0 s       18          0     24",
        "Gate                       43.5 s   47.4 s    0.5 s    82.3 s       19          0      0",
      ],
      findings: [
        "Best tried: Barn. It saves 11.3 s a trip, and beats the present road on 3 of 3 days.",
        "It ties with the runner-up, Barn + Gate.",
      ],
    }

    expect run_command("road.json out.svg") == report.printed()
  })
}
