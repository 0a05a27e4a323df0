// These tests run the real main on a simulated machine.
import server/scenarios { CommandResult, run_command }

const hill = """
  \{
    "name": "Test hill", "from": "Foot", "to": "Top", "speed_limit_kmh": 80,
    "road": [\{ "length_m": 1500, "grade_percent": 9, "sight_m": 100 }],
    "traffic": \{ "minutes": 5, "days": 2, "outbound": \{ "cars": 400, "campers": 40 } },
    "sites": [
      \{ "name": "Barn", "at_m": 900, "direction": "outbound" },
      \{ "name": "Ford", "at_m": 900, "direction": "inbound" }
    ]
  }
  """

fn with_tool(scene: fn()) {
  steep = hill.replace(": 9,", ": 90,")
  scenarios.run(main, autostart: false, files: [("hill.json", hill), ("steep.json", steep)], scene)
}

test "the sites are ranked, in the same way each time" with scenarios {
  with_tool(() => {
    first = run_command("hill.json")
    expect first.stdout.contains("Best tried: Barn. ") and first.stdout.contains("Barn + Ford")
    expect run_command("hill.json") == CommandResult { stdout: first.stdout }
    expect not run_command("hill.json -n 1").stdout.contains("Barn + Ford")
    expect run_command("hill.json -n 0").exit_code == 2
  })
}

test "a missing or mistaken description is refused" with scenarios {
  with_tool(() => {
    expect run_command("x")
      == CommandResult { exit_code: 2, stderr: "pullouts: \"x\": no such file or folder\n" }
    expect run_command("steep.json") == CommandResult {
      exit_code: 2,
      stderr: "pullouts: \"road[0].grade_percent\": must be -50 to 50\n",
    }
  })
}
