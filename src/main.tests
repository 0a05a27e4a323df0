// These tests run the real main on a simulated machine.
import csv
import server/scenarios { CommandResult, read_file, run_command }

const hill = """
  \{
    "name": "Test hill", "from": "Foot", "to": "Top", "speed_limit_kmh": 80,
    "road": [\{ "length_m": 1500, "grade_percent": 9, "sight_m": 100 }],
    "traffic": \{ "minutes": 5, "days": 2, "outbound": \{ "cars": 400, "campers": 40 } },
    "sites": [
      \{ "name": "Barn", "at_m": 900, "direction": "outbound" },
      \{ "name": "Ford", "at_m": 900, "direction": "inbound" }
    ]
  }
  """

fn with_tool(scene: fn()) {
  steep = hill.replace(": 9,", ": 90,")
  scenarios.run(main, autostart: false, files: [("hill.json", hill), ("steep.json", steep)], scene)
}

test "the sites are ranked, in the same way each time" with scenarios {
  with_tool(() => {
    first = run_command("hill.json")
    expect first.stdout.contains("Best tried: Barn. ") and first.stdout.contains("Barn + Ford")
    expect run_command("hill.json") == CommandResult { stdout: first.stdout }
    expect not run_command("hill.json -n 1").stdout.contains("Barn + Ford")
    expect run_command("hill.json -n 0").exit_code == 2
  })
}

test "a missing or mistaken description is refused" with scenarios {
  with_tool(() => {
    expect run_command("x")
      == CommandResult { exit_code: 2, stderr: "pullouts: \"x\": no such file or folder\n" }
    expect run_command("steep.json") == CommandResult {
      exit_code: 2,
      stderr: "pullouts: \"road[0].grade_percent\": must be -50 to 50\n",
    }
  })
}

test "the record has the same arrivals on both roads, and a finish for each" with scenarios {
  with_tool(() => {
    expect run_command("hill.json --events log.csv").exit_code == 0
    rows = csv.rows(read_file("log.csv") else panic("not saved"), ',')
    arrivals = ["present", "best"].map(road => {
      rows.filter(row => row[0] == road and row[7] == "enters").map(row => row[1..].join(","))
    })

    expect arrivals[0] == arrivals[1] and arrivals[0].size == 65
    expect rows.count(row => row[7] == "finishes") == 2 * 65

    stops = rows.filter(row => row[7] == "pulls aside")
    expect not stops.is_empty() and stops.all(row => row[0] == "best" and row[8] == "Barn")
    expect rows.count(row => row[7] == "rejoins") == stops.size
  })
}

test "an output never replaces the description, and one that can't be saved is reported"
    with scenarios {
  with_tool(() => {
    expect run_command("hill.json --events ./hill.json")
      == CommandResult { exit_code: 2, stderr: "pullouts: --events needs a file of its own\n" }
    expect read_file("hill.json") == hill
    expect run_command("hill.json --events missing/log.csv").exit_code == 3
  })
}
