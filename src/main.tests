// These tests run the real main on a simulated machine.
import csv
import json
import server/scenarios { CommandResult, read_file, run_command, write_file }
import ./picture/audience
import ./samples

const hill = """
  \{
    "name": "Test hill", "from": "Foot", "to": "Top", "speed_limit_kmh": 80,
    "road": [\{ "length_m": 1500, "grade_percent": 9, "sight_m": 100 }],
    "traffic": \{ "minutes": 5, "days": 2, "outbound": \{ "cars": 400, "campers": 40 } },
    "sites": [
      \{ "name": "Barn", "at_m": 900, "direction": "outbound" },
      \{ "name": "Ford", "at_m": 900, "direction": "inbound" }
    ]
  }
  """

fn with_tool(scene: fn()) {
  steep = hill.replace(": 9,", ": 90,")
  scenarios.run(main, autostart: false, files: [("hill.json", hill), ("steep.json", steep)], scene)
}

test "the sites are ranked, in the same way each time" with scenarios {
  with_tool(() => {
    first = run_command("hill.json out.svg")
    expect first.stdout.contains("Best tried: Barn. ") and first.stdout.contains("Barn + Ford")
    expect run_command("hill.json out.svg") == CommandResult { stdout: first.stdout }
    expect not run_command("hill.json out.svg -n 1").stdout.contains("Barn + Ford")
    expect run_command("hill.json out.svg -n 0").exit_code == 2
  })
}

test "a missing or mistaken description is refused" with scenarios {
  with_tool(() => {
    expect run_command("x out.svg")
      == CommandResult { exit_code: 2, stderr: "pullouts: \"x\": no such file or folder\n" }
    expect run_command("steep.json out.svg") == CommandResult {
      exit_code: 2,
      stderr: "pullouts: \"road[0].grade_percent\": must be -50 to 50\n",
    }
  })
}

test "the record has the same arrivals on both roads, and a finish for each" with scenarios {
  with_tool(() => {
    expect run_command("hill.json out.svg --events log.csv").exit_code == 0
    rows = csv.rows(read_file("log.csv") else panic("not saved"), ',')
    arrivals = ["present", "best"].map(road => {
      rows.filter(row => row[0] == road and row[7] == "enters").map(row => row[1..].join(","))
    })

    expect arrivals[0] == arrivals[1] and arrivals[0].size == 65
    expect rows.count(row => row[7] == "finishes") == 2 * 65

    stops = rows.filter(row => row[7] == "pulls aside")
    expect not stops.is_empty() and stops.all(row => row[0] == "best" and row[8] == "Barn")
    expect rows.count(row => row[7] == "rejoins") == stops.size
  })
}

test "the report, the picture and the record are all about the same traffic" with scenarios {
  with_tool(() => {
    plan = samples.larch_pass(days: 4)
    write_file("pass.json", json.encode(plan))
    printed = run_command("pass.json out.svg --speed 4 --events log.csv").stdout
    picture = read_file("out.svg") else panic("not saved")
    expect not picture.contains("(day 1,")  // The first day could be filmed by accident.

    built = audience.watch(plan, picture, 4.0)
    names = built.map(index => plan.sites[index].name).join(" + ")
    expect built.size == 2 and printed.contains("Best tried: {names}. ")

    // The table's first two rows end with their overtakes and stops.
    rows = csv.rows(read_file("log.csv") else panic("not saved"), ',')
    for index, road in ["present", "best"] {
      counts = ["overtakes", "pulls aside"].map(
        event => rows.count(row => row[0] == road and row[7] == event)
      )
      expect printed.lines()[5 + index].words().filter_map(word => word.to_int()).last_items(2)
        == counts
    }
  })
}

test "an output never replaces the description, and one that can't be saved is reported"
    with scenarios {
  with_tool(() => {
    expect run_command("hill.json out.svg --events ./hill.json")
      == CommandResult { exit_code: 2, stderr: "pullouts: --events needs a file of its own\n" }
    expect run_command("hill.json hill.json").exit_code == 2
    expect run_command("hill.json new.svg --events new.svg").exit_code == 2
    expect run_command("hill.json missing/out.svg").exit_code == 3
    expect read_file("hill.json") == hill
    expect run_command("hill.json out.svg --events missing/log.csv").exit_code == 3
  })
}

test "an output that's printed is the same as one that's saved" with scenarios {
  with_tool(() => {
    arguments = "hill.json out.svg --events log.csv"
    summary = run_command(arguments).stdout
    for file in ["out.svg", "log.csv"] {
      for stream in ["/dev/stdout", "/dev/fd/1"] {
        printed = run_command(arguments.replace(file, stream))
        expect printed.exit_code == 0 and printed.stdout == read_file(file)
        expect printed.stderr == summary
      }
    }
  })
}

test "the picture animates both roads, and shows names as text" with scenarios {
  with_tool(() => {
    write_file("odd.json", hill.replace("Barn", "<Ox> & Cart"))
    expect run_command("odd.json out.svg").exit_code == 0
    picture = read_file("out.svg") else panic("not saved")
    expect picture.contains("The present road") and picture.contains("<animateTransform")
    expect picture.contains("With a pullout at &lt;Ox&gt; &amp; Cart")
      and not picture.contains("<Ox>")
  })
}

test "a road with no traffic is refused" with scenarios {
  with_tool(() => {
    write_file("empty.json", hill.replace(`"cars": 400, "campers": 40`, ""))
    expect run_command("empty.json out.svg") == CommandResult {
      exit_code: 2,
      stderr: "pullouts: no vehicle ever arrives: give more traffic, minutes or days\n",
    }
  })
}
