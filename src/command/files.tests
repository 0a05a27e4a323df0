// Which files may be written, and what happens when one can't be.
import server/scenarios { CommandResult, read_file, run_command, write_file }
import /src/main { with_tool }
import ./roads { beck, describe_moor_road, fold, hill, kiln }

test "an output never replaces the description, whatever that's called" with scenarios {
  with_tool(() => {
    write_file("hill.txt", hill)
    expect run_command("hill.txt out.svg --events ./hill.txt")
      == CommandResult { exit_code: 2, stderr: "pullouts: --events needs a file of its own\n" }
    expect run_command("hill.txt hill.txt").exit_code == 2 and read_file("hill.txt") == hill

    expect run_command("hill.json out.svg --events ./hill.json") == CommandResult {
      exit_code: 2,
      stderr: "pullouts: --events needs a file of its own, but ./hill.json is named like a description\n",
    }

    expect run_command("hill.json hill.json").exit_code == 2 and read_file("hill.json") == hill
  })
}

test "another description is never replaced by the picture or the record" with scenarios {
  outputs = each("steep.json", "out.svg --events steep.json")
  with_tool(() => {
    before = read_file("steep.json")
    refused = run_command("hill.json {outputs}")
    expect refused.exit_code == 2 and refused.stdout == "" and refused.stderr.contains("steep.json")
    expect read_file("steep.json") == before
  })
}

test "an output's name can't end in .json, in capitals or not, even if it's new" with scenarios {
  (name, is_refused) = each(
    ("new.json", true),
    ("NEW.JSON", true),
    ("a.svg.Json", true),
    (".json", true),
    ("a.json.svg", false),
    ("json", false),
  )
  outputs = each("{name}", "out.svg --events {name}")
  with_tool(() => {
    ran = run_command("hill.json {outputs}")
    expect ran.exit_code == if is_refused { 2 } else { 0 }
    expect ran.stderr.contains(name) == is_refused and (read_file(name) is none) == is_refused
  })
}

test "one file for both outputs is refused, and is left as it was, or absent" with scenarios {
  (events, exists) = (each("log.csv", "./log.csv"), each(true, false))
  with_tool(() => {
    if exists { write_file("log.csv", "my log") }
    before = read_file("log.csv")
    expect run_command("hill.json log.csv --events {events}")
      == CommandResult { exit_code: 2, stderr: "pullouts: --events needs a file of its own\n" }
    expect read_file("log.csv") == before
  })
}

test "a disk that ignores capitals doesn't let the record replace the picture" with scenarios {
  with_tool(() => {
    scenarios.main_host().edit_disk(disk => { disk.ignores_case = true })
    write_file("log.csv", "my log")
    expect run_command("hill.json LOG.csv --events log.csv").exit_code == 2
    expect read_file("log.csv") == "my log"

    expect run_command("hill.json NEW --events new").exit_code == 3
    expect read_file("NEW")?.starts_with("<svg") == true
  })
}

test "an output that can't be saved exits with 3, and one that's refused with 2" with scenarios {
  with_tool(() => {
    expect run_command("hill.json missing/out.svg").exit_code == 3
    expect run_command("hill.json out.svg --events missing/log.csv").exit_code == 3
    expect run_command("hill.json new.svg --events new.svg").exit_code == 2
    expect read_file("hill.json") == hill
  })
}

test "if the picture can't be saved, there's no record and no report" with scenarios {
  with_tool(() => {
    describe_moor_road([kiln, fold, beck])
    ran = run_command("road.json missing/out.svg --events out.csv")
    expect ran.exit_code == 3 and ran.stdout == "" and ran.stderr.contains("missing")
    expect read_file("out.csv") is none
  })
}

test "an output that's printed is the same as one that's saved" with scenarios {
  with_tool(() => {
    arguments = "hill.json out.svg --events log.csv"
    summary = run_command(arguments).stdout
    for file in ["out.svg", "log.csv"] {
      for stream in ["/dev/stdout", "/dev/fd/1"] {
        printed = run_command(arguments.replace(file, stream))
        expect printed.exit_code == 0 and printed.stdout == read_file(file)
        expect printed.stderr == summary
      }
    }
  })
}
