// Runs the real main on a simulated machine. The tests that do so are in command/, by subject.
import server/scenarios { read_file, run_command }
import ./command/roads { hill }

// The machine starts with hill.json, and steep.json, which has a mistake in it.
pub fn with_tool(scene: fn()) {
  steep = hill.replace(": 9,", ": 90,")
  scenarios.run(main, autostart: false, files: [("hill.json", hill), ("steep.json", steep)], scene)
}

// Checks that the command exits with 2 and writes nothing, and returns its message.
pub fn refusal(options: Str = "") -> Text {
  refused = run_command("road.json out.svg --events log.csv {options}".trim())
  expect refused.exit_code == 2 and refused.stdout == ""
  expect read_file("out.svg") is none and read_file("log.csv") is none
  refused.stderr.trim().trim_prefix("pullouts: ")
}

// The report, the picture and the record for road.json.
pub fn outputs(options: Str) -> (Text, Text, Text) {
  ran = run_command("road.json out.svg --events log.csv {options}")
  expect ran.exit_code == 0
  (
    ran.stdout,
    read_file("out.svg") else panic("no picture"),
    read_file("log.csv") else panic("no record"),
  )
}
