// Descriptions that are refused.
import server/scenarios { CommandResult, run_command, write_file }
import /src/main { refusal, with_tool }
import ./roads { barn, describe_road, ford, gate, going_down, going_up, hill, listing }

test "a missing or mistaken description is refused" with scenarios {
  with_tool(() => {
    expect run_command("x out.svg")
      == CommandResult { exit_code: 2, stderr: "pullouts: \"x\": no such file or folder\n" }
    expect run_command("steep.json out.svg") == CommandResult {
      exit_code: 2,
      stderr: "pullouts: \"road[0].grade_percent\": must be -50 to 50\n",
    }
  })
}

test "a road with no traffic is refused" with scenarios {
  with_tool(() => {
    write_file("empty.json", hill.replace(`"cars": 400, "campers": 40`, ""))
    expect run_command("empty.json out.svg") == CommandResult {
      exit_code: 2,
      stderr: "pullouts: no vehicle ever arrives: give more traffic, minutes or days\n",
    }
  })
}

test "periods that make no sense are refused, and nothing is written" with scenarios {
  with_tool(() => {
    sites = [barn, ford, gate]
    describe_road(listing([("Morning", 4381, going_up), ("Evening", 4380, going_down)]), sites)
    expect refusal() == "the periods total 8761 hours, but a year has 8760"

    describe_road(`"inbound": {}, ` + listing([("Morning", 400, going_up)]), sites)
    expect refusal() == "traffic can't have periods beside outbound or inbound"

    describe_road(listing([]), sites)
    expect refusal() == "periods needs at least one period"

    describe_road(listing([("Night", 10, ""), ("Dawn", 10, `"inbound": { "cars": 0.001 }`)]), sites)
    expect refusal() == "no vehicle ever arrives: give more traffic, minutes or days"
  })
}
