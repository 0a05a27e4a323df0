// Descriptions that are refused.
import server/scenarios { CommandResult, run_command, write_file }
import /src/main { refusal, with_tool }
import ./roads {
  barn, beck, describe_mill_hill, describe_moor_road, fold, ford, gate, going_down, going_up, hill,
  kiln, listing, outbound_site,
}

test "a missing or mistaken description is refused" with scenarios {
  with_tool(() => {
    expect run_command("x out.svg")
      == CommandResult { exit_code: 2, stderr: "pullouts: \"x\": no such file or folder\n" }
    expect run_command("steep.json out.svg") == CommandResult {
      exit_code: 2,
      stderr: "pullouts: \"road[0].grade_percent\": must be -50 to 50\n",
    }
  })
}

test "a road with no traffic is refused" with scenarios {
  with_tool(() => {
    write_file("empty.json", hill.replace(`"cars": 400, "campers": 40`, ""))
    expect run_command("empty.json out.svg") == CommandResult {
      exit_code: 2,
      stderr: "pullouts: no vehicle ever arrives: give more traffic, minutes or days\n",
    }

    describe_moor_road([kiln, fold, beck], traffic: `"days": 2`)
    expect refusal() == "no vehicle ever arrives: give more traffic, minutes or days"
  })
}

test "a site that overlaps another, or sticks out past the end, is refused" with scenarios {
  with_tool(() => {
    describe_moor_road([fold, outbound_site("Stile", 2139)])
    expect refusal() == "Fold and Stile overlap on the same side of the road"

    describe_moor_road([outbound_site("Summit", 2981)])
    expect refusal()
      == "Summit would run from 2961 m to 3001 m, but the road runs from 0 m to 3000 m"
  })
}

test "periods that make no sense are refused, and nothing is written" with scenarios {
  with_tool(() => {
    sites = [barn, ford, gate]
    describe_mill_hill(listing([("Morning", 4381, going_up), ("Evening", 4380, going_down)]), sites)
    expect refusal() == "the periods total 8761 hours, but a year has 8760"

    describe_mill_hill(`"inbound": {}, ` + listing([("Morning", 400, going_up)]), sites)
    expect refusal() == "traffic can't have periods beside outbound or inbound"

    describe_mill_hill(listing([]), sites)
    expect refusal() == "periods needs at least one period"

    describe_mill_hill(
      listing([("Night", 10, ""), ("Dawn", 10, `"inbound": { "cars": 0.001 }`)]),
      sites,
    )
    expect refusal() == "no vehicle ever arrives: give more traffic, minutes or days"
  })
}
