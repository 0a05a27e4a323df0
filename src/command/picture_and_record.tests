// What the picture and the record hold, and that they agree with the report.
import csv
import json
import server/scenarios { read_file, run_command, write_file }
import /src/main { outputs, with_tool }
import /src/picture/audience
import /src/samples
import ./roads { hill }

test "the picture animates both roads, and shows names as text" with scenarios {
  with_tool(() => {
    write_file("odd.json", hill.replace("Barn", "<Ox> & Cart"))
    expect run_command("odd.json out.svg").exit_code == 0
    picture = read_file("out.svg") else panic("not saved")
    expect picture.contains("The present road") and picture.contains("<animateTransform")
    expect picture.contains("With a pullout at &lt;Ox&gt; &amp; Cart")
      and not picture.contains("<Ox>")
  })
}

test "the record has the same arrivals on both roads, and a finish for each" with scenarios {
  with_tool(() => {
    expect run_command("hill.json out.svg --events log.csv").exit_code == 0
    rows = csv.rows(read_file("log.csv") else panic("not saved"), ',')
    arrivals = ["present", "best"].map(road => {
      rows.filter(row => row[0] == road and row[7] == "enters").map(row => row[1..].join(","))
    })

    expect arrivals[0] == arrivals[1] and arrivals[0].size == 65
    expect rows.count(row => row[7] == "finishes") == 2 * 65

    stops = rows.filter(row => row[7] == "pulls aside")
    expect not stops.is_empty() and stops.all(row => row[0] == "best" and row[8] == "Barn")
    expect rows.count(row => row[7] == "rejoins") == stops.size
  })
}

test "the report, the picture and the record are all about the same traffic" with scenarios {
  with_tool(() => {
    plan = samples.larch_pass(days: 4)
    write_file("road.json", json.encode(plan))
    (printed, picture, record) = outputs("--speed 4")
    expect not picture.contains("(day 1,")  // The first day could be filmed by accident.

    built = audience.watch(plan, picture, 4.0)
    names = built.map(index => plan.sites[index].name).join(" + ")
    expect built.size == 2 and printed.contains("Best tried: {names}. ")

    // The table's first two rows end with their overtakes and stops.
    rows = csv.rows(record, ',')
    for index, road in ["present", "best"] {
      counts = ["overtakes", "pulls aside"].map(
        event => rows.count(row => row[0] == road and row[7] == event)
      )
      expect printed.lines()[5 + index].words().filter_map(word => word.to_int()).last_items(2)
        == counts
    }
  })
}
