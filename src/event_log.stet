// The record of every trip, as a spreadsheet, for anyone who wants to check the findings.
import csv
import ./drivers { Day, Sample }
import ./lane { Action }
import ./scenario { Direction, Scenario }
import ./simulation
import ./units

const event_columns: List<Text> = [
  "day", "direction", "time_s", "vehicle", "kind", "driven_m", "event", "detail",
]

fn metres(distance: Int) -> Text { units.to_metres(distance).to_fixed(1) }

// The event's name, and its details.
fn describe(plan: Scenario, action: Action, arrival: Int) -> (Text, Text) {
  match action {
    :entered => ("enters", "arrived at {units.to_seconds(arrival)} s")
    :pulled_out(needed, clear) =>
      ("pulls out", "needs {metres(needed)} m of {metres(clear)} m clear")
    :overtook(other) => ("overtakes", "vehicle {other}")
    :moved_back => ("moves back", "")
    :pulled_in(site) => ("pulls aside", plan.sites[site].name)
    :rejoined(some(ahead)) => ("rejoins", "behind vehicle {ahead}")
    :rejoined(none) => ("rejoins", "in front")
    :finished => ("finishes", "")
  }
}

// For each period, every day's events on the present road, and then on the road called `name`,
// which has the `built` sites.
pub fn to_csv(plan: Scenario, year: [Sample], name: Str, built: [Int]) -> Text {
  roads: List<(Text, List<Int>)> = [("present", []), (name, built)]
  var sheet = csv.Writer.for_people(',')
  match plan.periods() {
    none => {
      sheet.write_row(["road"] + event_columns)
      for (road, sites) in roads { add_events(edit sheet, [road], plan, year[0].days, sites) }
    }
    some(periods) => {
      sheet.write_row(["period", "road"] + event_columns)
      for index, period in periods {
        for (road, sites) in roads {
          add_events(edit sheet, [period.name, road], plan, year[index].days, sites)
        }
      }
    }
  }

  sheet.take_text()
}

// Each row has `first_cells`, and then the `event_columns`.
fn add_events(
  edit sheet: csv.Writer,
  first_cells: [Text],
  plan: Scenario,
  days: [Day],
  built: [Int],
) {
  var row = copy first_cells  // Reusing one row is quicker than making each anew.
  for index, day in days {
    finished = simulation.run(plan, day, built)
    for direction in Direction.all {
      traffic = finished.stream(direction)
      for event in traffic.lane.events {
        driver = traffic.drivers[event.vehicle]
        (what, detail) = describe(plan, event.action, driver.arrival)
        row.truncate(first_cells.size)
        row.push("{index + 1}")
        row.push(direction.name)
        row.push("{units.to_seconds(event.tick)}")
        row.push("{event.vehicle}")
        row.push(driver.kind.name)
        row.push(metres(event.position))
        row.push(what)
        row.push(detail)
        sheet.write_row(row)
      }
    }
  }
}
