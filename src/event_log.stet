// The record of every trip, as a spreadsheet, for anyone who wants to check the findings.
import csv
import ./drivers { Day }
import ./lane { Action }
import ./scenario { Direction, Scenario }
import ./simulation
import ./units

fn metres(distance: Int) -> Text { units.to_metres(distance).to_fixed(1) }

// The event's name, and its details.
fn describe(plan: Scenario, action: Action, arrival: Int) -> (Text, Text) {
  match action {
    :entered => ("enters", "arrived at {units.to_seconds(arrival)} s")
    :pulled_out(needed, clear) =>
      ("pulls out", "needs {metres(needed)} m of {metres(clear)} m clear")
    :overtook(other) => ("overtakes", "vehicle {other}")
    :moved_back => ("moves back", "")
    :pulled_in(site) => ("pulls aside", plan.sites[site].name)
    :rejoined(some(ahead)) => ("rejoins", "behind vehicle {ahead}")
    :rejoined(none) => ("rejoins", "in front")
    :finished => ("finishes", "")
  }
}

// Every day's events on the present road, and then with the `best` sites built.
pub fn to_csv(plan: Scenario, days: [Day], best: [Int]) -> Text {
  var sheet = csv.Writer.for_people(',')
  sheet.write_row([
    "road", "day", "direction", "time_s", "vehicle", "kind", "driven_m", "event", "detail",
  ])
  add_road(edit sheet, "present", plan, days, [])
  add_road(edit sheet, "best", plan, days, best)
  sheet.take_text()
}

fn add_road(edit sheet: csv.Writer, name: Str, plan: Scenario, days: [Day], built: [Int]) {
  for index, day in days {
    finished = simulation.run(plan, day, built)
    for direction in Direction.all {
      traffic = finished.stream(direction)
      for event in traffic.lane.events {
        driver = traffic.drivers[event.vehicle]
        (what, detail) = describe(plan, event.action, driver.arrival)
        sheet.write_row([
          name,
          "{index + 1}",
          direction.name,
          "{units.to_seconds(event.tick)}",
          "{event.vehicle}",
          driver.kind.name,
          metres(event.position),
          what,
          detail,
        ])
      }
    }
  }
}
