// The record of every trip, as a spreadsheet, for anyone who wants to check the findings.
import csv
import ./drivers { Day, Sample }
import ./lane { Action }
import ./scenario { Direction, Scenario }
import ./simulation
import ./units

fn metres(distance: Int) -> Text { units.to_metres(distance).to_fixed(1) }

// The event's name, and its details.
fn describe(plan: Scenario, action: Action, arrival: Int) -> (Text, Text) {
  match action {
    :entered => ("enters", "arrived at {units.to_seconds(arrival)} s")
    :pulled_out(needed, clear) =>
      ("pulls out", "needs {metres(needed)} m of {metres(clear)} m clear")
    :overtook(other) => ("overtakes", "vehicle {other}")
    :moved_back => ("moves back", "")
    :pulled_in(site) => ("pulls aside", plan.sites[site].name)
    :rejoined(some(ahead)) => ("rejoins", "behind vehicle {ahead}")
    :rejoined(none) => ("rejoins", "in front")
    :finished => ("finishes", "")
  }
}

// For each period, every day's events on the present road, and then on the road called `name`,
// which has the `built` sites.
pub fn to_csv(plan: Scenario, year: [Sample], name: Str, built: [Int]) -> Text {
  var sheet = csv.Writer.for_people(',')
  add_row(edit sheet, plan, [
    "period", "road", "day", "direction", "time_s", "vehicle", "kind", "driven_m", "event",
    "detail",
  ])

  for index, sample in year {
    period = if plan.has_periods() { plan.periods()[index].name } else { "" }
    add_road(edit sheet, period, "present", plan, sample.days, [])
    add_road(edit sheet, period, name, plan, sample.days, built)
  }

  sheet.take_text()
}

// The first column is only there if the description has periods.
fn add_row(edit sheet: csv.Writer, plan: Scenario, cells: [Text]) {
  sheet.write_row(if plan.has_periods() { cells } else { cells[1..] })
}

fn add_road(
  edit sheet: csv.Writer,
  period: Str,
  name: Str,
  plan: Scenario,
  days: [Day],
  built: [Int],
) {
  for index, day in days {
    finished = simulation.run(plan, day, built)
    for direction in Direction.all {
      traffic = finished.stream(direction)
      for event in traffic.lane.events {
        driver = traffic.drivers[event.vehicle]
        (what, detail) = describe(plan, event.action, driver.arrival)
        add_row(edit sheet, plan, [
          period,
          name,
          "{index + 1}",
          direction.name,
          "{units.to_seconds(event.tick)}",
          "{event.vehicle}",
          driver.kind.name,
          metres(event.position),
          what,
          detail,
        ])
      }
    }
  }
}
