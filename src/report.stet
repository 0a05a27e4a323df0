// The findings in words, for the terminal and for the picture.
import printf { replace_control_chars }
import unicode
import ./scenario { Scenario }
import ./study { Study, Trial }
import ./tally { Tally }

pub fn site_names(plan: Scenario, trial: Trial) -> Text {
  trial.built.map(index => plan.sites[index].name).join(" + ")
}

// Rounding first keeps a tiny negative amount from being "-0.0".
pub fn seconds(amount: F64) -> Text { "{amount.round_to(1).to_fixed(1)} s" }

pub fn kilometres(metres: F64) -> Text { "{(metres / 1000.0).round_to(2)} km" }

// What the figures rest on.
pub fn basis(plan: Scenario, findings: Study) -> Text {
  trips = findings.present.periods.sum(period => period.total.everyone().trips)
  days = plan.traffic.days.with_noun("simulated day", "simulated days")
  "{trips.with_noun("driver", "drivers")} over {days} of {plan.traffic.minutes} min, "
    + "the same in every comparison"
}

pub fn verdict(plan: Scenario, findings: Study) -> Text {
  // An arrangement is put forward exactly when it loses less time than the present road.
  claim result.starts_with(
    if findings.best().loss() < findings.present.loss() { "Best tried" } else { "No arrangement" }
  )

  best = findings.best()
  if not findings.helps(best) {
    return "No arrangement that was tried improves on the present road."
  }

  saved = findings.seconds_saved(best, 0)
  saving = if saved.round_to(1) > 0.0 { seconds(saved) } else { "under 0.1 s" }
  "Best tried: {site_names(plan, best)}. It saves {saving} a trip, "
    + "and beats the present road on {days_better(best, findings.present)}."
}

fn days_better(trial: Trial, other: Trial) -> Text {
  "{trial.days_better_than(other)} of {trial.day_count().with_noun("day", "days")}"
}

fn runner_up(plan: Scenario, best: Trial, next: Trial) -> Text {
  names = site_names(plan, next)
  if next.loss() == best.loss() { return "It ties with the runner-up, {names}." }
  "It beats the runner-up, {names}, on {days_better(best, next)}."
}

fn row(name: Str, total: Tally) -> List<Text> {
  [
    name,
    seconds(total.everyone().seconds_each()),
    seconds(total.cars.seconds_each()),
    seconds(total.slow_vehicles.seconds_each()),
    seconds(total.queued_seconds_each()),
    "{total.longest_queue}",
    "{total.overtakes}",
    "{total.stops}",
  ]
}

fn ranking(plan: Scenario, findings: Study) -> Text {
  var rows: List<List<Text>> = [
    ["", "Lost per", "Lost by", "Lost by", "Queuing", "Longest"],
    ["New pullouts", "trip", "cars", "others", "per trip", "queue", "Overtakes", "Stops"],
    row("None (the present road)", findings.present.periods[0].total),
  ]

  for trial in findings.tried {
    rows.push(row(site_names(plan, trial), trial.periods[0].total))
  }

  unicode.format_table(rows, [:left, :right, :right, :right, :right, :right, :right, :right])
}

pub fn summary(plan: Scenario, findings: Study) -> Text {
  name = replace_control_chars(plan.name)
  var text = "{name}, {kilometres(plan.length_m())}\n{basis(plan, findings)}\n\n"
  text.add("{ranking(plan, findings)}\n{replace_control_chars(verdict(plan, findings))}\n")

  // This shows whether first place is clear, or could be down to the luck of the traffic.
  if findings.helps(findings.best()) and findings.tried.get(1) is some(next) {
    text.add("{replace_control_chars(runner_up(plan, findings.best(), next))}\n")
  }

  text
}
