// The findings in words, for the terminal and for the picture.
import printf { replace_control_chars }
import unicode
import ./measures { Measure, Saving, hours, seconds, yearly_hours }
import ./scenario { Period, Scenario }
import ./study { Study, Trial }
import ./tally { Tally }

const present_name = "None (the present road)"

pub fn site_names(plan: Scenario, trial: Trial) -> Text {
  trial.built.map(index => plan.sites[index].name).join(" + ")
}

pub fn kilometres(metres: F64) -> Text { "{(metres / 1000.0).round_to(2)} km" }

// What the figures rest on.
pub fn basis(plan: Scenario, findings: Study) -> Text {
  trips = findings.present.outcomes.sum(period => period.total.everyone().trips)
  days = plan.traffic.days.with_noun("simulated day", "simulated days")
  scope = Measure.for_plan(plan).scope
  "{trips.with_noun("driver", "drivers")} over {days} of {plan.traffic.minutes} min{scope}, "
    + "the same in every comparison"
}

pub fn verdict(plan: Scenario, findings: Study) -> Text {
  // An arrangement is put forward exactly when it loses less time than the present road.
  claim result.starts_with(
    if findings.best().lost_time() < findings.present.lost_time() {
      "Best tried"
    } else {
      "No arrangement"
    }
  )

  // The meeting is never told that nothing helps when something does, whoever thought of it.
  claim if result.starts_with("No arrangement") {
    now = findings.present.lost_time()
    (every trial in findings.ranking { trial.lost_time() >= now })
      and if findings.asked is some(trial) { trial.lost_time() >= now }
  }

  best = findings.best()
  if not findings.helps(best) {
    return "No arrangement that was tried improves on the present road."
  }

  "Best tried: {site_names(plan, best)}. It saves {Saving(plan, findings, best).benefit()}, "
    + "and beats the present road on {days_better(best, findings.present)}."
}

// The line that goes with the verdict, if it names a best that's worse in some periods.
pub fn warning(plan: Scenario, findings: Study) -> Text? {
  // An arrangement is never put forward in silence about a period whose drivers it slows down.
  spec best = findings.best()
  spec helps = best.lost_time() < findings.present.lost_time()
  claim (result is not none)
    == (helps and plan.periods() is some(periods) and any index in 0..periods.size {
      best.outcomes[index].lost_time() > findings.present.outcomes[index].lost_time()
    })

  periods = try plan.periods()
  if not findings.helps(findings.best()) { return none }

  var names = List<Text>()
  for index, period in periods {
    if findings.gain_in(findings.best(), index) < 0 { names.push(period.name) }
  }

  if names.is_empty() { return none }
  "It's worse than the present road in: {names.join(", ")}."
}

// The line about the arrangement that someone asked about, if there is one.
pub fn answer(plan: Scenario, findings: Study) -> Text? {
  // Whoever asks is answered, and is promised a saving exactly when less time is lost.
  claim (result is none) == (findings.asked is none)
  claim if result is some(line) and findings.asked is some(trial) {
    line.ends_with(
      if trial.lost_time() >= findings.present.lost_time() {
        "It doesn't improve on the present road."
      } else if plan.periods() is none {
        " a trip."
      } else {
        " a year."
      }
    )
  }

  asked = try findings.asked
  effect = if findings.helps(asked) {
    "It saves {Saving(plan, findings, asked).benefit()}."
  } else {
    "It doesn't improve on the present road."
  }

  "You asked about: {site_names(plan, asked)}. {effect}"
}

fn days_better(trial: Trial, other: Trial) -> Text {
  "{trial.days_better_than(other)} of {trial.day_count().with_noun("day", "days")}"
}

fn runner_up(plan: Scenario, best: Trial, next: Trial) -> Text {
  names = site_names(plan, next)
  if next.loss() == best.loss() { return "It ties with the runner-up, {names}." }
  "It beats the runner-up, {names}, on {days_better(best, next)}."
}

fn row(name: Str, total: Tally) -> List<Text> {
  [
    name,
    seconds(total.everyone().seconds_each()),
    seconds(total.cars.seconds_each()),
    seconds(total.slow_vehicles.seconds_each()),
    seconds(total.queued_seconds_each()),
    "{total.longest_queue}",
    "{total.overtakes}",
    "{total.stops}",
  ]
}

// One period's figures, for the present road and then for each of `trials`.
fn trip_table(plan: Scenario, present: Trial, trials: [Trial], period: Int) -> Text {
  var rows: List<List<Text>> = [
    ["", "Lost per", "Lost by", "Lost by", "Queuing", "Longest"],
    ["New pullouts", "trip", "cars", "others", "per trip", "queue", "Overtakes", "Stops"],
    row(present_name, present.outcomes[period].total),
  ]

  for trial in trials {
    rows.push(row(site_names(plan, trial), trial.outcomes[period].total))
  }

  unicode.format_table(rows, [:left, :right, :right, :right, :right, :right, :right, :right])
}

// The year's best, this period's own best, and the one that was asked about, without repeats.
fn contenders(findings: Study, period: Int) -> List<Trial> {
  rank = findings.ranking.find_min_by(trial => trial.outcomes[period].loss())
    else panic("there's always a candidate")

  var trials: List<Trial> = [findings.best()]
  if rank > 0 { trials.push(findings.ranking[rank]) }
  if findings.asked is some(asked) and not trials.any(trial => trial.built == asked.built) {
    trials.push(asked)
  }

  trials
}

fn yearly_row(plan: Scenario, findings: Study, name: Str, trial: Trial) -> List<Text> {
  [name, hours(yearly_hours(plan, trial.loss())), Saving(plan, findings, trial).words()]
}

fn yearly_table(plan: Scenario, findings: Study) -> Text {
  var rows: List<List<Text>> = [
    ["New pullouts", "Lost a year", "Saved a year"],
    yearly_row(plan, findings, present_name, findings.present),
  ]

  for trial in findings.ranking {
    rows.push(yearly_row(plan, findings, site_names(plan, trial), trial))
  }

  unicode.format_table(rows, [:left, :right, :right])
}

fn period_tables(plan: Scenario, periods: [Period], findings: Study) -> Text {
  var text = ""
  for index, period in periods {
    text.add("\n{replace_control_chars(period.name)}, {period.hours_a_year} h a year\n")
    text.add(trip_table(plan, findings.present, contenders(findings, index), index))
  }

  text
}

pub fn summary(plan: Scenario, findings: Study) -> Text {
  name = replace_control_chars(plan.name)
  var text = "{name}, {kilometres(plan.length_m())}\n{basis(plan, findings)}\n\n"
  (ranking, by_period) = match plan.periods() {
    none => (trip_table(plan, findings.present, findings.ranking, 0), "")
    some(periods) => (yearly_table(plan, findings), period_tables(plan, periods, findings))
  }

  text.add("{ranking}\n{replace_control_chars(verdict(plan, findings))}\n")

  // This shows whether first place is clear, or could be down to the luck of the traffic.
  if findings.helps(findings.best()) and findings.ranking.get(1) is some(next) {
    text.add("{replace_control_chars(runner_up(plan, findings.best(), next))}\n")
  }

  if warning(plan, findings) is some(line) { text.add("{replace_control_chars(line)}\n") }
  if answer(plan, findings) is some(line) { text.add("{replace_control_chars(line)}\n") }
  text + by_period
}
