// The units that results are given in, which depend on whether the description has periods.
import ./scenario { Scenario }
import ./study { Study, Trial }
import ./units

// A saving is so much "a `span`", and `scope` says what the simulated days are days of.
pub table Measure | unit: Str | span: Str | scope: Str {
  per_trip        | "s"       | "trip"    | ""
  per_year        | "h"       | "year"    | " in each period"
}

pub fn Measure.for_plan(plan: Scenario) -> Measure {
  if plan.periods() is none { :per_trip } else { :per_year }
}

// Rounding first keeps a tiny negative amount from being "-0.0".
fn Measure.words(self, amount: F64) -> Text { "{amount.round_to(1).to_fixed(1)} {@unit}" }

pub fn seconds(amount: F64) -> Text { Measure.per_trip.words(amount) }

pub fn hours(amount: F64) -> Text { Measure.per_year.words(amount) }

// A study's loss or gain, in hours a year.
pub fn yearly_hours(plan: Scenario, loss: i128) -> F64 {
  simulated_ticks = plan.traffic.days * plan.traffic.minutes * 60 * units.second
  F64(loss) / F64(simulated_ticks)
}

// What an arrangement saves, which is negative if it makes things worse.
pub data Saving { amount: F64, measure: Measure }

pub fn Saving.new(plan: Scenario, findings: Study, trial: Trial) -> Saving {
  measure = Measure.for_plan(plan)
  amount = match measure {
    :per_trip => findings.seconds_saved(trial, 0)
    :per_year => yearly_hours(plan, findings.present.loss() - trial.loss())
  }

  Saving { amount, measure }
}

// As in "4.2 s".
pub fn Saving.words(self) -> Text { @measure.words(@amount) }

// As in "4.2 s a trip". This is for an arrangement that helps, so it never rounds to nothing.
pub fn Saving.benefit(self) -> Text {
  amount = if @amount.round_to(1) > 0.0 { @words() } else { "under {@measure.words(0.1)}" }
  "{amount} a {@measure.span}"
}
