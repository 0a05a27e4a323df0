// Tries arrangements of pullouts on the same days of traffic, and ranks them over the year.
import parallel
import ./drivers { Sample }
import ./scenario { HoursAYear, Scenario }
import ./simulation
import ./tally { Tally }

// How many of the best arrangements of one size are tried with one more pullout.
const shortlist_size = 30

// One arrangement's results in one period.
pub data Outcome { hours_a_year: HoursAYear, days: List<Tally>, total: Tally }

// One arrangement's results in every period. `built` has its sites' indexes, in order.
pub data Trial { built: List<Int>, outcomes: List<Outcome> }

// `ranking` has all that was tried, best first. `asked` is an arrangement that someone asked about.
pub type Study {
  pub readonly present: Trial,
  pub readonly ranking: List<Trial>,
  pub readonly asked: Trial?,
}
  // Whatever was asked about has been tried.
  claim if @asked is some(trial) { @ranking.has(trial) }

  // Nothing that was tried beats one that's ranked above it.
  claim every lower in 0..@ranking.size {
    every higher in 0..lower { not beats(@ranking[lower], @ranking[higher]) }
  }

// Claims speak of lost time only as `lost_time`, and the code works it out apart from them, as
// `loss`. The slow drivers' waits count against an arrangement.
pub spec fn Outcome.lost_time(self) -> Int {
  (@total.cars.ticks + @total.slow_vehicles.ticks) * @hours_a_year
}

pub spec fn Trial.lost_time(self) -> Int { @outcomes.sum(outcome => outcome.lost_time()) }

spec fn beats(trial: Trial, other: Trial) -> Bool {
  (lost, other_lost) = (trial.lost_time(), other.lost_time())
  lost < other_lost or (lost == other_lost and trial.built.size < other.built.size)
}

// Ranks what the search tried, along with any arrangement that was asked about. A tie goes to the
// fewest pullouts, and then to the search's.
pub fn Study.new(present: Trial, searched: [Trial], asked: Trial? = none) -> Study {
  var tried = copy searched
  if asked is some(trial) { tried.push_unique(trial) }
  Study { present, ranking: tried.sorted_by(trial => (trial.loss(), trial.built.size)), asked }
}

// The ticks that all drivers lose, times the period's hours a year. Every period is simulated for
// equally long, so this is in proportion to its yearly loss, and needs no rounding.
pub fn Outcome.loss(self) -> i128 {
  claim result == @lost_time()

  @weigh(@total)
}

fn Outcome.weigh(self, figures: Tally) -> i128 { i128(figures.everyone().ticks) * @hours_a_year }

// The loss over the whole year, which the ranking goes by.
pub fn Trial.loss(self) -> i128 {
  claim result == @lost_time()

  @outcomes.sum(outcome => outcome.loss())
}

fn try_in_period(plan: Scenario, sample: Sample, built: [Int]) -> Outcome {
  claim result.hours_a_year == sample.hours_a_year and result.days.size == sample.days.size
  claim every index, day in sample.days {
    result.days[index] == tally.of_day(simulation.run(plan, day, built))
  }

  claim result.total.is_total_of(result.days)

  tallies = sample.days.map(day => tally.of_day(simulation.run(plan, day, built)))
  Outcome { hours_a_year: sample.hours_a_year, total: tally.sum(tallies), days: tallies }
}

fn try_out(plan: Scenario, year: [Sample], built: [Int]) -> Trial {
  // The same pullouts stand in every period, and no period's figures depend on another's drivers.
  claim result.built == built and result.outcomes.size == year.size
  claim every index, sample in year { result.outcomes[index] == try_in_period(plan, sample, built) }

  Trial { built, outcomes: year.map(sample => try_in_period(plan, sample, built)) }
}

spec fn is_arrangement(plan: Scenario, built: [Int], most: Int) -> Bool {
  built.size <= most and every index in built { plan.sites.get(index)?.exists == false }
}

spec fn has_no_repeats(trials: [Trial]) -> Bool {
  every later in 0..trials.size {
    every earlier in 0..later { trials[earlier].built != trials[later].built }
  }
}

// Tries each candidate alone, and then adds one site at a time, up to `most` pullouts. The order
// of the ranking is claimed on Study, so that it also holds after `ask_about`.
pub fn compare(
  plan: Scenario,
  year: [Sample],
  most: Int,
  shortlist: Size = shortlist_size,
) -> Study {
  // Every result comes from the same drivers, arriving at the same times.
  claim result.present == try_out(plan, year, [])
  claim every trial in result.ranking { trial == try_out(plan, year, trial.built) }

  // The search never offers more pullouts than `most`, or one that the village already has.
  claim every trial in result.ranking { is_arrangement(plan, trial.built, most) }
  claim has_no_repeats(result.ranking)

  present = try_out(plan, year, [])
  var searched = List<Trial>(), latest: List<Trial> = [present]
  for size in 0..most {
    invariant every trial in searched { is_arrangement(plan, trial.built, min(size, most)) }
    invariant every trial in latest { is_arrangement(plan, trial.built, size) }
    invariant has_no_repeats(searched) and every trial in latest { trial.built.size == size }
    invariant every trial in searched { trial == try_out(plan, year, trial.built) }

    arrangements = with_one_more(plan, latest.first_items(shortlist))
    latest = parallel.map(arrangements, built => try_out(plan, year, built))
    searched.extend(latest)
    latest.sort_by(trial => trial.loss())
  }

  Study(present, searched)
}

fn with_one_more(plan: Scenario, trials: [Trial]) -> List<List<Int>> {
  claim every built in result {
    any trial in trials {
      built.size == trial.built.size + 1 and every index in built {
        trial.built.has(index) or plan.sites.get(index)?.exists == false
      }
    }
  }

  var arrangements = Set<List<Int>>()
  for trial in trials {
    for index, site in plan.sites {
      if site.exists or trial.built.has(index) { continue }
      arrangements.add((copy trial.built + [index]).sorted())
    }
  }

  arrangements.keys()
}

// Drives the same traffic past this arrangement and ranks it, whether or not the search reached it.
pub fn Study.ask_about(edit self, plan: Scenario, year: [Sample], built: [Int]) {
  // It meets the drivers that the present road and the others met, under the same rules.
  proved require @present == try_out(plan, year, [])
  proved require every trial in @ranking { trial == try_out(plan, year, trial.built) }
  claim @asked == try_out(plan, year, built) and @present == old @present

  // It's ranked just once, and nothing else joins the ranking or leaves it.
  proved require has_no_repeats(@ranking)
  claim has_no_repeats(@ranking)
  claim every trial in old @ranking { @ranking.has(trial) }
  claim every trial in @ranking { (old @ranking).has(trial) or @asked == trial }

  self = Study(@present, @ranking, asked: try_out(plan, year, built))
}

pub fn Study.best(self) -> read Trial { @ranking[0] }

// Nothing beats the best, whether the search found it or someone asked about it.
pub proof fn best_is_unbeaten(findings: Study) {
  claim every trial in findings.ranking { not beats(trial, findings.best()) }
  claim if findings.asked is some(trial) { not beats(trial, findings.best()) }
}

// The arrangement that the picture and the record set beside the present road.
pub fn Study.shown(self) -> read Trial { @asked else @best() }

// The average over one period's trips, which is negative if the arrangement makes things worse.
pub fn Study.seconds_saved(self, trial: Trial, period: Int) -> F64 {
  (before, after) = (@present.outcomes[period].total, trial.outcomes[period].total)
  before.everyone().seconds_each() - after.everyone().seconds_each()
}

// How much of one period's `loss` an arrangement saves. It's negative if that period is worse off.
// Both outcomes are weighted by the same hours, since `try_in_period` takes them from the sample.
pub fn Study.gain_in(self, trial: Trial, period: Int) -> i128 {
  @present.outcomes[period].loss() - trial.outcomes[period].loss()
}

pub fn Study.helps(self, trial: Trial) -> Bool {
  // However the year is weighted, nothing is said to help unless some period's drivers gain.
  claim if gains_nowhere(trial, @present) { not result }

  trial.loss() < @present.loss()
}

spec fn gains_nowhere(trial: Trial, present: Trial) -> Bool {
  trial.outcomes.size == present.outcomes.size and every period, outcome in trial.outcomes {
    outcome.lost_time() >= present.outcomes[period].lost_time()
  }
}

fn Trial.loss_on(self, day: Int) -> i128 {
  @outcomes.sum(outcome => outcome.weigh(outcome.days[day]))
}

pub fn Trial.day_count(self) -> Int { @outcomes[0].days.size }

// On how many days less time was lost with this arrangement than with the other. A day is that day
// of all the periods together.
pub fn Trial.days_better_than(self, other: Trial) -> Int {
  var better = 0
  for day in 0..@day_count() {
    if @loss_on(day) < other.loss_on(day) { better += 1 }
  }

  better
}
