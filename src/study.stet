// Tries arrangements of pullouts on the same days of traffic, and ranks them.
import parallel
import ./drivers { Day }
import ./scenario { Scenario }
import ./simulation
import ./tally { Tally }

// How many of the best arrangements of one size are tried with one more pullout.
const shortlist_size = 30

// One arrangement's results. `built` has its sites' indexes, in order.
pub data Trial { built: List<Int>, days: List<Tally>, total: Tally }

pub data Study { present: Trial, tried: List<Trial> }

pub fn Trial.lost_ticks(self) -> Int {
  // The slow drivers' waits count against an arrangement.
  claim result == @total.cars.ticks + @total.slow_vehicles.ticks

  @total.everyone().ticks
}

fn try_out(plan: Scenario, days: [Day], built: [Int]) -> Trial {
  claim result.built == built and result.days.size == days.size
  claim every index, day in days {
    result.days[index] == tally.of_day(simulation.run(plan, day, built))
  }

  claim result.total.is_total_of(result.days)

  tallies = days.map(day => tally.of_day(simulation.run(plan, day, built)))
  Trial { built, total: tally.sum(tallies), days: tallies }
}

spec fn is_arrangement(plan: Scenario, built: [Int], most: Int) -> Bool {
  built.size <= most and every index in built { plan.sites.get(index)?.exists == false }
}

// Tries each candidate alone, and then adds one site at a time, up to `most` pullouts. The best
// comes first, and a tie goes to the fewest pullouts.
pub fn compare(plan: Scenario, days: [Day], most: Int, shortlist: Size = shortlist_size) -> Study {
  // Every result comes from the same drivers, arriving at the same times.
  claim result.present == try_out(plan, days, [])
  claim every trial in result.tried { trial == try_out(plan, days, trial.built) }

  // Nothing that was tried loses less time than the best, or than any that's ranked above it.
  claim every trial in result.tried { result.best().lost_ticks() <= trial.lost_ticks() }
  claim every lower in 0..result.tried.size {
    every higher in 0..lower {
      result.tried[higher].lost_ticks() <= result.tried[lower].lost_ticks()
    }
  }

  // The village is never offered more pullouts than it asked for, or one that it already has.
  claim every trial in result.tried { is_arrangement(plan, trial.built, most) }

  present = try_out(plan, days, [])
  var tried = List<Trial>(), latest: List<Trial> = [present]
  for size in 0..most {
    invariant every trial in tried { is_arrangement(plan, trial.built, most) }
    invariant every trial in latest { is_arrangement(plan, trial.built, size) }
    invariant every trial in tried { trial == try_out(plan, days, trial.built) }

    arrangements = with_one_more(plan, latest.first_items(shortlist))
    latest = parallel.map(arrangements, built => try_out(plan, days, built))
    tried.extend(latest)
    latest.sort_by(trial => trial.lost_ticks())
  }

  Study { present, tried: tried.sorted_by(trial => trial.lost_ticks()) }
}

fn with_one_more(plan: Scenario, trials: [Trial]) -> List<List<Int>> {
  claim every built in result {
    any trial in trials {
      built.size == trial.built.size + 1 and every index in built {
        trial.built.has(index) or plan.sites.get(index)?.exists == false
      }
    }
  }

  var arrangements = Set<List<Int>>()
  for trial in trials {
    for index, site in plan.sites {
      if site.exists or trial.built.has(index) { continue }
      arrangements.add((copy trial.built + [index]).sorted())
    }
  }

  arrangements.keys()
}

pub fn Study.best(self) -> read Trial { @tried[0] }

// The average over every trip, which is negative if the arrangement makes things worse.
pub fn Study.seconds_saved(self, trial: Trial) -> F64 {
  @present.total.everyone().seconds_each() - trial.total.everyone().seconds_each()
}

pub fn Study.helps(self, trial: Trial) -> Bool { trial.lost_ticks() < @present.lost_ticks() }

// On how many days less time was lost with this arrangement than with the other.
pub fn Trial.days_better_than(self, other: Trial) -> Int {
  var better = 0
  for index, day in @days {
    if day.everyone().ticks < other.days[index].everyone().ticks { better += 1 }
  }

  better
}
