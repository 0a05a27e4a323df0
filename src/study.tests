import ./drivers { Day }
import ./samples { climb, convoy }
import ./scenario { Site }

test "every site and every pair is tried, and every driver is counted in each" {
  plan = samples.larch_pass(days: 2)
  days = drivers.draw_days(plan)
  study = compare(plan, [Sample { days }], 2)
  expect Set.of(study.ranking.map(trial => trial.built)).size == study.ranking.size == 7 + 21

  arrivals = days.sum(day => day.outbound.size + day.inbound.size)
  expect study.ranking.all(trial => trial.outcomes[0].total.everyone().trips == arrivals)
  expect study.helps(study.best())
}

test "only the shortlist is extended, and an existing pullout isn't a candidate" {
  var plan = samples.larch_pass()
  plan.sites[0].exists = true
  ranking = compare(plan, [Sample { days: drivers.draw_days(plan) }], 2, shortlist: 1).ranking
  expect ranking.size == 6 + 5 and not ranking.any(trial => trial.built.has(0))

  best_alone = ranking.filter(trial => trial.built.size == 1)[0].built[0]
  expect ranking.all(trial => trial.built.size == 1 or trial.built.has(best_alone))
}

test "an arrangement beyond the search has the figures and the rank that a wider search gives it" {
  var plan = samples.mill_hill()
  plan.traffic.minutes = 8
  year = drivers.draw_year(plan)
  narrow = compare(plan, year, 1)
  wide = compare(plan, year, 3)
  for trial in wide.ranking {
    var study = copy narrow
    study.ask_about(plan, year, trial.built)
    expect study.present == narrow.present and study.asked == trial
    expect study.ranking
      == wide.ranking.filter(other => narrow.ranking.has(other) or other == trial)
  }
}

fn a_site_each_way() -> Scenario {
  Scenario {
    ..climb(100.0),
    sites: [
      Site { name: "Down", at_m: 500.0, direction: :inbound },
      Site { name: "Up", at_m: 500.0, direction: :outbound },
    ],
  }
}

test "a pullout that nobody uses changes nothing, and isn't part of the best" {
  plan = a_site_each_way()
  day = Day { outbound: convoy(plan, [:camper, :car, :car]), inbound: [] }
  study = compare(plan, [Sample { days: [day] }], 5)
  expect study.ranking.map(trial => trial.built) == [[1], [0, 1], [0]]
  expect study.ranking[2].outcomes == study.present.outcomes and not study.helps(study.ranking[2])
  expect study.ranking.map(trial => trial.days_better_than(study.present)) == [1, 1, 0]

  // The camper takes 206 s where a car takes 90, and the cars set off 4 s and 8 s after it.
  (before, after) = (study.present.outcomes[0].total, study.best().outcomes[0].total)
  expect before.cars.seconds_each().is_near(113.0, 1.0) and before.slow_vehicles.ticks == 0
  expect after.cars.seconds_each() < 40.0 and after.slow_vehicles.seconds_each() > 5.0
  expect (before.stops, after.stops) == (0, 1)
}

test "every pair of 31 candidates is tried" {
  sites = List.filled_by(31, index => Site {
    name: "Site {index}",
    at_m: F64(50 + 50 * index),
    direction: :outbound,
  })

  expect compare(Scenario { ..climb(100.0), sites }, [], 2).ranking.size == 31 + 31 * 30 / 2
}

test "the periods' hours decide which site wins, and which gets another added" {
  var plan = a_site_each_way()
  plan.sites.push(Site { name: "Useless", at_m: 20.0, direction: :outbound })
  up = Day { outbound: convoy(plan, [:camper, :car, :car]), inbound: [] }
  down = Day { outbound: [], inbound: convoy(plan, [:tractor, :car, :car], direction: :inbound) }
  (hours_up, winner) = each((10, 0), (1000, 1))
  year = [Sample { days: [up], hours_a_year: hours_up }, Sample { days: [down], hours_a_year: 100 }]

  ranking = compare(plan, year, 2, shortlist: 1).ranking.map(trial => trial.built)
  expect ranking[..3] == [[0, 1], [winner], [winner, 2]] and ranking[3..] == [[1 - winner], [2]]
}

fn rare_and_common() -> Scenario { samples.with_periods([("Rare", 1), ("Common", 8000)]) }

test "a day is won by that day of all the periods together, weighted by their hours" {
  first = samples.trial(rare_and_common(), [], [7999, 8000, 8001, 0] + [0, 0, 0, 0])
  second = samples.trial(rare_and_common(), [], [0, 0, 0, 0] + [1, 1, 1, 1])
  expect first.days_better_than(second) == 2 and second.days_better_than(first) == 1
}

test "a single tick counts, however large the year's loss" {
  (plan, huge) = (rare_and_common(), 1 << 60)
  expect samples.trial(plan, [], [1, huge]).loss() - samples.trial(plan, [], [0, huge]).loss() == 1
}

test "a tie goes to fewer pullouts, and then to the search's arrangement" {
  tie = samples.trial(rare_and_common(), [], [1, 1])
  arrangements: List<List<Int>> = [[3], [2, 3], [1, 2, 3]]
  searched = arrangements.map(built => Trial { ..tie, built })
  expect Study(tie, searched, asked: Trial { ..tie, built: [0, 1] }).ranking
      .map(trial => trial.built)
    == [[3], [2, 3], [0, 1], [1, 2, 3]]
}
