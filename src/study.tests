import ./samples { climb, convoy }
import ./scenario { Site }

test "every site and every pair is tried, and every driver is counted in each" {
  plan = samples.larch_pass(days: 2)
  days = drivers.draw_days(plan)
  study = compare(plan, days, 2)
  expect Set.of(study.tried.map(trial => trial.built)).size == study.tried.size == 7 + 21

  arrivals = days.sum(day => day.outbound.size + day.inbound.size)
  expect study.tried.all(trial => trial.total.everyone().trips == arrivals)
  expect study.helps(study.best())
}

test "only the shortlist is extended, and an existing pullout isn't a candidate" {
  var plan = samples.larch_pass()
  plan.sites[0].exists = true
  tried = compare(plan, drivers.draw_days(plan), 2, shortlist: 1).tried
  expect tried.size == 6 + 5 and not tried.any(trial => trial.built.has(0))

  best_alone = tried.filter(trial => trial.built.size == 1)[0].built[0]
  expect tried.all(trial => trial.built.size == 1 or trial.built.has(best_alone))
}

test "a pullout that nobody uses changes nothing, and isn't part of the best" {
  plan = Scenario {
    ..climb(100.0),
    sites: [
      Site { name: "Down", at_m: 500.0, direction: :inbound },
      Site { name: "Up", at_m: 500.0, direction: :outbound },
    ],
  }

  study = compare(plan, [Day { outbound: convoy(plan, [:camper, :car, :car]), inbound: [] }], 5)
  expect study.tried.map(trial => trial.built) == [[1], [0, 1], [0]]
  expect study.tried[2].days == study.present.days and not study.helps(study.tried[2])
  expect study.tried.map(trial => trial.days_better_than(study.present)) == [1, 1, 0]

  // The camper takes 206 s where a car takes 90, and the cars set off 4 s and 8 s after it.
  (before, after) = (study.present.total, study.best().total)
  expect before.cars.seconds_each().is_near(113.0, 1.0) and before.slow_vehicles.ticks == 0
  expect after.cars.seconds_each() < 40.0 and after.slow_vehicles.seconds_each() > 5.0
  expect (before.stops, after.stops) == (0, 1)
}

test "every pair of 31 candidates is tried" {
  sites = List.filled_by(31, index => Site {
    name: "Site {index}",
    at_m: F64(50 + 50 * index),
    direction: :outbound,
  })

  expect compare(Scenario { ..climb(100.0), sites }, [], 2).tried.size == 31 + 31 * 30 / 2
}
