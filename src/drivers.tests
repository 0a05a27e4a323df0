import ./samples
import ./scenario { Period }

test "the drivers depend on the seed and the day, and not on the sites" {
  plan = samples.larch_pass(days: 2)
  days = draw_days(plan)
  expect draw_days(Scenario { ..plan, sites: [] }) == days
  expect days[0] != days[1]
  expect draw_days(Scenario { ..plan, traffic: Traffic { ..plan.traffic, seed: 2 } }) != days
}

test "drivers arrive in order, at about the given rates, with their own habits" {
  drivers = draw_days(samples.larch_pass(minutes: 600))[0].outbound
  expect drivers.map(driver => driver.arrival).is_sorted()
  expect 2250 < drivers.count(driver => driver.kind is :car) < 2550
  expect 120 < drivers.count(driver => driver.kind is :camper) < 200
  expect not drivers.any(driver => driver.kind is :tractor)
  expect drivers.all(driver => 1200 <= driver.gap_ms <= 2400)
  expect Set.of(drivers.map(driver => driver.gap_ms)).size > 500
  expect Set.of(drivers.map(driver => driver.pull_aside_queue)) == Set.of([2, 3, 4])
  expect Set.of(drivers.map(driver => driver.pace)) == Set.of(List.filled_by(21, step => 90 + step))
}

test "the two directions have their own drivers, even at the same rates" {
  var plan = samples.larch_pass()
  plan.traffic.inbound = plan.traffic.outbound
  day = draw_days(plan)[0]
  expect day.outbound.map(driver => driver.arrival) != day.inbound.map(driver => driver.arrival)
}

test "adding tractors leaves the other drivers as they were" {
  var plan = samples.larch_pass()
  before = draw_days(plan)[0].outbound
  edit flow = plan.traffic.outbound else panic("no traffic")
  flow.tractors = 60.0
  expect draw_days(plan)[0].outbound.filter(driver => driver.kind is not :tractor) == before
}

test "a period has the drivers that it would have alone, wherever it's listed" (seed: u32) {
  alone = samples.random_road(seed)
  (some(outbound), some(inbound)) =
    (alone.traffic.outbound, alone.traffic.inbound) else panic("no traffic")

  var periods = samples.mill_hill().traffic.periods else panic("no periods")
  place = Int(seed) % 3
  periods.insert(place, Period { name: "Market day", hours_a_year: 50, outbound, inbound })
  traffic = Traffic { ..alone.traffic, outbound: none, inbound: none, periods }
  expect draw_year(Scenario { ..alone, traffic })[place]
    == Sample { days: draw_days(alone), hours_a_year: 50 }
}
