import random
import ./following
import ./observer { watch }
import ./samples { blind_climb_with, climb, convoy, halfway, random_road }
import ./scenario { Flow, Section, Site }
import ./tally
import ./units { metre, second }
import ./vehicles { Kind }

fn uphill_only(plan: Scenario, kinds: [Kind]) -> Day {
  Day { outbound: convoy(plan, kinds), inbound: [] }
}

fn finishing_order(traffic: Stream) -> List<Int> {
  traffic.lane.events.filter(event => event.action is :finished).map(event => event.vehicle)
}

test "a driver with the road to themselves loses no time" {
  plan = samples.larch_pass()
  day = uphill_only(plan, [each(Kind.all)])
  expect watch(plan, day).outbound.lane.events.map(event => event.tick)
    == [0, day.outbound[0].alone_ticks]
}

test "each of the day's drivers would lose no time alone, in either direction" {
  plan = samples.larch_pass(minutes: 3)
  day = drivers.draw_days(plan)[0]
  alone = day.outbound.map(driver => Day { outbound: [driver], inbound: [] })
    + day.inbound.map(driver => Day { outbound: [], inbound: [driver] })
  for lone_day in alone {
    expect tally.of_day(run(plan, lone_day, [])).everyone() == tally.Loss { trips: 1, ticks: 0 }
  }
}

test "drivers who are well apart come on as they arrive" {
  plan = climb(100.0)
  events = watch(plan, uphill_only(plan, [:car, :car, :car])).outbound.lane.events
  expect events.filter(event => event.action is :entered).map(event => event.tick) == [0, 8, 16]
}

test "cars queue behind a camper, each at their own gap" {
  plan = climb(100.0)
  var day = uphill_only(plan, [:camper, :car, :car])
  day.outbound[2].gap_ms = 3000
  var traffic = Simulation(plan, day, [])
  for _ in 0..100 * second { traffic.step() }

  up = traffic.outbound
  expect up.trips.map(trip => trip.held_up_by) == [none, 0, 0]
  expect up.queue_behind(0) == 2 and up.queue_behind(1) == 0 and up.longest_queue == 2

  // At 9.7 m/s, these are 1.5 s and 3 s on top of the standing gap.
  expect (up.rear(0) - up.front(1)) / metre == 16
  expect (up.rear(1) - up.front(2)) / metre == 31
}

test "drivers who arrive together wait their turn" {
  plan = climb(100.0)
  day = Day { outbound: convoy(plan, [:lorry, :car, :camper, :car], 0), inbound: [] }
  expect finishing_order(watch(plan, day).outbound) == [0, 1, 2, 3]
}

test "a car overtakes a camper only where it can see far enough" {
  (sight_m, order) = each((250.0, [0, 1]), (600.0, [1, 0]))
  plan = climb(sight_m)
  expect finishing_order(watch(plan, uphill_only(plan, [:camper, :car])).outbound) == order
}

// Runs the day, and expects nobody going outbound to brake harder than usual.
fn drive_gently(plan: Scenario, day: Day, built: [Int] = []) -> Stream {
  var traffic = Simulation(plan, day, built)
  while not traffic.is_over() {
    speeds = traffic.outbound.trips.map(trip => trip.speed)
    traffic.step()
    for vehicle, speed in speeds {
      expect speed - traffic.outbound.trips[vehicle].speed <= following.braking
    }
  }

  traffic.outbound
}

test "an unhurried driver eases off after overtaking, and doesn't stamp on the brakes" {
  plan = climb(900.0)
  var day = uphill_only(plan, [:camper, :car])
  day.outbound[1].pace = 90
  expect finishing_order(drive_gently(plan, day)) == [1, 0]
}

test "a car passes two slow vehicles together when there's no room between them" {
  plan = climb(900.0)
  up = watch(plan, uphill_only(plan, [:lorry, :camper, :car])).outbound
  expect finishing_order(up) == [2, 0, 1]
  expect up.lane.events.count(event => event.action is :pulled_out(_, _)) == 1
}

test "a steady stream of oncoming traffic keeps a car behind a camper" {
  plan = climb(600.0)
  var day = uphill_only(plan, [:camper, :car])
  for edit driver in day.outbound { driver.arrival += 100 * second }
  day.inbound = convoy(plan, List.filled(40, Kind.car), 8, :inbound)
  expect finishing_order(watch(plan, day).outbound) == [0, 1]
}

// The fastest oncoming driver sets off a little later each time, so one of these is a close call.
test "a car waits for an oncoming driver, unless it would have two seconds to spare" {
  plan = samples.bare([Section { length_m: 800.0, grade_percent: 9.0, sight_m: 800.0 }])
  var goes_at_once = List<Bool>()
  for head_start in 0..20 * second {
    var day = uphill_only(plan, [:camper, :car])
    for edit driver in day.outbound { driver.arrival += head_start }
    day.inbound = convoy(plan, [:car], direction: :inbound)
    day.inbound[0].pace = 110
    events = watch(plan, day).outbound.lane.events
    goes_at_once.push(
      events.any(
        event => event.action is :pulled_out(_, _) and event.tick < head_start + 10 * second
      )
    )
  }

  goes_at_once.dedup()
  expect goes_at_once == [true, false]
}

// A trip ends when the front bumper reaches the end, and a slow lorry's tail takes a while to
// follow.
test "a car that has just come on doesn't pull out into the side of a lorry that's leaving" {
  plan = samples.bare([Section { length_m: 800.0, grade_percent: 12.0, sight_m: 800.0 }])
  lorry = convoy(plan, [:lorry], direction: :inbound)
  var day = Day { outbound: convoy(plan, [:camper, :car], 3), inbound: lorry }
  head_start = lorry[0].alone_ticks - each(0..6 * second)
  for edit driver in day.outbound { driver.arrival += head_start }

  traffic = watch(plan, day)
  pass = traffic.outbound.lane.events.first_where(event => event.action is :pulled_out(_, _))
    else panic("the car never overtakes")
  ticks_since_finish = pass.tick - 1 - lorry[0].alone_ticks
  tail = traffic.inbound.rear(0) + traffic.inbound.trips[0].speed * ticks_since_finish
  expect 800 * metre - tail <= pass.position - Kind.car.length
}

test "a camper pulls aside for a queue, and comes out behind it" {
  plan = blind_climb_with(halfway)
  up = watch(plan, uphill_only(plan, [:camper, :car, :car, :car]), [0]).outbound
  expect finishing_order(up) == [1, 2, 3, 0]
  expect up.lane.events.filter(event => event.vehicle == 0).map(event => event.action)
    == [:entered, :pulled_in(0), :rejoined(3), :finished]
}

test "a camper drives on if the queue is shorter than its driver minds" {
  plan = blind_climb_with(halfway)
  expect finishing_order(watch(plan, uphill_only(plan, [:camper, :car]), [0]).outbound) == [0, 1]
}

test "a site is used only if it's built or exists, and is on the driver's side" {
  day = uphill_only(climb(100.0), [:camper, :car, :car])
  expect finishing_order(watch(blind_climb_with(halfway), day).outbound) == [0, 1, 2]
  across = blind_climb_with(Site { ..halfway, direction: :inbound })
  expect finishing_order(watch(across, day, [0]).outbound) == [0, 1, 2]
  existing = blind_climb_with(Site { ..halfway, exists: true })
  expect finishing_order(watch(existing, day).outbound) == [1, 2, 0]
}

fn who_stopped(traffic: Stream) -> List<Int> {
  traffic.lane.events.filter(event => event.action is :pulled_in(_)).map(event => event.vehicle)
}

test "a driver pulls aside for the queue that they mind, and doesn't count a car that's far behind" {
  plan = blind_climb_with(halfway)
  (minds, cars) = (each(1..5), each(1..5))
  var day = uphill_only(plan, List.filled(1, Kind.camper) + List.filled(cars + 1, Kind.car))
  day.outbound[0].pull_aside_queue = minds
  day.outbound[cars + 1].arrival = 80 * second
  expect who_stopped(watch(plan, day, [0]).outbound).has(0) == (cars >= minds)
}

test "a camper pulls aside on a hill, although the rest of a long road is level" {
  var plan = blind_climb_with(halfway)
  plan.speed_limit_kmh = 60.0
  plan.road.push(Section { length_m: 9000.0, sight_m: 100.0 })
  expect who_stopped(watch(plan, uphill_only(plan, [:camper, :car, :car]), [0]).outbound) == [0]
}

test "a crawl up a hill is counted as a queue, and let by, whatever road follows" (seed: u32) {
  var plan = blind_climb_with(halfway), rng = random.new(seed)
  plan.speed_limit_kmh = F64(rng.between(50, 100))
  plan.road[0].grade_percent = F64(rng.between(8, 15))
  plan.road.push(Section { length_m: F64(rng.between(1, 30_000)), sight_m: 100.0 })
  plan.road.extend(random_road(seed).road)

  slow = [Kind.camper, Kind.lorry, Kind.tractor][rng.below(3)]
  var traffic = Simulation(plan, uphill_only(plan, [slow, :car, :car]), [0])
  while traffic.tick < 60 * second { traffic.step() }
  expect traffic.outbound.trips.map(trip => trip.held_up_by) == [none, 0, 0]
  expect traffic.outbound.queue_behind(0) == 2

  while traffic.outbound.front(0) < 1100 * metre { traffic.step() }
  expect traffic.outbound.lane.order == [1, 2, 0]
}

test "two campers share a pullout if it has room" {
  spaces = each(1, 2)
  plan = blind_climb_with(Site { ..halfway, spaces })
  up = watch(plan, uphill_only(plan, [:camper, :camper, :car, :car]), [0]).outbound
  expect who_stopped(up) == [0, 1][..spaces]
}

test "a camper that's queuing itself doesn't pull aside" {
  plan = blind_climb_with(halfway)
  var day = uphill_only(plan, [:tractor, :camper, :car, :car])
  day.outbound[0].pull_aside_queue = 4
  expect who_stopped(watch(plan, day, [0]).outbound).is_empty()
}

// The last car catches up before the pullout, or at it, or after the camper has come out again.
test "nobody has to brake hard for a pullout, however late the last car comes" {
  plan = blind_climb_with(halfway)
  cars = each(2, 3)
  var day = uphill_only(plan, List.filled(1, Kind.camper) + List.filled(cars, Kind.car))
  var camper_places = List<Int?>()
  for arrival in 30 * second..80 * second {
    day.outbound[cars].arrival = arrival
    camper_places.push(finishing_order(drive_gently(plan, day, [0])).find(0))
  }

  camper_places.dedup()
  expect camper_places == [cars, if cars == 2 { 0 } else { 2 }]
}

test "a fast camper drives on if its queue forms too late to brake for the pullout" {
  var plan = blind_climb_with(halfway)
  plan.road[0].grade_percent = 0.0
  plan.speed_limit_kmh = 120.0
  var day = uphill_only(plan, [:camper, :car, :car]), stops = List<Int>()
  for arrival in 10 * second..30 * second {
    day.outbound[2].arrival = arrival
    stops.push(who_stopped(drive_gently(plan, day, [0])).size)
  }

  stops.dedup()
  expect stops == [1, 0]
}

// Going down, a tractor takes so long to stop in a long pullout that its queue has left the road.
// Coming up, a little later each time, a car passes a camper toward it.
test "a driver waits in a pullout while someone oncoming overtakes" {
  var plan = samples.bare([
    Section { length_m: 500.0, grade_percent: 9.0, sight_m: 500.0 },
    Section { length_m: 400.0, sight_m: 100.0 },
  ])
  plan.sites = [Site { name: "Long", at_m: 460.0, direction: :inbound, spaces: 20 }]
  var day = Day { outbound: [], inbound: convoy(plan, [:tractor, :car], 4, :inbound) }
  day.inbound[0].pull_aside_queue = 1
  var rejoin_ticks = Set<Int?>()
  for delay in 55..85 {
    day.outbound = convoy(plan, [:camper, :car])
    for edit driver in day.outbound { driver.arrival += delay * second }
    events = watch(plan, day, [0]).inbound.lane.events
    rejoin_ticks.add(events.first_where(event => event.action is :rejoined(_))?.tick)
  }

  expect rejoin_ticks.size > 1 and not rejoin_ticks.has(none)
}

test "the rules hold on any road" (seed: u32) {
  plan = random_road(seed)
  _ = watch(plan, drivers.draw_days(plan)[0])
}

test "the random roads have plenty of overtakes and stops to check" {
  var overtakes = 0, stops = 0
  for seed in 0..40 {
    plan = random_road(seed)
    events = watch(plan, drivers.draw_days(plan)[0]).inbound.lane.events
    overtakes += events.count(event => event.action is :overtook(_))
    stops += events.count(event => event.action is :pulled_in(_))
  }

  expect overtakes >= 20 and stops >= 20
}

// A random road with speeds, habits, traffic and hills at the ends of what a planner may write, and
// a pullout right at each end.
fn harsh_road(seed: Int) -> Scenario {
  var plan = random_road(seed), rng = random.stream(seed, 1)
  plan.speed_limit_kmh = [5.0, 25.0, 60.0, 200.0][rng.below(4)]
  plan.traffic.minutes = 1
  plan.traffic.gap_seconds.max = [0.5, 10.0][rng.below(2)]
  plan.traffic.outbound = Flow { cars: 1800.0, campers: 300.0, lorries: 300.0, tractors: 200.0 }
  plan.road.truncate(2)
  for edit section in plan.road {
    section.grade_percent = [-50.0, 0.0, 20.0, 50.0][rng.below(4)]
    section.sight_m = 1_000_000.0
  }

  length = plan.length_m()
  plan.sites.retain(site => 40.0 <= site.start_m() and site.end_m() <= length - 40.0)
  for at_m in [20.0, length - 20.0] { plan.sites.push(Site { ..halfway, at_m, exists: true }) }
  plan
}

test "the rules hold on a harsh road" (seed: u32) {
  plan = harsh_road(seed)
  _ = watch(plan, drivers.draw_days(plan)[0])
}
