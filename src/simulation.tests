import ./observer { watch }
import ./samples { climb, convoy }
import ./units { metre, second }
import ./vehicles { Kind }

fn uphill_only(plan: Scenario, kinds: [Kind]) -> Day {
  Day { outbound: convoy(plan, kinds), inbound: [] }
}

fn finishing_order(traffic: Stream) -> List<Int> {
  traffic.lane.events.filter(event => event.action is :finished).map(event => event.vehicle)
}

test "a driver with the road to themselves loses no time" {
  plan = samples.larch_pass()
  day = uphill_only(plan, [each(Kind.all)])
  expect run(plan, day).outbound.lane.events.map(event => event.tick)
    == [0, day.outbound[0].alone_ticks]
}

test "cars queue behind a camper, each at their own gap" {
  plan = climb(100.0)
  var day = uphill_only(plan, [:camper, :car, :car])
  day.outbound[2].gap_ms = 3000
  var traffic = Simulation(plan, day)
  for _ in 0..100 * second { traffic.step() }

  up = traffic.outbound
  expect up.trips.map(trip => trip.held_up_by) == [none, 0, 0]
  expect up.queue_behind(0) == 2 and up.queue_behind(1) == 0 and up.longest_queue == 2

  // At 9.7 m/s, these are 1.5 s and 3 s on top of the standing gap.
  expect (up.rear(0) - up.front(1)) / metre == 16
  expect (up.rear(1) - up.front(2)) / metre == 31
}

test "drivers who arrive together wait their turn" {
  plan = climb(100.0)
  day = Day { outbound: convoy(plan, [:lorry, :car, :camper, :car], 0), inbound: [] }
  expect finishing_order(run(plan, day).outbound) == [0, 1, 2, 3]
}

test "a car overtakes a camper only where it can see far enough" {
  (sight_m, order) = each((250.0, [0, 1]), (600.0, [1, 0]))
  plan = climb(sight_m)
  expect finishing_order(watch(plan, uphill_only(plan, [:camper, :car])).outbound) == order
}

test "a car passes two slow vehicles together when there's no room between them" {
  plan = climb(900.0)
  up = watch(plan, uphill_only(plan, [:lorry, :camper, :car])).outbound
  expect finishing_order(up) == [2, 0, 1]
  expect up.lane.events.count(event => event.action is :pulled_out(_, _)) == 1
}

test "a steady stream of oncoming traffic keeps a car behind a camper" {
  plan = climb(600.0)
  var day = uphill_only(plan, [:camper, :car])
  for edit driver in day.outbound { driver.arrival += 100 * second }
  day.inbound = convoy(plan, List.filled(40, Kind.car), 8, :inbound)
  expect finishing_order(watch(plan, day).outbound) == [0, 1]
}
