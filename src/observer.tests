// Watches a day from the roadside, tick by tick, and checks the rules in NOTES.md. It goes by the
// planner's description, the vehicles' positions and the record, and calls no driving code.
import ./drivers { Day }
import ./lane { Event, Whereabouts }
import ./scenario { Direction, Scenario }
import ./simulation { Simulation }
import ./stream { Stream }

// A vehicle as it's seen, in metres from where it entered.
data Body { front: F64, rear: F64, state: Whereabouts }

fn Body.is_on_road(self) -> Bool { @state is :in_lane | :overtaking }

fn bodies(traffic: Stream) -> List<Body> {
  positions = traffic.lane.positions
  List.filled_by(positions.size, vehicle => Body {
    front: F64(positions[vehicle]) / 1000.0,
    rear: F64(positions[vehicle] - traffic.drivers[vehicle].kind.length) / 1000.0,
    state: traffic.lane.whereabouts[vehicle],
  })
}

// One direction's vehicles before and after a tick, and what was recorded during it.
data Change { before: List<Body>, after: List<Body>, events: List<Event> }

pub fn watch(plan: Scenario, day: Day, built: [Int] = []) -> Simulation {
  var traffic = Simulation(plan, day, built)
  while not traffic.is_over() {
    tick = traffic.tick
    before = Direction.all.map(direction => bodies(traffic.stream(direction)))
    traffic.step()
    changes = Direction.all.map(direction => Change {
      before: before[Int(direction)],
      after: bodies(traffic.stream(direction)),
      events: traffic.stream(direction).lane.events.filter(event => event.tick == tick),
    })

    for index, change in changes {
      check_nobody_vanishes(plan, change)
      check_pairs(change)
      check_stops(plan, Direction.all[index], built, change)
      check_passes(plan, Direction.all[index], change, changes[1 - index])
    }
  }

  expect bodies(traffic.outbound).count(body => body.state is :finished) == day.outbound.size
  expect bodies(traffic.inbound).count(body => body.state is :finished) == day.inbound.size
  traffic
}

fn check_nobody_vanishes(plan: Scenario, change: Change) {
  for vehicle, was in change.before {
    now = change.after[vehicle]
    kmh = (now.front - was.front) * 2.0 * 3.6
    expect 0.0 <= kmh <= plan.speed_limit_kmh * 1.101
    if now.state is :finished { expect now.front >= plan.length_m() }
  }
}

// No two vehicles share a piece of road, and none gets past another on the quiet.
fn check_pairs(change: Change) {
  for first, a in change.after {
    if a.state is :finished { continue }
    for second, b in change.after {
      if first == second or b.state is :finished { continue }
      if a.state == b.state { expect a.front <= b.rear or b.front <= a.rear }

      (some(was_a), some(was_b)) =
        (change.before.get(first), change.before.get(second)) else continue
      if was_a.front <= was_b.front and a.front > b.front and a.is_on_road() and b.is_on_road() {
        expect change.events.any(
          event => event.vehicle == first and event.action == :overtook(second)
        )
      }
    }
  }
}

// A vehicle is only ever off the road inside a pullout that's there, and each stop is recorded.
fn check_stops(plan: Scenario, direction: Direction, built: [Int], change: Change) {
  for vehicle, was in change.before {
    actions = change.events.filter(event => event.vehicle == vehicle).map(event => event.action)
    (was_aside, is_aside) = (was.state is :aside, change.after[vehicle].state is :aside)
    expect (is_aside and not was_aside) == actions.any(action => action is :pulled_in(_))
    expect (was_aside and not is_aside) == actions.any(action => action is :rejoined(_))
  }

  aside = change.after.filter(body => body.state is :aside).map(body => {
    middle = (body.front + body.rear) / 2.0
    if direction is :outbound { middle } else { plan.length_m() - middle }
  })

  var housed = 0
  for index, site in plan.sites {
    if site.direction == direction and (site.exists or built.has(index)) {
      inside = aside.count(at => site.start_m() < at < site.end_m())
      expect inside <= site.spaces
      housed += inside
    }
  }

  expect housed == aside.size
}

// A pass starts within the sight that the planner gave, and never meets anyone.
fn check_passes(plan: Scenario, direction: Direction, change: Change, oncoming: Change) {
  length = plan.length_m()
  for event in change.events {
    :pulled_out(needed, _) = event.action else continue
    from = change.before[event.vehicle].front
    expect F64(needed) / 1000.0 <= min(described_sight(plan, direction, from), length - from)
  }

  for vehicle, was in change.before {
    now = change.after[vehicle]
    if was.state is not :overtaking and now.state is not :overtaking { continue }
    for other, other_was in oncoming.before {
      other_now = oncoming.after[other]
      if other_was.is_on_road() or other_now.is_on_road() {
        had_gone_by = length - other_was.rear <= was.rear
        expect had_gone_by or now.front < length - other_now.front
      }
    }
  }
}

fn described_sight(plan: Scenario, direction: Direction, position: F64) -> F64 {
  sections = if direction is :outbound { plan.road } else { plan.road.reversed() }
  var end = 0.0
  for section in sections {
    end += section.length_m
    if position < end { return section.sight_m }
  }

  0.0
}
