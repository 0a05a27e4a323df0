// Watches a day from the roadside, tick by tick, and checks the rules in NOTES.md. It goes by the
// planner's description, the vehicles' positions and the record, and calls no driving code.
import ./drivers { Day }
import ./lane { Event, Whereabouts }
import ./scenario { Direction, Scenario }
import ./simulation { Simulation }
import ./stream { Stream }

// A vehicle as it's seen, in metres from where it entered.
data Body { front: F64, rear: F64, state: Whereabouts }

fn Body.is_on_road(self) -> Bool { @state is :in_lane | :overtaking }

fn bodies(traffic: Stream) -> List<Body> {
  positions = traffic.lane.positions
  List.filled_by(positions.size, vehicle => Body {
    front: F64(positions[vehicle]) / 1000.0,
    rear: F64(positions[vehicle] - traffic.drivers[vehicle].kind.length) / 1000.0,
    state: traffic.lane.whereabouts[vehicle],
  })
}

// One direction's vehicles before and after a tick, and what was recorded during it.
data Change { before: List<Body>, after: List<Body>, events: List<Event> }

// In metres a second.
fn Change.speed(self, vehicle: Int) -> F64 {
  (@after[vehicle].front - @before[vehicle].front) * 2.0
}

pub fn watch(plan: Scenario, day: Day, built: [Int] = []) -> Simulation {
  var traffic = Simulation(plan, day, built)
  var passes = Direction.all.map(_ => Map<Int, PassStart>())
  while not traffic.is_over() {
    tick = traffic.tick
    before = Direction.all.map(direction => bodies(traffic.stream(direction)))
    traffic.step()
    changes = Direction.all.map(direction => Change {
      before: before[Int(direction)],
      after: bodies(traffic.stream(direction)),
      events: traffic.stream(direction).lane.events.filter(event => event.tick == tick),
    })

    for index, change in changes {
      check_nobody_vanishes(plan, change)
      check_pairs(change)
      check_stops(plan, Direction.all[index], built, change)
      check_rejoins(plan, change, passes[index].values(), passes[1 - index].values())
      check_passers_meet_nobody(plan, change, changes[1 - index])
      check_clear_road(plan, Direction.all[index], change, changes[1 - index], edit passes[index])
    }
  }

  expect bodies(traffic.outbound).count(body => body.state is :finished) == day.outbound.size
  expect bodies(traffic.inbound).count(body => body.state is :finished) == day.inbound.size
  traffic
}

fn check_nobody_vanishes(plan: Scenario, change: Change) {
  for vehicle in 0..change.before.size {
    now = change.after[vehicle]
    expect 0.0 <= change.speed(vehicle) * 3.6 <= plan.speed_limit_kmh * 1.101
    if now.state is :finished { expect now.front >= plan.length_m() }
  }
}

// No two vehicles share a piece of road, and none gets past another on the quiet.
fn check_pairs(change: Change) {
  for first, a in change.after {
    if a.state is :finished { continue }
    for second, b in change.after {
      if first == second or b.state is :finished { continue }
      if a.state == b.state { expect a.front <= b.rear or b.front <= a.rear }

      (some(was_a), some(was_b)) =
        (change.before.get(first), change.before.get(second)) else continue
      if was_a.front <= was_b.front and a.front > b.front and a.is_on_road() and b.is_on_road() {
        expect change.events.any(
          event => event.vehicle == first and event.action == :overtook(second)
        )
      }
    }
  }
}

// A vehicle is only ever off the road inside a pullout that's there, and each stop is recorded.
fn check_stops(plan: Scenario, direction: Direction, built: [Int], change: Change) {
  for vehicle, was in change.before {
    actions = change.events.filter(event => event.vehicle == vehicle).map(event => event.action)
    (was_aside, is_aside) = (was.state is :aside, change.after[vehicle].state is :aside)
    expect (is_aside and not was_aside) == actions.any(action => action is :pulled_in(_))
    expect (was_aside and not is_aside) == actions.any(action => action is :rejoined(_))
  }

  aside = change.after.filter(body => body.state is :aside).map(body => {
    middle = (body.front + body.rear) / 2.0
    if direction is :outbound { middle } else { plan.length_m() - middle }
  })

  var housed = 0
  for index, site in plan.sites {
    if site.direction == direction and (site.exists or built.has(index)) {
      inside = aside.count(at => site.start_m() < at < site.end_m())
      expect inside <= site.spaces
      housed += inside
    }
  }

  expect housed == aside.size
}

// Someone on the wrong side of the road is always two seconds from meeting anyone.
fn check_passers_meet_nobody(plan: Scenario, change: Change, oncoming: Change) {
  length = plan.length_m()
  for vehicle, was in change.before {
    now = change.after[vehicle]
    if was.state is not :overtaking and now.state is not :overtaking { continue }
    for other, other_was in oncoming.before {
      other_now = oncoming.after[other]
      if other_was.is_on_road() or other_now.is_on_road() {
        had_gone_by = length - other_was.rear <= was.rear
        closing = 2.0 * (change.speed(vehicle) + oncoming.speed(other))
        expect had_gone_by or now.front + closing < length - other_now.front
      }
    }
  }
}

// The simulation's speeds are whole millimetres a tick, which adds up to this over a long pass.
const rounding_m = 0.07

// When and where a driver pulled out, and how much road the record says that they needed.
data PassStart { tick: Int, front: F64, recorded_need: F64 }

// The road that a pass is said to need is in sight and empty when it begins. When it ends, this
// measures what it really needed.
fn check_clear_road(
  plan: Scenario,
  direction: Direction,
  change: Change,
  oncoming: Change,
  edit passes: Map<Int, PassStart>,
) {
  for event in change.events {
    if event.action is :pulled_out(needed, _) {
      was = change.before[event.vehicle]
      clear = min(described_sight(plan, direction, was.front), empty_road(plan, was, oncoming))
      recorded_need = F64(needed) / 1000.0
      expect recorded_need <= clear.round_to(3)
      passes[event.vehicle] = PassStart { tick: event.tick, front: was.front, recorded_need }
    }

    if event.action is :moved_back {
      start = passes.swap_remove(event.vehicle) else panic("moved back without pulling out")
      top_speed = 1.1 * plan.speed_limit_kmh / 3.6
      needed = change.after[event.vehicle].front
        - start.front
        + top_speed * F64(event.tick + 1 - start.tick) / 2.0
        + 2.0 * (change.speed(event.vehicle) + top_speed)
      expect needed.is_near(start.recorded_need, rounding_m)
    }
  }
}

// Nobody comes out of a pullout on to road that a pass under way needs.
fn check_rejoins(plan: Scenario, change: Change, passes: [PassStart], oncoming: [PassStart]) {
  for event in change.events {
    if event.action is not :rejoined(_) { continue }

    body = change.before[event.vehicle]
    (near, far) = (plan.length_m() - body.front, plan.length_m() - body.rear)
    expect not passes.any(pass => pass.needs_any_of(body.rear, body.front))
    expect not oncoming.any(pass => pass.needs_any_of(near, far))
  }
}

fn PassStart.needs_any_of(self, from: F64, to: F64) -> Bool {
  @front < to and from < @front + @recorded_need
}

// How far it is to the nearest oncoming vehicle, counting any that's just leaving a pullout or the
// road, or else to the end of the road.
fn empty_road(plan: Scenario, passer: Body, oncoming: Change) -> F64 {
  length = plan.length_m()
  var nearest = length
  for other, was in oncoming.before {
    is_coming = was.state is not :aside or oncoming.after[other].is_on_road()
    if is_coming and length - was.rear > passer.rear { nearest = min(nearest, length - was.front) }
  }

  nearest - passer.front
}

fn described_sight(plan: Scenario, direction: Direction, position: F64) -> F64 {
  sections = if direction is :outbound { plan.road } else { plan.road.reversed() }
  var sight = F64.infinity(), start = 0.0
  for section in sections {
    end = start + section.length_m
    if position < end {
      sight = min(sight, max(start - position, 0.0) + section.sight_m)
    }

    start = end
  }

  sight
}
