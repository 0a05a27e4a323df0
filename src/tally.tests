// A slow count of each figure, from where the vehicles are each tick and without the record.
import ./drivers { Day }
import ./samples
import ./scenario { Direction, Scenario }

// The unbroken lines of traffic, each from its front. A line breaks at a gap of more than one and a
// half times the driver's own, plus 15 m.
fn lines(traffic: Stream) -> List<List<Int>> {
  var found = List<List<Int>>()
  for place, vehicle in traffic.lane.order {
    own_gap = traffic.trips[vehicle].speed * traffic.drivers[vehicle].gap_ms / 500
    if traffic.lane.order.get(place - 1) is some(ahead)
        and traffic.rear(ahead) - traffic.front(vehicle) <= own_gap + own_gap / 2 + 15_000 {
      found[found.size - 1].push(vehicle)
    } else {
      found.push([vehicle])
    }
  }

  found
}

// How many in this line are somewhere behind a driver who'd take 15% longer than them, or would go
// 15% faster than its leader on the leader's piece of road.
fn queue_in(traffic: Stream, line: [Int]) -> Int {
  times = line.map(vehicle => traffic.drivers[vehicle].alone_ticks)
  speeds = line.map(vehicle => {
    driver = traffic.drivers[vehicle]
    traffic.road.cruising_speed(driver.kind, driver.pace, traffic.front(line[0]))
  })

  var queue = 0
  for rank, own in times {
    is_faster_here = 100 * (speeds[rank] - speeds[0]) >= 15 * speeds[0]
    if is_faster_here or times[..rank].any(other => 100 * (other - own) >= 15 * own) { queue += 1 }
  }

  queue
}

fn count_by_hand(plan: Scenario, day: Day) -> Tally {
  var traffic = Simulation(plan, day, []), count = Tally {}
  while not traffic.is_over() {
    before = copy traffic
    traffic.step()
    for direction in Direction.all {
      count_tick(edit count, before.stream(direction), traffic.stream(direction), before.tick)
    }
  }

  count
}

fn count_tick(edit count: Tally, before: Stream, after: Stream, tick: Int) {
  for line in lines(after) {
    expect line.count(vehicle => after.trips[vehicle].held_up_by is not none)
      == queue_in(after, line)
    count.queued_ticks += queue_in(after, line)
    count.longest_queue = max(count.longest_queue, queue_in(after, line))
  }

  for vehicle, was in before.lane.whereabouts {
    now = after.lane.whereabouts[vehicle]
    if was is :overtaking or now is :overtaking {
      ahead = before.lane.order[..before.lane.order.find(vehicle) else 0]
      count.overtakes += ahead.count(other => after.front(other) < after.front(vehicle))
    }

    if now == was { continue }
    if now is :aside {
      expect after.trips[vehicle].held_up_by is none
      count.stops += 1
    }

    if now is :finished {
      driver = after.drivers[vehicle]
      edit loss = if driver.kind is :car { count.cars } else { count.slow_vehicles }
      loss.trips += 1
      loss.ticks += tick - (driver.arrival + driver.alone_ticks)
    }
  }
}

test "a day's figures match a count by hand" {
  plan = samples.random_road(each(0..40))
  day = drivers.draw_days(plan)[0]
  expect of_day(simulation.run(plan, day, [])) == count_by_hand(plan, day)
}
