// Who overtakes whom. The overtaking module decides whether it's safe.
part of stream

// Nobody passes more than this many vehicles in one go.
const most_passed_at_once = 2

// Nobody overtakes to gain less than this.
const worthwhile_gain = units.from_kmh(10.0)

// A pass that's under way.
data Overtake {
  vehicle: Int,
  passed: List<Int>,
  pass: Pass,
  start: Int,  // The pass counts on the road from `start` to `end` staying clear.
  end: Int,
  ticks_done: Int = 0,
}

fn Stream.is_overtaking(self, vehicle: Int) -> Bool { @lane.whereabouts[vehicle] is :overtaking }

fn Stream.is_being_overtaken(self, vehicle: Int) -> Bool {
  @overtakes.any(overtake => overtake.passed.has(vehicle))
}

fn Stream.is_in_a_pass(self, vehicle: Int) -> Bool {
  @is_overtaking(vehicle) or @is_being_overtaken(vehicle)
}

// Whether any pass counts on some of this piece of road staying clear.
fn Stream.has_pass_over(self, start: Int, end: Int) -> Bool {
  @overtakes.any(overtake => overtake.start <= end and start <= overtake.end)
}

fn Stream.cruising_speed(self, vehicle: Int) -> Int {
  @road.cruising_speed(@drivers[vehicle].kind, @drivers[vehicle].pace, @front(vehicle))
}

// Whether all the road that this pass needs is in the driver's sight, with no oncoming vehicle on
// it or alongside.
spec fn Stream.has_clear_road(self, vehicle: Int, pass: Pass, oncoming: Stream) -> Bool {
  needed = pass.closing_distance(@road.top_speed)
  needed <= @road.sight(@front(vehicle))
    and @is_empty_for(needed, vehicle, oncoming)
    and @is_clear_of_finished(vehicle, oncoming)
}

spec fn Stream.is_empty_for(self, distance: Int, vehicle: Int, oncoming: Stream) -> Bool {
  every other in oncoming.lane.order {
    @rear(vehicle) + oncoming.rear(other) >= @road.length
      or @front(vehicle) + distance + oncoming.front(other) <= @road.length
  }
}

// A trip ends at the front bumper, so the rest of the vehicle may still be on the road.
spec fn Stream.is_clear_of_finished(self, vehicle: Int, oncoming: Stream) -> Bool {
  every other, state in oncoming.lane.whereabouts {
    if state is :finished and oncoming.drivers.get(other) is some(driver) {
      @rear(vehicle) + oncoming.lane.positions[other] - driver.kind.length >= oncoming.lane.length
    }
  }
}

// Whether the driver ends up wholly in front of the other, even if that one keeps up their speed.
spec fn Stream.gets_past(self, overtake: Overtake, other: Int) -> Bool {
  speeds = overtake.pass.speeds
  @rear(overtake.vehicle) + speeds.sum() > @front(other) + @trips[other].speed * speeds.size
}

fn Stream.start_overtakes(edit self, oncoming: Stream, tick: Int) {
  // Nobody starts overtaking without enough visible clear road.
  claim before Lane.pull_out(own_lane, place, pass, _) {
    (old self).has_clear_road(own_lane.order[place], pass, oncoming)
  }

  for place in 1..@lane.order.size {
    overtake = @chance_to_overtake(place, oncoming) else continue
    @lane.pull_out(place, overtake.pass, tick)
    @overtakes.push(overtake)
  }
}

fn Stream.chance_to_overtake(self, place: Int, oncoming: Stream) -> Overtake? {
  claim if result is some(overtake) {
    overtake.vehicle == @lane.order[place]
      and @has_clear_road(overtake.vehicle, overtake.pass, oncoming)
  }

  // A pass can't be broken off, so it would carry a driver beyond a pullout that's waiting for
  // them.
  claim if result is some(overtake) { not @bays.any(bay => bay.signalling.has(overtake.vehicle)) }

  // The road that it needs is kept for the pass, so that nobody comes out of a pullout on to it.
  claim if result is some(overtake) {
    overtake.start <= @rear(overtake.vehicle)
      and overtake.end >= @front(overtake.vehicle) + overtake.pass.closing_distance(@road.top_speed)
  }

  // The pass gets right past the next one or two vehicles, which aren't part of any other pass, and
  // ends short of where the one beyond them is now.
  claim if result is some(overtake) {
    first = place - overtake.passed.size
    end = @front(overtake.vehicle) + overtake.pass.speeds.sum()
    max(place - 2, 0) <= first < place
      and overtake.passed == @lane.order[first..place]
      and overtake.passed.all(other => not @is_in_a_pass(other) and @gets_past(overtake, other))
      and @has_room(first, end, 0)
  }

  vehicle = @lane.order[place]
  if not @is_close_behind(place) or @is_in_a_pass(vehicle) { return none }
  if @bay_signalled(vehicle) is not none { return none }

  // This near the start, the tail of someone who has just finished could still be alongside.
  if @rear(vehicle) < vehicles.max_length { return none }

  position = @front(vehicle)
  slow = @cruising_speed(vehicle) - worthwhile_gain
  var target_speed = 0
  for target_place in reverse max(place - most_passed_at_once, 0)..place {
    invariant every other in @lane.order[target_place..place] {
      @trips[other].speed <= target_speed and not @is_in_a_pass(other)
    }

    target = @lane.order[target_place]
    target_speed = max(target_speed, @trips[target].speed)
    if target_speed > slow or @cruising_speed(target) > slow or @is_in_a_pass(target) {
      return none
    }

    view = View {
      position,
      speed: @trips[vehicle].speed,
      target: @front(target) - position,
      target_speed,
      beyond: @obstacle(target_place, position),
      oncoming: @distance_to_oncoming(vehicle, oncoming),
    }

    pass = overtaking.plan(@road, @drivers[vehicle].kind, view) else continue
    passed = copy @lane.order[target_place..place]
    return Overtake { vehicle, passed, start: @rear(vehicle), end: position + pass.needed, pass }
  }

  none
}

// The distance to the first oncoming vehicle that hasn't gone completely by.
fn Stream.distance_to_oncoming(self, vehicle: Int, oncoming: Stream) -> Int? {
  claim every other in oncoming.lane.order {
    @rear(vehicle) + oncoming.rear(other) >= @road.length
      or (result is some(distance)
        and @front(vehicle) + distance + oncoming.front(other) <= @road.length)
  }

  nearest = try oncoming.lane.order.first_where(
    other => @road.length - oncoming.rear(other) > @rear(vehicle)
  )
  @road.length - oncoming.front(nearest) - @front(vehicle)
}

// Makes the next move of the pass that the driver planned.
fn Stream.continue_overtake(edit self, place: Int, tick: Int) {
  spec passer = old @lane.order[place]
  claim if (old @overtakes).find_where(each => each.vehicle == passer) is some(listed) {
    planned = (old @overtakes)[listed]
    @front(passer) == old @front(passer) + planned.pass.speeds[planned.ticks_done]
  }

  vehicle = @lane.order[place]
  index = @overtakes.find_where(each => each.vehicle == vehicle) else panic("each pass is listed")
  edit overtake = @overtakes[index]
  speed = overtake.pass.speeds[overtake.ticks_done]
  overtake.ticks_done += 1
  is_done = overtake.ticks_done == overtake.pass.speeds.size

  to = @front(vehicle) + speed
  var new_place = place
  while new_place > 0 and @lane.position_at(new_place - 1) < to {
    invariant new_place < @lane.order.size and @lane.order[new_place] == vehicle

    @lane.overtake(new_place, tick)
    new_place -= 1
  }

  @trips[vehicle].speed = speed
  @lane.drive(new_place, to)
  if is_done {
    @lane.move_back(vehicle, tick)
    _ = @overtakes.remove(index)
  }
}
