// Pulling aside for a queue, and coming out again once it has gone by.
part of stream

// A driver makes up their mind within this distance of having to brake for a pullout.
const notice_distance = 100 * metre

// A pullout, in its own direction's positions.
pub data Bay {
  site: Int,  // its index among the scenario's sites
  start: Int,
  end: Int,
  spaces: Int,
  signalling: List<Int> = [],  // those who are on their way in, and have a space waiting
  parked: List<Int> = [],      // from the front
  leaving: Int? = none,        // one who has rejoined, and whose tail isn't out yet
}

// The pullouts in one direction, in the order that drivers meet them: those that exist already, and
// the sites in `built`.
fn bays(plan: Scenario, direction: Direction, length: Int, built: [Int]) -> List<Bay> {
  var found = List<Bay>()
  for index, site in plan.sites {
    if site.direction != direction or not (site.exists or built.has(index)) { continue }

    (near, far) = (units.from_metres(site.start_m()), units.from_metres(site.end_m()))
    (start, end) = if direction is :outbound { (near, far) } else { (length - far, length - near) }
    found.push(Bay { site: index, start, end, spaces: site.spaces })
  }

  found.sorted_by(bay => bay.start)
}

fn Stream.bay_signalled(self, vehicle: Int) -> read Bay? {
  @bays.first_where(bay => bay.signalling.has(vehicle))
}

// What a driver stops behind in a pullout: the last of those ahead of them there, or else its end.
fn Stream.berth(self, bay: Bay, ahead: [Int], vehicle: Int) -> Obstacle {
  last = ahead.last()
    else return Obstacle { gap: bay.end + standing_gap - @front(vehicle), speed: 0 }
  Obstacle { gap: @rear(last) - @front(vehicle), speed: @trips[last].speed }
}

fn Stream.speed_into(self, bay: Bay, ahead: [Int], vehicle: Int) -> Int {
  @berth(bay, ahead, vehicle).following_speed(@trips[vehicle].speed, 0)
}

// A driver who is queuing too isn't the cause of the queue, and stays in it.
fn Stream.will_pull_aside(self, place: Int, bay: Bay) -> Bool {
  vehicle = @lane.order[place]
  trip = @trips[vehicle]
  0 < bay.start - @front(vehicle) <= notice_distance + following.braking_distance(trip.speed)
    and bay.signalling.size + bay.parked.size < bay.spaces
    and trip.held_up_by is none
    and @queue_behind(place) >= @drivers[vehicle].pull_aside_queue
    and @speed_into(bay, bay.parked, vehicle) >= trip.speed - following.braking
    and not @is_overtaking(vehicle)
    and @bay_signalled(vehicle) is none
}

fn Stream.start_signalling(edit self) {
  for index in 0..@bays.size {
    for place, vehicle in @lane.order {
      if @will_pull_aside(place, @bays[index]) { @bays[index].signalling.push(vehicle) }
    }
  }
}

// A vehicle is out of the way once the whole of it is inside the pullout.
fn Stream.pull_in(edit self, tick: Int) {
  for index in 0..@bays.size {
    bay = @bays[index]
    waiting = bay.signalling.find_where(vehicle => @rear(vehicle) >= bay.start) else continue
    vehicle = @bays[index].signalling.remove(waiting)
    place = @lane.order.find(vehicle) else panic("a driver who's signalling is on the road")
    @lane.pull_in(place, @bays[index].site, tick)
    @bays[index].parked.push(vehicle)
    @trips[vehicle].held_up_by = none
  }
}

fn Stream.roll_parked(edit self) {
  for bay in @bays {
    for rank, vehicle in bay.parked {
      var speed = min(@free_speed(vehicle), @speed_into(bay, bay.parked[..rank], vehicle))
      if bay.leaving is some(leaver) { speed = min(speed, @speed_into(bay, [leaver], vehicle)) }
      @trips[vehicle].speed = speed
      @lane.roll(vehicle, speed)
    }
  }
}

fn Stream.leave_pullouts(edit self, oncoming: Stream, tick: Int) {
  for index in 0..@bays.size {
    if @bays[index].leaving is some(leaver) and not @is_beyond(leaver, @bays[index]) { continue }
    @bays[index].leaving = none

    vehicle = @bays[index].parked.first() else continue
    place = @place_to_rejoin(vehicle, oncoming) else continue
    _ = @bays[index].parked.remove(0)
    @bays[index].leaving = vehicle
    @lane.rejoin(vehicle, place, tick)
  }
}

fn Stream.is_beyond(self, vehicle: Int, bay: Bay) -> Bool {
  @rear(vehicle) >= bay.end or @lane.whereabouts[vehicle] is :finished
}

// A driver stops, and then waits until nobody is overtaking nearby and the next driver could
// comfortably slow down for them from cruising speed.
fn Stream.place_to_rejoin(self, vehicle: Int, oncoming: Stream) -> Int? {
  // Nobody comes out on to road that a pass in either direction is counting on.
  claim if result is not none {
    @overtakes.all(pass => @front(vehicle) < pass.start or pass.end < @rear(vehicle))
      and oncoming.overtakes.all(
        pass => pass.end + @front(vehicle) < @road.length
          or pass.start + @rear(vehicle) > @road.length
      )
  }

  // They come out from a full stop, and at least 2 m behind the next vehicle.
  claim if result is some(gap) {
    @trips[vehicle].speed <= 0 and @has_room(gap, @front(vehicle), 2 * metre)
  }

  (front, rear) = (@front(vehicle), @rear(vehicle))
  if @trips[vehicle].speed > 0 or @has_pass_over(rear, front) { return none }
  if oncoming.has_pass_over(@road.length - front, @road.length - rear) { return none }

  place = @lane.order.count(other => @front(other) > front)
  if @obstacle(place, front) is some(ahead) and ahead.gap < standing_gap { return none }
  if @lane.order.get(place) is some(behind) {
    in_the_way = Obstacle { gap: rear - @front(behind), speed: 0 }
    speed = max(@trips[behind].speed, @cruising_speed(behind))
    if in_the_way.comfortable_speed(@drivers[behind].gap_ms) < speed { return none }
  }

  place
}
