// The traffic in one direction: what its drivers see, and what they do about it each tick.
part passing, pullouts

import ./drivers { Driver, is_clearly_more }
import ./following { Obstacle, standing_gap }
import ./lane { Lane }
import ./overtaking { Pass, View }
import ./road { Road }
import ./scenario { Direction, Scenario }
import ./units { metre, second }
import ./vehicles

pub data Trip {
  speed: Int,
  held_up_by: Int? = none,  // the slow vehicle whose queue this one is in
  queued_ticks: Int = 0,
  holding_ticks: Int = 0,  // all the time that others have spent in this one's queue
}

pub type Stream {
  pub readonly road: Road,
  pub readonly drivers: List<Driver>,
  pub readonly lane: Lane,
  pub readonly bays: List<Bay>,
  pub readonly trips: List<Trip> = [],  // one for each vehicle that has entered
  pub readonly longest_queue: Int = 0,
  overtakes: List<Overtake> = [],
}

pub fn Stream.new(
  plan: Scenario,
  direction: Direction,
  arrivals: [Driver],
  built: [Int],
) -> Stream {
  way = Road(plan, direction)
  Stream {
    lane: Lane(way.length),
    bays: bays(plan, direction, way.length, built),
    road: way,
    drivers: arrivals,
  }
}

pub fn Stream.is_over(self) -> Bool {
  @lane.whereabouts.size == @drivers.size and @lane.whereabouts.all(state => state is :finished)
}

pub fn Stream.front(self, vehicle: Int) -> Int { @lane.positions[vehicle] }

pub fn Stream.rear(self, vehicle: Int) -> Int {
  // The claims about gaps and clear road all measure by this.
  claim result + @drivers[vehicle].kind.length == @lane.positions[vehicle] == @front(vehicle)

  @front(vehicle) - @drivers[vehicle].kind.length
}

// Lets each driver decide what to start doing, before anyone in either direction moves.
pub fn Stream.decide(edit self, oncoming: Stream, tick: Int) {
  @leave_pullouts(oncoming, tick)
  @start_signalling()
  @start_overtakes(oncoming, tick)
}

// Moves everyone on by one tick.
pub fn Stream.advance(edit self, tick: Int) {
  @roll_parked()

  // Going from the front lets each driver see where the one ahead has got to.
  for place in 0..@lane.order.size {
    if @is_overtaking(@lane.order[place]) {
      @continue_overtake(place, tick)
    } else {
      @follow(place)
    }
  }

  @pull_in(tick)
  while @lane.order.first() is some(first) and @front(first) >= @road.length { @lane.finish(tick) }
  @admit(tick)
  @mark_queues()
}

// What a driver at this place and position has to stay behind. That includes anyone ahead who has
// pulled out, unless this driver is the one being overtaken.
fn Stream.obstacle(self, place: Int, position: Int, is_overtaken: Bool = false) -> Obstacle? {
  claim every next in 0..place {
    if @is_next_in_lane(next, place) {
      result is some(nearest) and position + nearest.gap <= @rear(@lane.order[next])
    }
  }

  var found: Obstacle? = none
  for ahead in reverse @lane.order[..place] {
    if is_overtaken and @is_overtaking(ahead) { continue }

    next = Obstacle { gap: @rear(ahead) - position, speed: @trips[ahead].speed }
    found = if found is some(nearer) { nearer.together_with(next) } else { next }
    if not @is_overtaking(ahead) { break }
  }

  found
}

fn Stream.free_speed(self, vehicle: Int) -> Int {
  driver = @drivers[vehicle]
  @road.free_speed(driver.kind, driver.pace, @front(vehicle), @trips[vehicle].speed)
}

// Whether the place `ahead` has the nearest vehicle in front of `place` that hasn't pulled out.
spec fn Stream.is_next_in_lane(self, ahead: Int, place: Int) -> Bool {
  @lane.whereabouts[@lane.order[ahead]] is not :overtaking
    and every between in ahead + 1..place { @lane.whereabouts[@lane.order[between]] is :overtaking }
}

// Whether a front bumper at this place and position is at least `gap` short of that vehicle.
spec fn Stream.has_room(self, place: Int, position: Int, gap: Int) -> Bool {
  every ahead in 0..place {
    if @is_next_in_lane(ahead, place) { position + gap <= @rear(@lane.order[ahead]) }
  }
}

fn Stream.follow(edit self, place: Int) {
  spec follower = old @lane.order[place]

  // Anyone overtaking in the other direction counts on this.
  claim @front(follower) <= old @front(follower) + @road.top_speed

  // A driver who moves at all stays 2 m short of the next vehicle in their lane.
  claim @front(follower) == old @front(follower)
    or (old self).has_room(place, @front(follower), 2 * metre)

  // One who's being overtaken doesn't speed up.
  claim if (old @overtakes).any(overtake => overtake.passed.has(follower)) {
    @front(follower) - old @front(follower)
      == @trips[follower].speed
      <= (old @trips)[follower].speed
  }

  vehicle = @lane.order[place]
  driver = @drivers[vehicle]
  position = @front(vehicle)
  speed = @trips[vehicle].speed
  var next = @free_speed(vehicle)
  if @bay_signalled(vehicle) is some(bay) {
    next = min(next, @speed_into(bay, bay.parked, vehicle))
  }

  is_overtaken = @is_being_overtaken(vehicle)
  if is_overtaken { next = min(next, speed) }
  if @obstacle(place, position, is_overtaken) is some(ahead) {
    next = min(next, ahead.following_speed(speed, driver.gap_ms))
  }

  @trips[vehicle].speed = next
  @lane.drive(place, position + next)
}

// The next driver comes on once there's room to keep up with the traffic. Any wait counts as part
// of their trip.
fn Stream.admit(edit self, tick: Int) {
  // Nobody comes on before they've arrived, or on top of the last vehicle.
  claim before Lane.enter(own_lane, _) {
    (old @drivers)[old @trips.size].arrival <= tick
      and (old self).has_room(own_lane.order.size, 0, 2 * metre)
  }

  driver = @drivers.get(@trips.size) else return
  if driver.arrival > tick { return }

  var speed = @road.cruising_speed(driver.kind, driver.pace, 0)
  if @obstacle(@lane.order.size, 0) is some(ahead) {
    comfortable = ahead.comfortable_speed(driver.gap_ms)
    if ahead.gap < standing_gap or comfortable < min(speed, ahead.speed) { return }
    speed = min(speed, comfortable)
  }

  @lane.enter(tick)
  @trips.push(Trip { speed })
}

// Whether the driver at this place is up behind the vehicle ahead, give or take the way that a
// queue stretches out of a bend.
fn Stream.is_close_behind(self, place: Int) -> Bool {
  ahead = @lane.order.get(place - 1) else return false
  vehicle = @lane.order[place]
  own_gap = @trips[vehicle].speed * second * @drivers[vehicle].gap_ms / 1000
  @rear(ahead) - @front(vehicle) <= own_gap * 3 / 2 + 15 * metre
}

// Whether a driver would be clearly quicker than the other, where the other is now.
fn Stream.is_quicker_here(self, vehicle: Int, other: Int) -> Bool {
  driver = @drivers[vehicle]
  own_speed = @road.cruising_speed(driver.kind, driver.pace, @front(other))
  is_clearly_more(own_speed, @cruising_speed(other))
}

// A driver is queuing if they're in an unbroken line with a clearly slower vehicle further up it.
// That's one that's slower over the whole road, or else the line's leader, where it is now.
fn Stream.mark_queues(edit self) {
  var leader = @lane.order.first() else return
  var slowest = leader, queue = 0
  for place, vehicle in @lane.order {
    driver = @drivers[vehicle]
    if not @is_close_behind(place) {
      leader = vehicle
      slowest = vehicle
      queue = 0
    }

    if driver.alone_ticks > @drivers[slowest].alone_ticks { slowest = vehicle }

    @trips[vehicle].held_up_by = if driver.is_quicker_than(@drivers[slowest]) {
      slowest
    } else if vehicle != leader and @is_quicker_here(vehicle, leader) {
      leader
    } else {
      none
    }

    if @trips[vehicle].held_up_by is some(cause) {
      @trips[vehicle].queued_ticks += 1
      @trips[cause].holding_ticks += 1
      queue += 1
      @longest_queue = max(@longest_queue, queue)
    }
  }
}

// How many quicker vehicles are in the unbroken line behind this place.
pub fn Stream.queue_behind(self, place: Int) -> Int {
  vehicle = @lane.order[place]
  var queue = 0
  for behind in place + 1..@lane.order.size {
    if not @is_close_behind(behind) { break }

    other = @lane.order[behind]
    if @drivers[other].is_quicker_than(@drivers[vehicle]) or @is_quicker_here(other, vehicle) {
      queue += 1
    }
  }

  queue
}
