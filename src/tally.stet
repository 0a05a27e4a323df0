// What a day, or several, added up to.
import ./simulation { Simulation }
import ./stream { Stream }
import ./units

// Time is lost against the same driver's trip on an empty road.
pub data Loss { trips: Int = 0, ticks: Int = 0 }

pub data Tally {
  cars: Loss = Loss {},
  slow_vehicles: Loss = Loss {},
  queued_ticks: Int = 0,
  longest_queue: Int = 0,
  overtakes: Int = 0,
  stops: Int = 0,
}

fn Loss.plus(self, other: Loss) -> Loss {
  Loss { trips: @trips + other.trips, ticks: @ticks + other.ticks }
}

fn average_seconds(ticks: Int, trips: Int) -> F64 {
  if trips == 0 { 0.0 } else { units.to_seconds(ticks) / F64(trips) }
}

pub fn Loss.seconds_each(self) -> F64 { average_seconds(@ticks, @trips) }

pub fn Tally.everyone(self) -> Loss { @cars.plus(@slow_vehicles) }

pub fn Tally.queued_seconds_each(self) -> F64 { average_seconds(@queued_ticks, @everyone().trips) }

pub spec fn Tally.is_total_of(self, parts: [Tally]) -> Bool {
  @cars.trips == parts.sum(each => each.cars.trips)
    and @cars.ticks == parts.sum(each => each.cars.ticks)
    and @slow_vehicles.trips == parts.sum(each => each.slow_vehicles.trips)
    and @slow_vehicles.ticks == parts.sum(each => each.slow_vehicles.ticks)
    and @queued_ticks == parts.sum(each => each.queued_ticks)
    and @overtakes == parts.sum(each => each.overtakes)
    and @stops == parts.sum(each => each.stops)
    and parts.all(each => each.longest_queue <= @longest_queue)
    and (@longest_queue == 0 or parts.any(each => each.longest_queue == @longest_queue))
}

pub fn sum(tallies: [Tally]) -> Tally {
  claim result.is_total_of(tallies)

  var total = Tally {}
  for tally in tallies {
    total.cars = total.cars.plus(tally.cars)
    total.slow_vehicles = total.slow_vehicles.plus(tally.slow_vehicles)
    total.queued_ticks += tally.queued_ticks
    total.longest_queue = max(total.longest_queue, tally.longest_queue)
    total.overtakes += tally.overtakes
    total.stops += tally.stops
  }

  total
}

pub fn of_day(traffic: Simulation) -> Tally {
  sum([of_stream(traffic.outbound), of_stream(traffic.inbound)])
}

fn of_stream(traffic: Stream) -> Tally {
  events = traffic.lane.events
  var tally = Tally {
    queued_ticks: traffic.trips.sum(trip => trip.queued_ticks),
    longest_queue: traffic.longest_queue,
    overtakes: events.count(event => event.action is :overtook(_)),
    stops: events.count(event => event.action is :pulled_in(_)),
  }

  for event in events {
    if event.action is not :finished { continue }
    driver = traffic.drivers[event.vehicle]
    edit loss = if driver.kind is :car { tally.cars } else { tally.slow_vehicles }
    loss.trips += 1
    loss.ticks += event.tick - driver.arrival - driver.alone_ticks
  }

  tally
}
