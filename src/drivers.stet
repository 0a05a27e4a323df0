// Who arrives, and when. All of the program's chance is here, and none of it depends on the sites.
import random
import ./road { Road, top_pace }
import ./scenario { Direction, Flow, HoursAYear, Scenario, Traffic }
import ./units
import ./vehicles { Kind }

const lowest_pace = 90

pub data Driver {
  arrival: Int,
  kind: Kind,
  pace: Int,
  gap_ms: Int,            // the time gap that they like to leave
  pull_aside_queue: Int,  // how many have to be waiting behind before they use a pullout
  alone_ticks: Int,       // how long their trip would take on an empty road
}

// One day's drivers in each direction, in order of arrival.
pub data Day { outbound: List<Driver>, inbound: List<Driver> }

// The simulated days of one period, and how much of the year they stand for. A description without
// periods has a single sample, whose weight makes no difference.
pub data Sample { days: List<Day>, hours_a_year: HoursAYear = 1 }

pub fn Sample.has_drivers(self) -> Bool {
  @days.any(day => not day.outbound.is_empty() or not day.inbound.is_empty())
}

// Whether two times or speeds differ by enough for a driver to mind.
pub fn is_clearly_more(amount: Int, other: Int) -> Bool { amount * 100 >= other * 115 }

// Whether this driver is clearly quicker than the other, over the whole road.
pub fn Driver.is_quicker_than(self, other: Driver) -> Bool {
  is_clearly_more(other.alone_ticks, @alone_ticks)
}

pub fn time_alone(way: Road, kind: Kind, pace: Int) -> Int {
  var ticks = 0, position = 0, speed = way.cruising_speed(kind, pace, 0)
  while position < way.length {
    speed = way.free_speed(kind, pace, position, speed)
    position += speed
    ticks += 1
  }

  ticks
}

// Has a sample for each period, in order.
pub fn draw_year(plan: Scenario) -> List<Sample> {
  claim if plan.periods() is none { result.size == 1 and result[0].days == draw_days(plan) }

  // Each period has its own hours, and the drivers that it would have as the only traffic.
  claim if plan.periods() is some(periods) { result.size == periods.size }
  claim if plan.periods() is some(periods) {
    every index, period in periods {
      result[index].hours_a_year == period.hours_a_year
        and result[index].days == draw_days(plan.during(period))
    }
  }

  periods = plan.periods() else return [Sample { days: draw_days(plan) }]
  periods.map(period => Sample {
    days: draw_days(plan.during(period)),
    hours_a_year: period.hours_a_year,
  })
}

pub fn draw_days(plan: Scenario) -> List<Day> {
  require plan.periods() is none

  claim result.size == plan.traffic.days

  outbound = Road(plan, :outbound)
  inbound = Road(plan, :inbound)
  List.filled_by(plan.traffic.days, day => Day {
    outbound: draw_arrivals(plan.traffic, outbound, :outbound, day),
    inbound: draw_arrivals(plan.traffic, inbound, :inbound, day),
  })
}

fn per_hour(flow: Flow, kind: Kind) -> F64 {
  match kind {
    :car => flow.cars
    :camper => flow.campers
    :lorry => flow.lorries
    :tractor => flow.tractors
  }
}

// Each kind arrives at random from a stream of its own, so that adding lorries leaves the cars as
// they were.
fn draw_arrivals(traffic: Traffic, way: Road, direction: Direction, day: Int) -> List<Driver> {
  given = if direction is :outbound { traffic.outbound } else { traffic.inbound }
  flow = given else return []
  var drivers = List<Driver>()
  for kind in Kind.all {
    rate = per_hour(flow, kind)
    if rate == 0.0 { continue }

    stream = (day * Direction.all.size + Int(direction)) * Kind.all.size + Int(kind)
    var rng = random.stream(traffic.seed, stream), seconds = 0.0
    loop {
      seconds -= 3600.0 * (1.0 - rng.float()).ln() / rate
      if seconds >= F64(traffic.minutes * 60) { break }
      drivers.push(draw_driver(edit rng, traffic, way, kind, units.from_seconds(seconds)))
    }
  }

  drivers.sort_by_int(driver => driver.arrival)
  drivers
}

fn draw_driver(
  edit rng: random.Rng,
  traffic: Traffic,
  way: Road,
  kind: Kind,
  arrival: Int,
) -> Driver {
  gaps = traffic.gap_seconds
  pace = rng.between(lowest_pace, top_pace)
  Driver {
    arrival,
    kind,
    pace,
    gap_ms: rng.between(units.milliseconds(gaps.min), units.milliseconds(gaps.max)),
    pull_aside_queue: rng.between(traffic.pull_aside_queue.min, traffic.pull_aside_queue.max),
    alone_ticks: time_alone(way, kind, pace),
  }
}
