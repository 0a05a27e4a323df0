// Roads and drivers that several modules' tests share.
import random
import ./drivers { Driver }
import ./road { Road }
import ./scenario {
  Direction, Flow, GapRange, HoursAYear, Period, QueueRange, Scenario, Section, Site, Traffic,
}
import ./study { Outcome, Trial }
import ./tally { Loss, Tally }
import ./units { metre, second }
import ./vehicles { Kind }

const example_source: Str = embed "../examples/larch-pass.json"
const yearly_source: Str = embed "../examples/mill-hill.json"

// The example, with fewer and shorter days.
pub fn larch_pass(minutes: Int = 10, days: Int = 1) -> Scenario {
  var plan = scenario.parse(example_source) catch e { panic("{e.message}") }
  plan.traffic.minutes = minutes
  plan.traffic.days = days
  plan
}

// The example with periods, where visitors drive up in the morning and down in the evening.
pub fn mill_hill() -> Scenario {
  scenario.parse(yearly_source) catch e { panic("{e.message}") }
}

// That road with periods of these names and hours, each simulated for one hour. So 7,200 ticks lost
// in a period come to its hours a year.
pub fn with_periods(periods: [(Str, Int)]) -> Scenario {
  listed = periods.map(((name, hours_a_year)) => Period { name, hours_a_year })
  Scenario { ..mill_hill(), traffic: Traffic { periods: listed, minutes: 60, days: 1 } }
}

// Made-up results. `tallies` has each day of the plan's first or only period, then each day of the
// next, and so on.
pub fn trial_from(plan: Scenario, built: [Int], tallies: [Tally]) -> Trial {
  hours: List<HoursAYear> = match plan.periods() {
    none => [1]
    some(periods) => periods.map(period => period.hours_a_year)
  }

  expect tallies.size % hours.size == 0
  day_count = tallies.size / hours.size
  outcomes = List.filled_by(hours.size, period => {
    days = tallies[period * day_count..(period + 1) * day_count]
    Outcome { hours_a_year: hours[period], days, total: tally.sum(days) }
  })

  Trial { built, outcomes }
}

// The same, where on each day ten cars lose these ticks between them, and each site is used once.
pub fn trial(plan: Scenario, built: [Int], lost_ticks: [Int]) -> Trial {
  tallies = lost_ticks.map(ticks => Tally { cars: Loss { trips: 10, ticks }, stops: built.size })
  trial_from(plan, built, tallies)
}

// A road with no traffic and no sites, and a limit of 80 km/h.
pub fn bare(sections: [Section]) -> Scenario {
  Scenario { name: "Test", speed_limit_kmh: 80.0, road: sections, traffic: Traffic {}, sites: [] }
}

// A straight climb of 2 km, which a camper takes at 35 km/h.
pub fn climb(sight_m: F64) -> Scenario {
  bare([Section { length_m: 2000.0, grade_percent: 9.0, sight_m }])
}

pub const halfway = Site { name: "Halfway", at_m: 1000.0, direction: :outbound }

// That climb with one site, and too little sight to overtake.
pub fn blind_climb_with(site: Site) -> Scenario { Scenario { ..climb(100.0), sites: [site] } }

// Typical drivers, who arrive at even intervals and pull aside for a queue of two.
pub fn convoy(
  plan: Scenario,
  kinds: [Kind],
  seconds_apart: Int = 4,
  direction: Direction = :outbound,
) -> List<Driver> {
  way = Road(plan, direction)
  List.filled_by(kinds.size, index => Driver {
    arrival: index * seconds_apart * second,
    kind: kinds[index],
    pace: 100,
    gap_ms: 1500,
    pull_aside_queue: 2,
    alone_ticks: drivers.time_alone(way, kinds[index], 100),
  })
}

// A road with open straights, blind bends, pullouts on both sides and many slow vehicles.
pub fn random_road(seed: Int) -> Scenario {
  var rng = random.new(seed)
  var plan = bare(List.filled_by(rng.between(1, 5), _ => Section {
    length_m: F64(rng.between(140, 800)),
    sight_m: F64(rng.between(20, 1500)),
    grade_percent: F64(rng.between(-20, 20)),
    turn_degrees: if rng.chance(0.3) { F64(rng.between(-360, 360)) } else { 0.0 },
  }))

  flows = List.filled_by(2, _ => Flow {
    cars: F64(rng.between(0, 25).pow(2)),
    campers: F64(rng.between(0, 60)),
    lorries: F64(rng.between(0, 40)),
    tractors: F64(rng.between(0, 30)),
  })

  plan.speed_limit_kmh = F64(rng.between(30, 120))
  plan.traffic = Traffic {
    outbound: flows[0],
    inbound: flows[1],
    minutes: 4,
    days: 1,
    seed,
    gap_seconds: GapRange { min: 0.5, max: 3.0 },
    pull_aside_queue: QueueRange { min: 1, max: 2 },
  }

  for slot in 0..units.from_metres(plan.length_m()) / (70 * metre) {
    for direction in Direction.all {
      site = Site { name: "Site", at_m: F64(35 + 70 * slot), direction, spaces: rng.between(1, 3) }
      if rng.chance(0.15) { plan.sites.push(Site { ..site, exists: true }) }
    }
  }

  plan
}

// A random road over two days, and the sites to build on it. Of every three sites, one is built,
// one exists already, and one stays a candidate.
pub fn random_proposal(seed: Int) -> (Scenario, List<Int>) {
  var plan = random_road(seed), built = List<Int>()
  plan.traffic.days = 2
  for index, edit site in plan.sites {
    site.name = "Site {index}"
    site.exists = index % 3 == 1
    if index % 3 == 0 { built.push(index) }
  }

  (plan, built)
}
