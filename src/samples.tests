// Roads and drivers that several modules' tests share.
import ./drivers { Driver }
import ./road { Road }
import ./scenario { Direction, Scenario, Section, Traffic }
import ./units { second }
import ./vehicles { Kind }

const example_source: Str = embed "../examples/larch-pass.json"

// The example, with fewer and shorter days.
pub fn larch_pass(minutes: Int = 10, days: Int = 1) -> Scenario {
  var plan = scenario.parse(example_source) catch e { panic("{e.message}") }
  plan.traffic.minutes = minutes
  plan.traffic.days = days
  plan
}

// A road with no traffic and no sites, and a limit of 80 km/h.
pub fn bare(sections: [Section]) -> Scenario {
  Scenario { name: "Test", speed_limit_kmh: 80.0, road: sections, traffic: Traffic {}, sites: [] }
}

// A straight climb of 2 km, which a camper takes at 35 km/h.
pub fn climb(sight_m: F64) -> Scenario {
  bare([Section { length_m: 2000.0, grade_percent: 9.0, sight_m }])
}

// Typical drivers, who arrive at even intervals and pull aside for a queue of two.
pub fn convoy(
  plan: Scenario,
  kinds: [Kind],
  seconds_apart: Int = 4,
  direction: Direction = :outbound,
) -> List<Driver> {
  way = Road(plan, direction)
  List.filled_by(kinds.size, index => Driver {
    arrival: index * seconds_apart * second,
    kind: kinds[index],
    pace: 100,
    gap_ms: 1500,
    pull_aside_queue: 2,
    alone_ticks: drivers.time_alone(way, kinds[index], 100),
  })
}
