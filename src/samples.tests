// Roads that several modules' tests share.
import ./scenario { Scenario, Section, Traffic }

const example_source: Str = embed "../examples/larch-pass.json"

// The example, with fewer and shorter days.
pub fn larch_pass(minutes: Int = 10, days: Int = 1) -> Scenario {
  var plan = scenario.parse(example_source) catch e { panic("{e.message}") }
  plan.traffic.minutes = minutes
  plan.traffic.days = days
  plan
}

// A road with no traffic and no sites, and a limit of 80 km/h.
pub fn bare(sections: [Section]) -> Scenario {
  Scenario { name: "Test", speed_limit_kmh: 80.0, road: sections, traffic: Traffic {}, sites: [] }
}
