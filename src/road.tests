import ./samples
import ./units { metre }

fn straight_then_hairpin(direction: Direction) -> Road {
  plan = samples.bare([
    Section { length_m: 1000.0, sight_m: 600.0, grade_percent: 8.0 },
    Section { length_m: 50.0, sight_m: 30.0, turn_degrees: 180.0 },
    Section { length_m: 450.0, sight_m: 400.0 },
  ])

  Road(plan, direction)
}

test "sight closes in toward a blind bend and the end of the road" {
  up = straight_then_hairpin(:outbound)
  expect [0, 800, 1000, 1049, 1050, 1400].map(at => up.sight(at * metre) / metre)
    == [600, 230, 30, 30, 400, 100]
  down = straight_then_hairpin(:inbound)
  expect [0, 400, 500, 1200].map(at => down.sight(at * metre) / metre) == [400, 80, 600, 300]
}

test "a climb one way is a descent the other" {
  expect straight_then_hairpin(:outbound).cruising_speed(:camper, 100, 500 * metre)
    == Kind.camper.hill_speed(8.0, 80.0)
  expect straight_then_hairpin(:inbound).cruising_speed(:camper, 100, 1000 * metre)
    == Kind.camper.hill_speed(-8.0, 80.0)
}

test "a car brakes before a hairpin, and picks up speed after it" {
  road = straight_then_hairpin(:outbound)
  var position = 0, speed = units.from_kmh(80.0)
  while position < road.length {
    next = road.free_speed(:car, 100, position, speed)
    expect speed - next < following.braking * 5 / 4
    if 1000 * metre <= position < 1050 * metre { expect next < units.from_kmh(25.0) }
    speed = next
    position += speed
  }

  expect speed == units.from_kmh(80.0)
}
