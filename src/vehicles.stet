// What each kind of vehicle can do.
import ./scenario { SpeedLimit }
import ./units

// `acceleration` is in millimetres a tick, each tick, so 250 is 1 m/s². `watts_per_kg` is the power
// that the driver will use on a climb, and `grip` is how hard they'll corner, in m/s².
pub table Kind | length: Int | acceleration: Int | top_kmh: F64 | watts_per_kg: F64 | grip: F64 {
  car          | 4_500       | 400               | 200.0        | 32.0              | 2.6
  camper       | 7_000       | 200               | 70.0         | 10.0              | 1.4
  lorry        | 12_000      | 150               | 70.0         | 8.5               | 1.3
  tractor      | 5_000       | 200               | 30.0         | 8.0               | 1.4
}

pub const max_length = Kind.lorry.length

pub fn Kind.noun(self) -> Str {
  if self is :camper { "camper van" } else { @name }
}

const gravity = 9.81
const rolling_resistance = 0.015

// A driver goes down a hill in about the gear that would climb it, and so only this much faster.
const descent_factor = 1.3

// The speed that a typical driver settles at on a straight road with this grade.
pub fn Kind.hill_speed(self, grade_percent: F64, limit_kmh: F64) -> Int {
  climb_kmh = 3.6 * @watts_per_kg / (gravity * (grade_percent.abs() / 100.0 + rolling_resistance))
  hill_kmh = if grade_percent < 0.0 { climb_kmh * descent_factor } else { climb_kmh }
  units.from_kmh(min(hill_kmh, min(@top_kmh, limit_kmh)))
}

// The speed at which a typical driver takes a bend. A straight has an infinite radius.
pub fn Kind.bend_speed(self, radius_m: F64, limit_kmh: SpeedLimit) -> Int {
  require radius_m >= 0.0

  claim result <= units.from_kmh(limit_kmh)

  kmh = min(3.6 * (@grip * radius_m).sqrt(), limit_kmh)
  proof units.from_kmh_keeps_order(kmh, limit_kmh)
  units.from_kmh(kmh)
}

test "a hill slows a camper, more going up than down, but not a car" {
  expect Kind.car.hill_speed(9.0, 80.0) == units.from_kmh(80.0)
  expect Kind.camper.hill_speed(9.0, 80.0)
    < units.from_kmh(40.0)
    < Kind.camper.hill_speed(-9.0, 80.0)
  expect Kind.camper.hill_speed(0.0, 80.0) == units.from_kmh(70.0)
}

test "a hairpin slows a car, and a straight doesn't" {
  expect Kind.car.bend_speed(15.0, 80.0) < units.from_kmh(25.0)
  expect Kind.car.bend_speed(F64.infinity(), 80.0) == units.from_kmh(80.0)
}
