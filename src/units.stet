// The simulation uses whole numbers, so that its rules can be proved and its runs repeat exactly.
// A distance is in millimetres, a time in ticks, and a speed in millimetres a tick.

pub const metre = 1000
pub const second = 2

fn nearest(value: F64) -> Int {
  value.round().to_int() else panic("the input's ranges bound this")
}

pub fn from_metres(metres: F64) -> Int { nearest(metres * F64(metre)) }
pub fn from_seconds(seconds: F64) -> Int { nearest(seconds * F64(second)) }
pub fn from_kmh(kmh: F64) -> Int { from_metres(kmh / 3.6 / F64(second)) }
pub fn milliseconds(seconds: F64) -> Int { nearest(seconds * 1000.0) }

pub proof fn from_kmh_keeps_order(low: F64, high: F64) {
  require 0.0 <= low <= high <= 1000.0
  claim from_kmh(low) <= from_kmh(high)

  prove low / 3.6 <= high / 3.6

  (low_m, high_m) = (low / 3.6 / F64(second), high / 3.6 / F64(second))
  prove low_m <= high_m
  prove low_m * F64(metre) <= high_m * F64(metre)
  prove (low_m * F64(metre)).round() <= (high_m * F64(metre)).round()
}

pub fn to_metres(distance: Int) -> F64 { F64(distance) / F64(metre) }
pub fn to_seconds(ticks: Int) -> F64 { F64(ticks) / F64(second) }

expect from_kmh(36.0) * second == 10 * metre
expect to_seconds(from_seconds(1.5)) == 1.5 and to_metres(from_metres(4.5)) == 4.5
