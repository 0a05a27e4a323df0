// How fast a driver goes with something ahead.
import ./units { metre, second }

// Ordinary braking, of 2 m/s².
pub const braking = 500

// The gap that's left between two vehicles at rest.
pub const standing_gap = 2 * metre

// What a driver has to stay behind. `gap` runs from their front bumper to its rear one.
pub data Obstacle { gap: Int, speed: Int }

pub fn braking_distance(speed: Int) -> Int { speed * speed / (2 * braking) }

// The highest speed from which ordinary braking gets down to `final_speed` within `distance`, if it
// begins after `delay_ms`.
pub fn approach_speed(distance: Int, final_speed: Int, delay_ms: Int = 0) -> Int {
  lag = braking * delay_ms * second / 1000
  room = final_speed * final_speed + 2 * braking * distance
  if room <= 0 { 0 } else { (lag * lag + room).isqrt() - lag }
}

// One obstacle that stands for both. It's as near as either, and could stop as soon as either.
pub fn Obstacle.together_with(self, other: Obstacle) -> Obstacle {
  gap = min(@gap, other.gap)
  speed = min(approach_speed(@gap - gap, @speed), approach_speed(other.gap - gap, other.speed))
  Obstacle { gap, speed }
}

// The speed that leaves a driver their own gap, in time, even if the obstacle brakes. This is the
// safe speed of Gipps's and Krauss's car-following models.
pub fn Obstacle.comfortable_speed(self, gap_ms: Int) -> Int {
  room = @gap - standing_gap
  if room <= 0 { 0 } else { min(approach_speed(room, @speed, gap_ms), room) }
}

// The most that a driver will do next tick. One who finds the gap too short drops back with
// ordinary braking, and brakes harder only to avoid a collision.
pub fn Obstacle.following_speed(self, speed: Int, gap_ms: Int) -> Int {
  // Nobody drives into the vehicle ahead, even if it stops dead.
  claim result <= max(@gap - standing_gap, 0)

  // The obstacle has already made this tick's move, so the driver's own will use a tick of the gap.
  tick_ms = 1000 / second
  min(@comfortable_speed(tick_ms), max(@comfortable_speed(tick_ms + gap_ms), speed - braking))
}

test "a driver settles at their own gap" {
  gap_ms = each(800, 1500, 3000)
  leader_speed = 10 * metre / second
  var gap = 300 * metre, speed = 2 * leader_speed
  for _ in 0..400 {
    gap += leader_speed
    speed =
      min(Obstacle { gap, speed: leader_speed }.following_speed(speed, gap_ms), 2 * leader_speed)
    gap -= speed
  }

  expect speed == leader_speed
  expect (gap - standing_gap - 10 * gap_ms).abs() < metre / 10
}

test "a driver stops just short of a standing vehicle, with ordinary braking" {
  var gap = 200 * metre, speed = units.from_kmh(80.0)
  while speed > 0 {
    next = min(Obstacle { gap, speed: 0 }.following_speed(speed, 1500), speed)
    expect speed - next <= braking
    speed = next
    gap -= speed
  }

  expect standing_gap <= gap < standing_gap + metre / 10
}

test "two obstacles slow a driver as much as the worse one does, and no more" {
  passer = Obstacle { gap: 12 * metre, speed: 6 * metre }
  tractor = Obstacle { gap: each(20, 40, 80) * metre, speed: metre }
  worse = min(passer.comfortable_speed(1000), tractor.comfortable_speed(1000))
  expect worse - 1 <= passer.together_with(tractor).comfortable_speed(1000) <= worse
}
