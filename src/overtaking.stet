// Whether there's enough visible clear road to overtake.
//
// A driver works out the whole pass before pulling out, and then keeps to it. Those being passed
// don't speed up, so a pass that was safe to start is safe to finish.
import ./following { Obstacle }
import ./road { Road, top_pace }
import ./units { metre, second }
import ./vehicles { Kind }

// The time to spare between moving back in and meeting anyone.
const spare_ticks = 2 * second

// Nobody would choose to stay on the wrong side for longer.
const longest_pass = 20 * second

// What a driver who'd like to overtake can see. Distances are from their front bumper.
pub data View {
  position: Int,
  speed: Size,
  target: Int,  // to the front of the furthest vehicle that they'd pass
  target_speed: Size,
  beyond: Obstacle?,  // the next vehicle after that one
  oncoming: Int?,     // to the nearest oncoming vehicle, which is negative if it's alongside
}

pub type Pass {
  pub readonly speeds: List<Size>,  // one for each tick on the wrong side of the road
  pub readonly needed: Int,         // its own road, and what oncoming traffic could cover
  pub readonly clear: Int,          // the road that could be seen to be clear
}
  claim @needed <= @clear

// The length of the pass, what someone oncoming at `top_speed` covers meanwhile, and what both of
// them cover in two seconds more.
pub spec fn Pass.closing_distance(self, top_speed: Int) -> Int {
  @speeds.sum() + top_speed * @speeds.size + ((@speeds.last() else 0) + top_speed) * 2 * second
}

// Returns none if the driver should stay where they are.
pub fn plan(way: Road, kind: Kind, view: View) -> Pass? {
  // The pass takes the driver right past, even if the other keeps up their speed.
  claim if result is some(pass) {
    pass.speeds.sum() - kind.length > view.target + view.target_speed * pass.speeds.size
  }

  // Someone who's just out of sight, and coming as fast as anyone drives, is still two seconds away
  // when the pass ends. So is anyone who's in sight.
  claim if result is some(pass) {
    closing = pass.closing_distance(way.top_speed)
    closing <= way.sight(view.position)
      and if view.oncoming is some(distance) { closing <= distance }
  }

  // There's room to move back in, even if the next vehicle ahead stops dead.
  claim if result is some(pass) and view.beyond is some(next) { pass.speeds.sum() < next.gap }

  // The record never makes a pass look shorter than it is, and none takes over 20 seconds.
  claim if result is some(pass) {
    pass.closing_distance(way.top_speed) <= pass.needed and pass.speeds.size <= 20 * second
  }

  // It keeps to the top speed that drivers in the other direction count on.
  claim if result is some(pass) {
    every each in pass.speeds { each <= way.top_speed }
  }

  sight = way.sight(view.position)
  clear = min(sight, view.oncoming else sight)

  // The driver moves back in a second ahead of the target.
  to_gain = view.target + kind.length + max(view.target_speed * second, 5 * metre)
  var speeds = List<Size>(), speed = view.speed, distance = 0
  loop {
    invariant distance == speeds.sum() and speed == (speeds.last() else view.speed)

    needed = distance + way.top_speed * speeds.size + (speed + way.top_speed) * spare_ticks
    if needed > clear or speeds.size > longest_pass { return none }
    if distance - view.target_speed * speeds.size >= to_gain {
      if view.beyond is some(next) and not has_room_behind(next, distance, speed) { return none }
      return Pass { speeds, needed, clear }
    }

    // Nobody overtakes into a bend or a hill that would slow them down.
    faster = way.free_speed(kind, top_pace, view.position + distance, speed)
    if faster < speed { return none }
    speed = faster
    speeds.push(speed)
    distance += speed
  }
}

fn has_room_behind(next: Obstacle, distance: Int, speed: Int) -> Bool {
  gap = next.gap - distance
  gap > 0 and Obstacle { gap, speed: next.speed }.comfortable_speed(0) >= speed
}
