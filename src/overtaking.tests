import ./samples { climb }
import ./scenario { Section }

// A car is 17 m behind a camper, and both are doing 36 km/h.
const behind_camper = View {
  position: 100 * metre,
  speed: 5 * metre,
  target: 24 * metre,
  target_speed: 5 * metre,
  beyond: none,
  oncoming: none,
}

fn try_on_climb(sight_m: F64, view: View) -> Pass? {
  plan(Road(climb(sight_m), :outbound), :car, view)
}

// The car has 38.5 m to gain, which at 1.6 m/s² takes 7 s and 112 m. Oncoming traffic at 88 km/h
// covers 171 m in that time, and in the 2 s to spare the two would close by 91 m more.
test "a pass needs the sight that a calculation by hand gives" {
  pass = try_on_climb(375.0, behind_camper) else panic("refused")
  expect pass.speeds.size == 7 * second and pass.speeds.sum() == 112 * metre
  expect try_on_climb(374.0, behind_camper) is none
}

test "oncoming traffic counts, however good the view" {
  expect try_on_climb(900.0, View { ..behind_camper, oncoming: 375 * metre }) is not none
  expect try_on_climb(900.0, View { ..behind_camper, oncoming: each(374, 0, -3) * metre }) is none
}

test "there has to be room to move back in" {
  near = Obstacle { gap: 150 * metre, speed: 5 * metre }
  expect try_on_climb(900.0, View { ..behind_camper, beyond: near }) is none
  far = Obstacle { ..near, gap: 250 * metre }
  expect try_on_climb(900.0, View { ..behind_camper, beyond: far }) is not none
}

test "nobody overtakes off the end of the road, or into an open hairpin" {
  expect try_on_climb(900.0, View { ..behind_camper, position: 1700 * metre }) is none
  hairpin = samples.bare([
    Section { length_m: 180.0, sight_m: 900.0 },
    Section { length_m: 60.0, sight_m: 900.0, turn_degrees: 180.0 },
    Section { length_m: 900.0, sight_m: 900.0 },
  ])

  expect plan(Road(hairpin, :outbound), :car, behind_camper) is none
}

test "nobody overtakes into a bend that would slow them even a little" {
  (turn_degrees, is_allowed) = each((20.0, true), (40.0, false))
  bend = samples.bare([
    Section { length_m: 190.0, sight_m: 900.0 },
    Section { length_m: 70.0, sight_m: 900.0, turn_degrees },
    Section { length_m: 900.0, sight_m: 900.0 },
  ])

  expect (plan(Road(bend, :outbound), :car, behind_camper) is not none) == is_allowed
}
