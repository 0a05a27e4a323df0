import ./overtaking { View }
import ./road { Road }
import ./samples

test "an overtake and a pullout stop are recorded as they change the order" {
  view = View { position: 0, speed: 0, target: 10, target_speed: 0, beyond: none, oncoming: none }
  pass = overtaking.plan(Road(samples.climb(900.0), :outbound), :car, view) else panic("refused")
  var lane = Lane(100)
  for place in 0..3 {
    lane.enter(place)
    lane.drive(place, 30 - 10 * place)
  }

  lane.pull_out(2, pass, 4)
  lane.overtake(2, 5)
  lane.move_back(2, 5)
  expect lane.order == [0, 2, 1]
  lane.pull_in(0, 7, 6)
  lane.roll(0, 5)
  lane.drive(0, 100)
  lane.rejoin(0, 1, 8)
  expect lane.order == [2, 0, 1]
  lane.finish(9)
  expect lane.events[3..] == [
    Event { tick: 4, vehicle: 2, position: 10, action: :pulled_out(pass.needed, 900_000) },
    Event { tick: 5, vehicle: 2, position: 20, action: :overtook(1) },
    Event { tick: 5, vehicle: 2, position: 20, action: :moved_back },
    Event { tick: 6, vehicle: 0, position: 30, action: :pulled_in(7) },
    Event { tick: 8, vehicle: 0, position: 35, action: :rejoined(2) },
    Event { tick: 9, vehicle: 2, position: 100, action: :finished },
  ]
}
