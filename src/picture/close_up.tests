import /src/samples { climb }
import ./film { Shot }

fn track(direction: Direction, positions: [F64]) -> Track {
  shots = positions.map(at_m => Shot { at_m, state: :in_lane, is_queuing: false })
  Track { direction, kind: :camper, is_star: true, first_frame: 0, shots }
}

fn camper(direction: Direction) -> Star {
  Star { day: 0, direction, vehicle: 0, kind: :camper, arrival: 0 }
}

test "the view follows the star in either direction, and stops at the ends of the road" {
  (direction, positions) =
    each((Direction.outbound, [0.0, 500.0, 2000.0]), (Direction.inbound, [2000.0, 1500.0, 0.0]))
  plan = climb(100.0)
  expect CloseUp(plan, camper(direction)).left_edges(track(direction, positions), 4)
    == [0.0, 1600.0 - star_x, 6400.0 - panel_width, 6400.0 - panel_width]
}

test "a vehicle is drawn on its own side of the road, and only if it comes into view" {
  var plan = climb(100.0)
  plan.drive_on = each(:left, :right)
  view = CloseUp(plan, camper(:outbound))
  timeline = Timeline { frames: 1, seconds: 1.0, still: 0 }
  oncoming = view.vehicle(track(:inbound, [100.0]), [0.0], timeline) else panic("not drawn")
  expect oncoming.text().contains(if plan.drive_on is :right { "(320,-8.5)" } else { "(320,8.5)" })
  expect view.vehicle(track(:inbound, [900.0]), [0.0], timeline) is none
}
