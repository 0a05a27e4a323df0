import /src/drivers { Day }
import /src/samples
import /src/scenario { Site }
import /src/vehicles { Kind }
import ./film { Shot }

test "a vehicle eases over to the wrong side to overtake, and back again" {
  states: List<Whereabouts> = [:in_lane, :overtaking, :overtaking, :overtaking, :in_lane, :in_lane]
  shots = List.filled_by(states.size, frame => Shot {
    at_m: F64(12 * frame),
    state: states[frame],
    is_queuing: false,
  })

  track = Track { direction: :outbound, kind: :car, is_star: false, first_frame: 0, shots }
  expect lane_offsets(track) == [0.5, 0.0, -0.5, -0.5, 0.0, 0.5]
}

// In lanes, as shapes.html draws it in a close-up.
table drawn_width(kind: Kind) -> F64 {
  :car              => 8.4 / 17.0
  :camper or :lorry => 11.6 / 17.0
  :tractor          => 12.8 / 17.0
}

// Films the day, and expects no two vehicles to be drawn on top of each other in any frame.
fn check_nobody_touches(plan: Scenario, day: Day, built: [Int]) {
  star = film.choose_star(plan, [day], built) else return
  tracks = film.shoot(plan, day, star, built).proposed.tracks
  lanes = tracks.map(track => lane_offsets(track).map(lane => lane * side(plan, track.direction)))
  for first, a in tracks {
    for second, b in tracks[..first] {
      for index, shot in a.shots {
        b_index = index + a.first_frame - b.first_frame
        b_shot = b.shots.get(b_index) else continue
        expect (shot.at_m - b_shot.at_m).abs() >= F64(a.kind.length + b.kind.length) / 2000.0
          or (lanes[first][index] - lanes[second][b_index]).abs()
            >= (drawn_width(a.kind) + drawn_width(b.kind)) / 2.0
      }
    }
  }
}

test "a camper that moves up in a pullout doesn't run into the lorry that's just leaving" {
  var plan = samples.blind_climb_with(Site { ..samples.halfway, at_m: 1500.0, spaces: 2 })
  plan.road[0].grade_percent = 0.0
  plan.speed_limit_kmh = 100.0
  day = Day { outbound: samples.convoy(plan, [:lorry, :camper, :car, :car], 2), inbound: [] }
  check_nobody_touches(plan, day, [0])
}

test "a car that overtakes from a crawl isn't drawn through the tractor" {
  var plan = samples.climb(900.0)
  plan.road[0].grade_percent = 25.0
  var day = Day { outbound: samples.convoy(plan, [:tractor, :car], 0), inbound: [] }
  day.outbound[1].gap_ms = 500
  check_nobody_touches(plan, day, [])
}

test "no two vehicles are drawn on top of each other, on any road" (seed: u32) {
  var plan = samples.random_road(seed)
  is_crawling = each(false, true)
  if is_crawling {
    plan.traffic.gap_seconds.max = 0.8
    for edit section in plan.road { section.grade_percent *= 2.5 }
  }

  check_nobody_touches(plan, drivers.draw_days(plan)[0], [])
}
