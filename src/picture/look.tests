import ./film { Shot }

test "a vehicle eases over to the wrong side to overtake, and back again" {
  states: List<Whereabouts> = [:in_lane, :overtaking, :overtaking, :overtaking, :in_lane, :in_lane]
  shots = List.filled_by(states.size, frame => Shot {
    at_m: F64(12 * frame),
    state: states[frame],
    is_queuing: false,
  })

  track = Track { direction: :outbound, kind: :car, is_star: false, first_frame: 0, shots }
  expect lane_offsets(track) == [0.5, 0.0, -0.5, -0.5, 0.0, 0.5]
}
