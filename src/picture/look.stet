// What the parts of the picture have in common.
import markup
import /src/lane { Whereabouts }
import /src/scenario { Direction, Scenario }
import ./film { Track }
import ./geometry { Point }

pub const panel_width = 764.0

pub const ink = "#22303a"
pub const faint_ink = "#5d6a70"
pub const grass = "#dfe8cb"
pub const tarmac = "#4b535b"

pub const free_colour = "#8fd6ff"
pub const queue_colour = "#ff5d47"
pub const slow_colour = "#ffd23f"

pub const present_colour = "#b8402f"
pub const new_colour = "#0b7f6b"

// A part of the picture that's as tall as its words need.
pub data Block { drawn: Html, height: F64 }

// 1 if this direction's traffic is on the right of someone who's facing `facing`, or else -1.
pub fn side(plan: Scenario, direction: Direction, facing: Direction = :outbound) -> F64 {
  if (plan.drive_on is :right) == (direction == facing) { 1.0 } else { -1.0 }
}

// Shows which direction a site serves. It points `degrees` clockwise from the right.
pub fn arrow(head: Point, degrees: F64, colour: Str) -> Html {
  """
    <path class="arrow" transform="translate({head.svg()}) rotate({degrees})" fill="{colour}"
      d="M5 0l-9 4.5v-3.5h-6v-2h6v-3.5z" stroke="#fff" stroke-width="2" paint-order="stroke"/>
    """
}

// A vehicle's colour in each of its frames.
pub fn colours(track: Track) -> List<Text> {
  track.shots.map(shot => {
    if track.kind is not :car {
      slow_colour
    } else if shot.is_queuing {
      queue_colour
    } else {
      free_colour
    }
  })
}

table lanes_from_centre(state: Whereabouts) -> F64 {
  :in_lane or :finished => 0.5
  :overtaking           => -0.5
  :aside                => 1.55
}

const min_lanes_per_frame = 0.25

// How many lane widths a vehicle is toward its own side of the road, in each of its frames. The
// simulation changes lane at once, so this spreads the change over the next few metres.
pub fn lane_offsets(track: Track) -> List<F64> {
  var offsets = List<F64>(), last = track.shots[0], offset = lanes_from_centre(last.state)
  for shot in track.shots {
    // One who overtakes straight out of a pullout has no time to ease into their own lane first.
    if shot.state is :overtaking { offset = min(offset, 0.5) }

    metres_per_lane = if offset > 0.5 or shot.state is :aside { 12.0 } else { 24.0 }
    var reach = (shot.at_m - last.at_m).abs() / metres_per_lane

    // At a crawl, those metres would take too long to get out of the other vehicle's way.
    is_rejoining = offset > 0.5 and shot.state is :in_lane
    if not is_rejoining { reach = max(reach, min_lanes_per_frame) }

    offset = lanes_from_centre(shot.state).clamp(offset - reach, offset + reach)
    offsets.push(offset)
    last = shot
  }

  offsets
}
