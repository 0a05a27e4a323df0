// Turns a value for each frame into SVG animation, which loops and needs no script.
//
// Each animated group also has its value at one frame as a plain attribute, so that a viewer that
// can't animate shows a sensible still.
import codec
import markup
import ./geometry { Area, Point, short }

pub data Timeline { frames: Int, seconds: F64, still: Int }

// How far a motion may stray from the simulation, in pixels or degrees, to save on key frames.
const slide_tolerance = 0.3
const turn_tolerance = 2.0

// Moves `content` through these points, one for each frame from `first`.
pub fn Timeline.slide(self, first: Int, points: [Point], content: Html) -> Html {
  keys = corners(points, slide_tolerance).map(index => (first + index, points[index].svg()))
  "<g transform='translate({@at_still(first, points).svg()})'>{@animate(:slide, keys)}{content}</g>"
}

pub fn Timeline.turn(self, first: Int, degrees: [F64], content: Html) -> Html {
  points = degrees.map(angle => Point(angle, 0.0))
  keys = corners(points, turn_tolerance).map(index => (first + index, "{short(degrees[index])}"))
  "<g transform='rotate({short(@at_still(first, degrees))})'>{@animate(:turn, keys)}{content}</g>"
}

pub fn Timeline.paint(self, first: Int, colours: [Text], content: Html) -> Html {
  "<g fill='{@at_still(first, colours)}'>{@animate(:paint, changes(first, colours))}{content}</g>"
}

// Shows `content` from frame `first` until just before frame `end`.
pub fn Timeline.show(self, first: Int, end: Int, content: Html) -> Html {
  var keys = List<(Int, Text)>()
  if first > 0 { keys.push((0, "none")) }
  keys.push((first, "inline"))
  if end < @frames { keys.push((end, "none")) }

  inside: Html = "{@animate(:show, keys)}{content}"
  if first <= @still < end { "<g>{inside}</g>\n" } else { "<g display='none'>{inside}</g>\n" }
}

fn Timeline.at_still<T: Copy>(self, first: Int, values: [T]) -> T {
  values[(@still - first).clamp(0, values.size - 1)]
}

fn changes(first: Int, values: [Text]) -> List<(Int, Text)> {
  var keys = List<(Int, Text)>()
  for index, value in values {
    if index == 0 or value != values[index - 1] { keys.push((first + index, value)) }
  }

  keys
}

// The indexes to keep, so that steady motion between them stays within `tolerance` of every point.
fn corners(points: [Point], tolerance: F64) -> List<Int> {
  any_velocity = Area.around(Point(0.0, 0.0), F64.max_value(), F64.max_value())

  // `allowed` holds the velocities from the last corner that suit every point since.
  var kept: List<Int> = [0], corner = 0, allowed = any_velocity
  for index in 1..points.size {
    if not allowed.contains(Area.around(velocity(points, corner, index), 0.0, 0.0)) {
      corner = index - 1
      kept.push(corner)
      allowed = any_velocity
    }

    slack = 2.0 * tolerance / F64(index - corner)
    allowed = allowed.intersection(Area.around(velocity(points, corner, index), slack, slack))
  }

  if points.size > 1 { kept.push(points.size - 1) }
  kept
}

fn velocity(points: [Point], from: Int, to: Int) -> Point {
  frames = F64(to - from)
  Point((points[to].x - points[from].x) / frames, (points[to].y - points[from].y) / frames)
}

table Effect | element: Str {
  slide      | "animateTransform attributeName='transform' type='translate'"
  turn       | "animateTransform attributeName='transform' type='rotate'"
  paint      | "animate attributeName='fill' calcMode='discrete'"
  show       | "animate attributeName='display' calcMode='discrete'"
}

const special = ascii_set("&<>\"'")

// Each key is a frame and a value. Html refuses any data in an animation's attributes, so this one
// element is put together as text.
fn Timeline.animate(self, effect: Effect, take keys: List<(Int, Text)>) -> Html {
  if keys.all(key => key.1 == keys[0].1) { return "" }

  // SVG wants the keys to cover the whole loop.
  if keys[0].0 > 0 { keys.insert(0, (0, keys[0].1)) }
  keys.push((@frames, keys[keys.size - 1].1))

  places = "{@frames}".size + 2
  times = keys.map(key => (F64(key.0) / F64(@frames)).round_to(places).without_exponent()).join(";")
  values = codec.escape_markup(keys.map(key => key.1).join(";"), special)
  markup.any_html(
    "<{effect.element} dur='{@seconds.to_fixed(3)}s' repeatCount='indefinite' "
      + "keyTimes='{times}' values='{values}'/>"
  )
}
