// Finds room for names on a drawing, so that they cover neither the drawing nor each other.
import markup
import math { pi }
import ./geometry { Area, Point, short }
import ./label_text { LabelText, font_size, font_weight }
import ./lettering
import ./look

pub data Label { text: Text, anchor: Point, colour: Text, is_bold: Bool }

const margin = 4.0

// Where to try, in eighths of a turn from straight up.
const bearings = [0.0, 4.0, 1.0, -1.0, 3.0, -3.0, 2.0, -2.0, 0.5, -0.5, 3.5, -3.5]

// Earlier labels get the first choice. One with no room is left out, unless it's bold, and then it
// may cover the drawing. It covers the `vital` areas only as a last resort.
pub fn draw(labels: [Label], frame: Area, take taken: List<Area>, vital: [Area] = []) -> Html {
  first_vital = taken.size
  taken.extend(vital)
  first_label = taken.size
  var drawn = List<Html>()
  for label in labels {
    var room = find_room(label, frame, taken)
    for first in [first_vital, first_label] {
      if room is none and label.is_bold { room = find_room(label, frame, taken[first..]) }
    }

    Spot { area, text } = room else continue
    taken.push(area)

    words = text.draw(area.centre().x, area.top)
    weight = font_weight(label.is_bold)
    drawn.push("<g fill='{label.colour}' font-weight='{weight}'>{words}</g>")
  }

  """
    <g font-size="{font_size}" text-anchor="middle" stroke="#fff" stroke-opacity="0.85"
      stroke-width="4" stroke-linejoin="round" paint-order="stroke">{drawn}</g>
    """
}

data Spot { area: Area, text: LabelText }

// A label is cut short if it's wider than the frame, and wraps if there's no room for one line.
fn find_room(label: Label, frame: Area, taken: [Area]) -> Spot? {
  widest = frame.width() - 2.0 * margin
  name = lettering.shortened(label.text, font_size, widest)
  for room in [widest, 240.0, 140.0] {
    text = LabelText([name], room)
    if free_area(label.anchor, text.width(), text.height(), frame, taken) is some(area) {
      return Spot { area, text }
    }
  }

  none
}

fn free_area(anchor: Point, width: F64, height: F64, frame: Area, taken: [Area]) -> Area? {
  // It slides sideways to stay inside the frame.
  (leftmost, rightmost) = (frame.left + margin + width / 2.0, frame.right - margin - width / 2.0)
  for distance in [7.0, 14.0, 22.0, 28.0] {
    for bearing in bearings {
      heading = (bearing - 2.0) * pi / 4.0
      edge = anchor.moved(heading, distance)
      x = min(max(edge.x + heading.cos() * width / 2.0, leftmost), rightmost)
      area = Area.around(Point(x, edge.y + heading.sin() * height / 2.0), width, height)
      if frame.contains(area) and not taken.any(other => other.overlaps(area)) { return area }
    }
  }

  none
}

test "a label goes above its anchor, or else below, or else nowhere" {
  frame = Area.around(Point(0.0, 0.0), 400.0, 400.0)
  label = Label { text: "Mill", anchor: frame.centre(), colour: look.ink, is_bold: false }
  expect find_room(label, frame, [])?.area.bottom == -7.0
  expect find_room(label, frame, [Area { ..frame, bottom: 0.0 }])?.area.top == 7.0
  expect find_room(label, frame, [frame]) is none
}

test "a crowded drawing still gets its bold labels" {
  frame = Area.around(Point(0.0, 0.0), 400.0, 400.0)
  is_bold = each(false, true)
  label = Label { text: "Mill", anchor: frame.centre(), colour: look.ink, is_bold }
  expect draw([label], frame, [frame]).text().contains("Mill") == is_bold
}

test "a bold label spares what's vital if it can" {
  frame = Area.around(Point(0.0, 0.0), 400.0, 400.0)
  label = Label { text: "Mill", anchor: frame.centre(), colour: look.ink, is_bold: true }
  upper_half = Area { ..frame, bottom: 0.0 }
  expect draw([label], frame, [frame], [upper_half]).text()
    == draw([label], frame, [upper_half]).text()
  expect draw([label], frame, [frame], [frame]).text().contains("Mill")
}
