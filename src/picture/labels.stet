// Finds room for names on a drawing, so that they cover neither the drawing nor each other.
import markup
import math { pi }
import ./geometry { Area, Point, short }
import ./label_text { LabelText, font_size, font_weight }
import ./lettering
import ./look

// A label with no clear room is left out, unless it `may_cover` the drawing.
pub table Importance | is_bold: Bool | may_cover: Bool {
  major              | true          | true
  minor              | false         | false
}

pub data Label { text: Text, anchor: Point, colour: Text, importance: Importance }

const margin = 4.0

// Where to try, in eighths of a turn from straight up.
const bearings = [0.0, 4.0, 1.0, -1.0, 3.0, -3.0, 2.0, -2.0, 0.5, -0.5, 3.5, -3.5]

// What a label should keep off. The `vital` areas are the parts of the drawing that matter most.
data Obstacles { drawing: [Area], vital: [Area], labels: List<Area> = [] }

// Earlier labels get the first choice.
pub fn draw(labels: [Label], frame: Area, drawing: [Area], vital: [Area] = []) -> Html {
  var obstacles = Obstacles { drawing, vital }, drawn = List<Html>()
  for label in labels {
    Spot { area, text } = obstacles.best_room(label, frame) else continue
    obstacles.labels.push(area)

    words = text.draw(area.centre().x, area.top)
    weight = font_weight(label.importance.is_bold)
    drawn.push("<g fill='{label.colour}' font-weight='{weight}'>{words}</g>")
  }

  """
    <g font-size="{font_size}" text-anchor="middle" stroke="#fff" stroke-opacity="0.85"
      stroke-width="4" stroke-linejoin="round" paint-order="stroke">{drawn}</g>
    """
}

data Spot { area: Area, text: LabelText }

// A label covers nothing if it can, or else the drawing, and what's vital only as a last resort. It
// never covers another label.
fn Obstacles.best_room(self, label: Label, frame: Area) -> Spot? {
  clear = find_room(label, frame, avoiding: [@drawing, @vital, @labels])
  if not label.importance.may_cover { return clear }

  clear
    else find_room(label, frame, avoiding: [@vital, @labels])
    else find_room(label, frame, avoiding: [@labels])
}

// A label is cut short if it's wider than the frame, and wraps if there's no room for one line.
fn find_room(label: Label, frame: Area, avoiding: [[Area]]) -> Spot? {
  widest = frame.width() - 2.0 * margin
  name = lettering.shortened(label.text, font_size, widest)
  for room in [widest, 240.0, 140.0] {
    text = LabelText([name], room)
    if free_area(label.anchor, text.width(), text.height(), frame, avoiding) is some(area) {
      return Spot { area, text }
    }
  }

  none
}

fn free_area(anchor: Point, width: F64, height: F64, frame: Area, avoiding: [[Area]]) -> Area? {
  // It slides sideways to stay inside the frame.
  (leftmost, rightmost) = (frame.left + margin + width / 2.0, frame.right - margin - width / 2.0)
  for distance in [7.0, 14.0, 22.0, 28.0] {
    for bearing in bearings {
      heading = (bearing - 2.0) * pi / 4.0
      edge = anchor.moved(heading, distance)
      x = min(max(edge.x + heading.cos() * width / 2.0, leftmost), rightmost)
      area = Area.around(Point(x, edge.y + heading.sin() * height / 2.0), width, height)
      if not frame.contains(area) { continue }
      if not avoiding.any(areas => areas.any(other => other.overlaps(area))) { return area }
    }
  }

  none
}

test "a label goes above its anchor, or else below, or else nowhere" {
  frame = Area.around(Point(0.0, 0.0), 400.0, 400.0)
  label = Label { text: "Mill", anchor: frame.centre(), colour: look.ink, importance: :minor }
  expect find_room(label, frame, [])?.area.bottom == -7.0
  expect find_room(label, frame, [[Area { ..frame, bottom: 0.0 }]])?.area.top == 7.0
  expect find_room(label, frame, [[frame]]) is none
}

test "a crowded drawing still gets its major labels" {
  frame = Area.around(Point(0.0, 0.0), 400.0, 400.0)
  importance = each(Importance.all)
  label = Label { text: "Mill", anchor: frame.centre(), colour: look.ink, importance }
  expect draw([label], frame, [frame]).text().contains("Mill") == (importance is :major)
}

test "a major label spares what's vital if it can" {
  frame = Area.around(Point(0.0, 0.0), 400.0, 400.0)
  label = Label { text: "Mill", anchor: frame.centre(), colour: look.ink, importance: :major }
  upper_half = Area { ..frame, bottom: 0.0 }
  expect draw([label], frame, [frame], [upper_half]).text()
    == draw([label], frame, [upper_half]).text()
  expect draw([label], frame, [frame], [frame]).text().contains("Mill")
}
