// Plays an SVG as a browser would, so that tests can ask what's shown where, and when. It knows
// translations, fills, type and visibility, and calls none of the code that wrote them.
import html
import ./geometry { Area, Point }

// An element that's showing. Its point is a text's anchor or a shape's origin, on the whole page.
pub data Mark {
  tag: html.Tag,
  text: Text,
  point: Point,
  fill: Text,
  window: Point,  // the corner of the innermost <svg> around it
  depth: Int = 0,
  font: Font = Font {},
}

pub table Anchor | share_before: F64 {
  start          | 0.0
  middle         | 0.5
  end            | 1.0
}

pub data Font { size: F64 = 16.0, is_bold: Bool = false, anchor: Anchor = :start }

// The widths of Arial's characters from the space to the tilde, in thousandths of the font's size.
const regular_widths = [
  278, 278, 355, 556, 556, 889, 667, 191, 333, 333, 389, 584, 278, 333, 278, 278, 556, 556, 556,
  556, 556, 556, 556, 556, 556, 556, 278, 278, 584, 584, 584, 556, 1015, 667, 667, 722, 722, 667,
  611, 778, 722, 278, 500, 667, 556, 833, 722, 778, 667, 778, 722, 667, 611, 722, 667, 944, 667,
  667, 611, 278, 278, 278, 469, 556, 333, 556, 556, 500, 556, 556, 278, 556, 556, 222, 222, 500,
  222, 833, 556, 556, 556, 556, 333, 500, 278, 556, 500, 722, 500, 500, 500, 334, 260, 334, 584,
]

const bold_widths = [
  278, 333, 474, 556, 556, 889, 722, 238, 333, 333, 389, 584, 278, 333, 278, 278, 556, 556, 556,
  556, 556, 556, 556, 556, 556, 556, 333, 333, 584, 584, 584, 611, 975, 722, 722, 722, 722, 667,
  611, 778, 722, 278, 556, 722, 611, 833, 722, 778, 667, 778, 722, 667, 611, 722, 667, 944, 667,
  667, 611, 333, 278, 333, 584, 556, 333, 556, 611, 556, 611, 556, 333, 611, 611, 278, 278, 556,
  278, 889, 611, 611, 611, 611, 389, 556, 333, 611, 556, 778, 556, 556, 500, 389, 280, 389, 584,
]

// The box around a text, in Arial. Any other character is taken to be a square.
pub fn Mark.area(self) -> Area {
  widths = if @font.is_bold { bold_widths } else { regular_widths }
  thousandths = @text.char_list().sum(char => widths.get(Int(char) - 32) else 1000)
  width = @font.size * F64(thousandths) / 1000.0
  left = @point.x - width * @font.anchor.share_before
  Area {
    left,
    top: @point.y - 0.9 * @font.size,
    right: left + width,
    bottom: @point.y + 0.2 * @font.size,
  }
}

pub fn Mark.has(self, attribute: Str, value: Str) -> Bool { @tag.get(attribute) == value }

pub fn Mark.is_text(self) -> Bool { @tag.name == "text" }

pub fn texts(marks: [Mark]) -> List<Mark> { marks.filter(mark => mark.is_text()) }

// What each of the texts says.
pub fn phrases(marks: [Mark]) -> List<Text> { texts(marks).map(mark => mark.text) }

data Animation { times: List<F64>, values: List<Text> }

data Element {
  tag: html.Tag,
  parent: Int?,
  font: Font,
  text: Text = "",
  animations: Map<Text, Animation> = Map(),
}

pub type Drawing { elements: List<Element>, pub readonly seconds: F64 }

// A frame, out of all those in the loop.
pub data Frame { index: Int, count: Int }

fn number(text: Str) -> F64 { text.to_float() else panic("{text} isn't a number") }

fn required(tag: html.Tag, name: Str) -> Text { tag.get(name) else panic("no {name}") }

pub fn read_point(text: Str) -> Point {
  numbers = text.replace(",", " ").words().map(word => number(word))
  Point(numbers[0], numbers.get(1) else 0.0)
}

fn font_of(tag: html.Tag, inherited: Font) -> Font {
  Font {
    size: tag.get("font-size").map(size => number(size)) else inherited.size,
    is_bold: tag.get("font-weight").map(weight => weight is "bold" | "700") else inherited.is_bold,
    anchor: Anchor.from_name(tag.get("text-anchor") else "") else inherited.anchor,
  }
}

pub fn Drawing.new(source: Str) -> Drawing {
  var elements = List<Element>(), open = List<Int>(), seconds = 0.0
  for token in html.tokens(source) {
    match token {
      :start(tag) if tag.name.starts_with("animate") => {
        seconds = number(required(tag, "dur").trim_suffix("s"))
        name = required(tag, if tag.name == "animate" { "attributename" } else { "type" })
        elements[open[open.size - 1]].animations[name] = Animation {
          times: required(tag, "keytimes").split(';').map(time => number(time)),
          values: required(tag, "values").split(';').map(value => copy value),
        }
      }
      :start(tag) => {
        inherited = open.last().map(parent => elements[parent].font) else Font {}
        elements.push(Element { tag, parent: open.last(), font: font_of(tag, inherited) })
        if not tag.is_self_closing { open.push(elements.size - 1) }
      }
      :end(_) => _ = open.pop()
      :text(text) => if open.last() is some(inner) { elements[inner].text.add(text) }
      :comment(_) => {}
    }
  }

  Drawing { elements, seconds }
}

// A value that changes in steps is read in the middle of the frame, since key times are rounded.
fn Element.value(self, name: Str, frame: Frame?) -> Text? {
  (some(now), some(keys)) = (frame, @animations.get(name)) else return @tag.get(name)
  time = (F64(now.index) + 0.5) / F64(now.count)
  keys.values[keys.times.partition_point(key => key <= time) - 1]
}

fn Element.shift(self, frame: Frame?) -> Point {
  (some(now), some(keys)) = (frame, @animations.get("translate")) else {
    fixed = (@tag.get("transform") else "").strip_prefix("translate(") else "0"
    return read_point(fixed.cut(')').0)
  }

  time = F64(now.index) / F64(now.count)
  next = keys.times.partition_point(key => key <= time)
  share = (time - keys.times[next - 1]) / (keys.times[next] - keys.times[next - 1])
  read_point(keys.values[next - 1]).toward(read_point(keys.values[next]), share)
}

// With no frame, this is what a viewer that can't animate shows.
pub fn Drawing.marks(self, frame: Frame? = none) -> List<Mark> {
  corner = Point(0.0, 0.0)
  page = Mark { tag: html.Tag { name: "" }, text: "", point: corner, fill: "", window: corner }
  var marks = List<Mark?>()
  for element in @elements {
    marks.push(match element.parent {
      some(parent) => if marks[parent] is some(outer) { element.mark(outer, frame) } else { none }
      none => element.mark(page, frame)
    })
  }

  marks.filter_map(mark => mark)
}

fn Element.mark(self, outer: Mark, frame: Frame?) -> Mark? {
  if @tag.name == "defs" or @value("display", frame) == "none" { return none }

  shift = @shift(frame)
  var point = Point(outer.point.x + shift.x, outer.point.y + shift.y)
  if @tag.name is "svg" | "text" {
    point.x += number(@tag.get("x") else "0")
    point.y += number(@tag.get("y") else "0")
  }

  window = if @tag.name == "svg" { point } else { outer.window }
  fill = @value("fill", frame) else outer.fill
  Mark { tag: @tag, text: @text, point, fill, window, depth: outer.depth + 1, font: @font }
}
