// Measures words, and fits them into the room that there is.
import markup
import unicode
import unicode/wrapping
import ./geometry { Point, short }

// The most that these characters measure in Arial or Helvetica, bold or not, at a size of 1.
const widths: List<(F64, Text)> = [
  (0.28, " ',./Iijl‘’"),
  (0.34, "!()-:;[]ft"),
  (0.39, "r"),
  (0.56, "0123456789Jaceksvxyz"),
  (0.67, "EFLPSTVXYZ"),
  (0.78, "wπσφψджлмъ"),
  (0.95, "%MWmæœΜΦΨΩωЂЋЖМФЪфшщыюњ"),
  (1.1, "@ÆŒЉЊШЩЫЮљ—…"),
]

fn char_width(char: Char) -> F64 {
  for (width, members) in widths {
    if members.chars.has(char) { return width }
  }

  columns = unicode.char_width(char)
  if columns == 0 and not char.is_unsafe_to_print() { return 0.0 }  // such as an accent
  if columns != 1 or (char > 'ÿ' and not unicode.is_letter(char)) { return 1.25 }
  if unicode.is_lower(char) { 0.62 } else { 0.78 }
}

// How wide a text is, erring on the wide side. A letter is as wide with an accent as without.
pub fn text_width(text: Str, size: F64) -> F64 {
  size * unicode.nfd(text).char_list().sum(char => char_width(char))
}

pub fn block_width(lines: [Text], size: F64) -> F64 {
  var widest = 0.0
  for line in lines { widest = max(widest, text_width(line, size)) }
  widest
}

// A line of text, in smaller type if it would be too wide.
pub fn fitted(text: Str, size: F64, room: F64) -> Html {
  "<text font-size='{min(size, room / text_width(text, 1.0)).round_to(1)}'>{text}</text>"
}

// As much of the start of a text as fits, which is at least one character.
fn start_that_fits(text: Str, size: F64, room: F64) -> Str {
  var end = 0, width = 0.0
  for character in unicode.graphemes(text) {
    width += text_width(character, size)
    if width > room and end > 0 { break }
    end += character.size
  }

  text[..end]
}

// The text, cut short if it would be too wide.
pub fn shortened(text: Str, size: F64, room: F64) -> Text {
  if text_width(text, size) <= room { return text }
  "{start_that_fits(text, size, room - text_width("…", size))}…"
}

// The phrases, on as many lines as they need. A phrase is split at its spaces only if it's wider
// than a line, and so is a word between its letters.
pub fn wrap(phrases: [Text], size: F64, room: F64) -> List<Text> {
  var lines = List<Text>()
  for piece in phrases.flat_map(phrase => pieces(phrase, size, room)) {
    if lines.last() is some(line) and text_width("{line} {piece}", size) <= room {
      lines[lines.size - 1].add(" {piece}")
    } else {
      lines.push(piece)
    }
  }

  lines
}

fn pieces(phrase: Str, size: F64, room: F64) -> List<Text> {
  if text_width(phrase, size) <= room { return [phrase] }

  var found = List<Text>()
  for word in phrase.words() {
    var rest = word
    while not rest.is_empty() {
      start = start_that_fits(rest, size, room)
      found.push(start)
      rest = rest[start.size..]
    }
  }

  found
}

// A sentence, on as many lines as it needs. Unlike `wrap`, whose lines have to fit at full size,
// this never splits a word, so set each line with `fitted`. It also ends a line at a line feed.
pub fn wrap_sentence(text: Str, size: F64, room: F64) -> List<Text> {
  wrapping.at_spaces(text, room, piece => text_width(piece, size))
}

// Lines of text, each of which is `spacing` below the last.
pub fn stacked(lines: [Text], first: Point, spacing: F64) -> List<Html> {
  var drawn = List<Html>()
  for index, line in lines {
    y = short(first.y + spacing * F64(index))
    drawn.push("<text x='{short(first.x)}' y='{y}'>{line}</text>\n")
  }

  drawn
}
