// Measures words, and fits them into the room that there is.
import markup
import unicode

// The most that these characters measure in Arial or Helvetica, bold or not, at a size of 1.
const widths: List<(F64, Text)> = [
  (0.28, " ',./Iijl‘’"),
  (0.34, "!()-:;[]ft"),
  (0.39, "r"),
  (0.56, "0123456789Jaceksvxyz"),
  (0.67, "EFLPSTVXYZ"),
  (0.78, "wπσφψджлмъ"),
  (0.95, "%MWmæœΜΦΨΩωЂЋЖМФЪфшщыюњ"),
  (1.1, "@ÆŒЉЊШЩЫЮљ—…"),
]

fn char_width(char: Char) -> F64 {
  for (width, members) in widths {
    if members.chars.has(char) { return width }
  }

  columns = unicode.char_width(char)
  if columns == 0 and not char.is_unsafe_to_print() { return 0.0 }  // such as an accent
  if columns != 1 or (char > 'ÿ' and not unicode.is_letter(char)) { return 1.25 }
  if unicode.is_lower(char) { 0.62 } else { 0.78 }
}

// How wide a text is, erring on the wide side. A letter is as wide with an accent as without.
pub fn text_width(text: Str, size: F64) -> F64 {
  size * unicode.nfd(text).char_list().sum(char => char_width(char))
}

// A line of text, in smaller type if it would be too wide.
pub fn fitted(text: Str, size: F64, room: F64) -> Html {
  "<text font-size='{min(size, room / text_width(text, 1.0)).round_to(1)}'>{text}</text>"
}
