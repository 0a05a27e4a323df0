// The words of a label, which are set alike on the maps and on the "each site alone" chart.
import markup
import ./geometry { Point }
import ./lettering

pub const font_size = 14.0
pub const line_height = 16.0
const baseline = 13.0  // from the top of a line

pub type LabelText { lines: List<Text> }

// The phrases, wrapped to fit `room`.
pub fn LabelText.new(phrases: [Text], room: F64) -> LabelText {
  LabelText { lines: lettering.wrap(phrases, font_size, room) }
}

pub fn LabelText.width(self) -> F64 { lettering.block_width(@lines, font_size) }

pub fn LabelText.height(self) -> F64 { line_height * F64(@lines.size) }

// The group that this goes in gives its size, its weight and how it's anchored at `x`.
pub fn LabelText.draw(self, x: F64, top: F64) -> List<Html> {
  lettering.stacked(@lines, Point(x, top + baseline), line_height)
}

pub fn font_weight(is_bold: Bool) -> Int {
  if is_bold { 700 } else { 400 }
}
