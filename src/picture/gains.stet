// The chart of what each period gains or loses with the shown arrangement. It grows to fit them
// all, and reads down the left column and then the right.
import markup
import /src/measures
import /src/scenario { Period, Scenario }
import /src/study { Study }
import ./card { padding }
import ./geometry { short }
import ./headings
import ./lettering { fitted }
import ./look { Block, faint_ink }

const column_width = 776.0
const row_height = 28.0
const name_room = 330.0
const bar_room = 260.0

pub fn draw(plan: Scenario, periods: [Period], findings: Study) -> Block {
  saved = List.filled_by(
    periods.size,
    period => measures.yearly_hours(plan, findings.gain_in(findings.shown(), period)),
  )

  // The bars share a scale, and run left from zero for a loss.
  var low = 0.0, high = 0.0
  for hours in saved {
    low = min(low, hours)
    high = max(high, hours)
  }

  scale = if high > low { bar_room / (high - low) } else { 0.0 }
  rows_per_column = periods.size.ceil_div(2)
  var rows = List<Html>()
  for index, period in periods {
    x = padding + column_width * F64(index / rows_per_column)
    y = 60.0 + row_height * F64(index % rows_per_column)
    drawn = row(period.name, saved[index], name_room - low * scale, scale)
    rows.push("<g transform='translate({x} {y})'>{drawn}</g>")
  }

  title = "What each period gains or loses a year with {headings.shown_names(plan, findings)}"
  height = 50.0 + row_height * F64(rows_per_column)
  Block { drawn: card.draw(title, "{rows}", 2.0 * column_width, height, :flush), height }
}

// The bar starts at `zero`, and has `scale` pixels for each hour saved.
fn row(name: Str, saved: F64, zero: F64, scale: F64) -> Html {
  (words, colour) = describe(saved)
  """
    <rect x="-6" y="-17" width="{column_width - 20.0}" height="24" rx="4" fill="#f6f3ea"/>
    {fitted(name, 16.0, name_room - 8.0)}
    <rect x="{short(zero + min(saved, 0.0) * scale)}" y="-13" width="{short(saved.abs() * scale)}"
      height="16" fill="{colour}"/>
    <path d="M{short(zero)} -19v{row_height}" stroke="{faint_ink}"/>
    <text x="{name_room + bar_room + 10.0}" fill="{colour}" font-size="15" font-weight="bold">{words}</text>
    """
}

fn describe(saved: F64) -> (Text, Text) {
  if saved == 0.0 { return ("no change", faint_ink) }

  amount = if saved.round_to(1) == 0.0 { "under 0.1 h" } else { measures.hours(saved.abs()) }
  if saved > 0.0 {
    ("gains {amount}", look.new_colour)
  } else {
    ("loses {amount}", look.present_colour)
  }
}
