// The figures under the film. They cover every simulated day, and not just the trip that's shown.
import markup
import /src/measures { Measure, Saving, seconds }
import /src/scenario { Scenario }
import /src/study { Study }
import /src/tally { Tally }
import ./card { padding }
import ./geometry { Point, short }
import ./headings
import ./lettering { fitted }
import ./look { Block, faint_ink, ink, new_colour, present_colour }
import ./profile
import ./route { Route }

const width = 501.0
const least_height = 258.0
const spacing = 525.5
const inner_width = width - 2.0 * padding
const profile_top = 40.0

const ranking_rows = 6
const name_size = 15.0
const line_height = 18.0
const bars_left = 240.0

table saving_title(measure: Measure) -> Str {
  :per_trip => "Time saved per trip"
  :per_year => "Hours saved a year"
}

// The length of the ranking's longest bar. A year's hours have more digits to fit beside it.
table bar_room(measure: Measure) -> F64 {
  :per_trip => 170.0
  :per_year => 140.0
}

// The first chart is of one period, and the others are of the whole year.
pub fn draw(plan: Scenario, way: Route, findings: Study, period: Int) -> Block {
  tried = findings.ranking.size.with_noun("arrangement", "arrangements")
  saved = saving_title(Measure.for_plan(plan))
  (sites, ranked) = (profile.draw(plan, way, findings, inner_width), ranking(plan, findings))
  height = max(least_height, max(profile_top + sites.height, ranked.height))
  charts: List<(Text, Html)> = [
    (
      headings.in_period(plan, period, "Now (red) and with pullouts (green)"),
      figures(findings.present.outcomes[period].total, findings.shown().outcomes[period].total),
    ),
    (
      "{saved} by each site alone",
      "<g transform='translate({padding} {profile_top})'>{sites.drawn}</g>",
    ),
    ("{saved}: best of {tried}", ranked.drawn),
  ]

  var cards = List<Html>()
  for column, (title, chart) in charts {
    cards.push("""
      <g transform="translate({F64(column) * spacing})">
        {card.draw(title, chart, width, height, :nested)}
      </g>
      """)
  }

  Block { drawn: "{cards}", height }
}

// A bar that's `room` long if its amount is `most`. An amount below zero has only its words.
fn bar(amount: F64, most: F64, room: F64, colour: Str, words: Str) -> Html {
  length = if amount > 0.0 { short(room * amount / most) } else { 0.0 }
  """
    <rect y="-13" width="{length}" height="16" rx="2" fill="{colour}"/>
    <text x="{length + 6.0}" fill="{colour}" font-size="15" font-weight="bold">{words}</text>
    """
}

data Figure { name: Str, before: F64, after: F64, is_time: Bool = true }

fn Figure.words(self, amount: F64) -> Text {
  if @is_time { seconds(amount) } else { "{amount}" }
}

fn figures(before: Tally, after: Tally) -> Html {
  rows = [
    Figure {
      name: "Time queuing, per trip",
      before: before.queued_seconds_each(),
      after: after.queued_seconds_each(),
    },
    Figure {
      name: "Time lost, per car",
      before: before.cars.seconds_each(),
      after: after.cars.seconds_each(),
    },
    Figure {
      name: "Time lost, per slow vehicle",
      before: before.slow_vehicles.seconds_each(),
      after: after.slow_vehicles.seconds_each(),
    },
    Figure {
      name: "Longest queue, in vehicles",
      before: F64(before.longest_queue),
      after: F64(after.longest_queue),
      is_time: false,
    },
  ]

  var drawn = List<Html>()
  for index, row in rows {
    // The times share a scale, so that they can be compared with each other.
    var most = 0.0
    for other in rows {
      if other.is_time == row.is_time { most = max(most, max(other.before, other.after)) }
    }

    drawn.push("""
      <g transform="translate(215 {66 + 50 * index})">
        <text x="{padding - 215.0}" y="10" font-size="15">{row.name}</text>
        {bar(row.before, most, 205.0, present_colour, row.words(row.before))}
        <g transform="translate(0 19)">{bar(row.after, most, 205.0, new_colour, row.words(row.after))}</g>
      </g>
      """)
  }

  "{drawn}"
}

// A row's names wrap, and its bar is level with the middle of them.
fn ranking(plan: Scenario, findings: Study) -> Block {
  most = Saving(plan, findings, findings.best())
  var rows = List<Html>(), y = 66.0
  for trial in findings.ranking.first_items(ranking_rows) {
    var names = trial.built.map(index => copy plan.sites[index].name)
    for edit name in names[..names.size - 1] { name.add(" +") }
    lines = lettering.wrap(names, name_size, bars_left - 8.0)
    depth = line_height * F64(lines.size - 1)

    saved = Saving(plan, findings, trial)
    colour = if trial.built == findings.shown().built { new_colour } else { faint_ink }
    rows.push("""
      <g transform="translate({padding} {y})" font-size="{name_size}">
        {lettering.stacked(lines, Point(0.0, 0.0), line_height)}
        <g transform="translate({bars_left} {depth / 2.0})">
          {bar(saved.amount, most.amount, bar_room(saved.measure), colour, saved.words())}
        </g>
      </g>
      """)

    y += depth + 34.0
  }

  Block { drawn: "{rows}", height: y - 12.0 }
}

test "a bar is in proportion, and a loss or an empty chart has none" {
  expect bar(1.0, 4.0, 200.0, ink, "").text().contains(`width="50"`)
  expect bar(each(-3.0, 0.0), 0.0, 200.0, ink, "").text().contains(`width="0"`)
}
