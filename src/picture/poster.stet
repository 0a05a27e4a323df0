// The whole picture: the present road on the left, and on the right the arrangement that was asked
// about, or else the best tried.
import markup
import /src/report
import /src/scenario { Scenario }
import /src/study { Study }
import /src/units
import ./animation { Timeline }
import ./charts
import ./close_up { CloseUp }
import ./film { Film, Reel }
import ./gains
import ./geometry { Point }
import ./headings
import ./lettering { fitted }
import ./look { faint_ink, ink, panel_width }
import ./overview
import ./route { Route }

const width = 1600.0
const margin = 24.0
const panel_top = 100.0
const heading_height = 42.0
const note_size = 19.0
const note_spacing = 26.0
const charts_top = 702.0
const card_gap = 16.0

// `footage` is from `period`, and plays `speed` times faster than life.
pub fn draw(plan: Scenario, findings: Study, period: Int, footage: Film, speed: F64) -> Html {
  way = overview.fit_route(plan)
  view = CloseUp(plan, footage.star)
  timeline = Timeline {
    frames: footage.frames,
    seconds: units.to_seconds(footage.frames) / speed,
    still: footage.still_frame(),
  }

  title = "Behind the {footage.star.kind.noun()}: {plan.name}"
  verdict = report.verdict(plan, findings)
  pullouts = if footage.proposed.built.size == 1 { "a pullout" } else { "pullouts" }
  proposal = "With {pullouts} at {headings.shown_names(plan, findings)}"
  full_width = width - 2.0 * margin

  // More lines push the film and the charts down, and the periods' chart goes below them.
  notes = note_lines(plan, findings, full_width)
  drop = note_spacing * F64(notes.size - 1)
  cards = charts.draw(plan, way, findings, period)
  var gains_chart: Html = "", bottom = drop + charts_top + cards.height
  if plan.periods() is some(periods) {
    chart = gains.draw(plan, periods, findings)
    gains_chart = "<g transform='translate({margin} {bottom + card_gap})'>{chart.drawn}</g>"
    bottom += card_gap + chart.height
  }

  height = bottom + 40.0
  """
    <svg xmlns="http://www.w3.org/2000/svg" viewBox="0 0 {width} {height}" role="img" fill="{ink}"
      font-family="Helvetica, Arial, 'Liberation Sans', sans-serif" font-size="14">
    <title>{title}</title>
    <desc>{verdict}</desc>
    <defs>{overview.backdrop(way)}{view.backdrop(way)}</defs>
    <rect width="{width}" height="{height}" fill="#f6f3ea"/>
    <g transform="translate({margin} 48)" font-weight="bold">{fitted(title, 32.0, full_width)}</g>
    <g transform="translate({margin} 81)">{notes}</g>
    <g transform="translate(0 {drop})">
      <g transform="translate({margin} {panel_top})">
        {heading(headings.in_period(plan, period, "The present road"), look.present_colour)}
        {panel(plan, way, view, footage.present, timeline)}
      </g>
      <g transform="translate({width - margin - panel_width} {panel_top})">
        {heading(headings.in_period(plan, period, proposal), look.new_colour)}
        {panel(plan, way, view, footage.proposed, timeline)}
      </g>
      <g transform="translate({margin} 682)">{legend()}</g>
      <g transform="translate({width - margin} 682)" text-anchor="end" fill="{faint_ink}">
        {fitted(caption(plan, footage, speed), 15.0, 870.0)}
      </g>
      <g transform="translate({margin} {charts_top})">{cards.drawn}</g>
    </g>
    {gains_chart}
    <text x="{margin}" y="{bottom + 24.0}" fill="{faint_ink}">The figures cover {report.basis(plan, findings)}.
      Time is lost against the same trip on an empty road. This is a model, not a survey.</text>
    </svg>

    """
}

// The verdict and what goes under it, wrapped to fit.
fn note_lines(plan: Scenario, findings: Study, room: F64) -> List<Html> {
  notes = [
    (some(report.verdict(plan, findings)), ink),
    (report.warning(plan, findings), look.present_colour),
    (report.answer(plan, findings), look.new_colour),
  ]

  var lines = List<Html>()
  for (note, colour) in notes {
    words = note else continue
    for line in lettering.wrap_sentence(words, note_size, room) {
      size = if lines.is_empty() { 21.0 } else { note_size }
      lines.push("""
        <g transform="translate(0 {note_spacing * F64(lines.size)})" fill="{colour}">
          {fitted(line, size, room)}
        </g>
        """)
    }
  }

  lines
}

fn heading(text: Str, colour: Str) -> Html {
  """
    <rect width="{panel_width}" height="{heading_height + 10.0}" rx="8" fill="{colour}"/>
    <g transform="translate(16 28)" fill="#fff" font-weight="bold">
      {fitted(text, 21.0, panel_width - 32.0)}
    </g>
    """
}

fn panel(plan: Scenario, way: Route, view: CloseUp, reel: Reel, timeline: Timeline) -> Html {
  """
    <svg y="{heading_height}" width="{panel_width}" height="{overview.height}">
      {overview.draw(plan, way, reel, timeline)}
    </svg>
    <svg y="{heading_height + overview.height}" width="{panel_width}" height="{close_up.height}">
      {view.draw(reel, timeline)}
    </svg>
    """
}

fn legend() -> Html {
  """
    <g stroke="{ink}">
      <circle cx="7" cy="-5" r="6" fill="{look.free_colour}"/>
      <circle cx="152" cy="-5" r="6" fill="{look.queue_colour}"/>
      <rect x="285" y="-11" width="20" height="12" rx="3" fill="{look.slow_colour}"/>
    </g>
    {look.arrow(Point(506.0, -5.0), 0.0, ink)}
    <g font-size="15">
      <text x="20">Car driving freely</text>
      <text x="165">Car in a queue</text>
      <text x="312">Camper, lorry or tractor</text>
      <text x="518">Direction a site serves</text>
    </g>
    """
}

fn caption(plan: Scenario, footage: Film, speed: F64) -> Text {
  star = footage.star
  "Both sides follow the same {star.kind.noun()} to {plan.destination(star.direction)} "
    + "(day {star.day + 1}, vehicle {star.vehicle}) among the same drivers, at {speed}× real speed."
}
