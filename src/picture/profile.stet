// The road from the side, with what each candidate saves alone. A line joins each site's dot to its
// label, and the chart grows until every label has room.
//
// Each label reaches from its line toward the middle. Those of one half of the road go above it,
// and the others below. They're placed from the middle outward, each beyond all that's in its way,
// so no line crosses a label.
import markup
import /src/measures { Saving }
import /src/report
import /src/scenario { Scenario }
import /src/study { Study }
import ./geometry { Area, Point, point_list, short }
import ./label_text { LabelText, font_size, font_weight, line_height }
import ./lettering { fitted }
import ./look { Block, faint_ink, ink, new_colour }
import ./route { Route }

const hill_height = 150.0
const indent = 9.0  // from a label's line to its words
const gap = 3.0

// The hill has at least this much sky above it, and ground below.
const least_margin = 19.0

data Marker { dot: Point, name: Text, figure: Text, is_shown: Bool }

pub fn draw(plan: Scenario, way: Route, findings: Study, width: F64) -> Block {
  road = List.filled_by(201, step => point_at(way, way.length_m * F64(step) / 200.0, width))
  sites = markers(plan, way, findings, width)
  var taken = road.map(point => Area.around(point, 3.0, 3.0))
  taken.extend(sites.map(site => Area.around(site.dot, 13.0, 13.0)))

  // A climb leaves room at its upper left and lower right.
  climbs = road[road.size - 1].y <= road[0].y
  var labels = List<Html>(), top = -least_margin, base = hill_height + least_margin
  for site in sites.sorted_by(site => (site.dot.x - width / 2.0).abs()) {
    goes_left = site.dot.x > width / 2.0
    room = if goes_left { site.dot.x } else { width - site.dot.x }
    text = LabelText(["{site.name}:", site.figure], room - indent)
    area = place(site.dot, text, goes_left, goes_up: goes_left == climbs, taken: taken)
    labels.push(label(site, text, area, goes_left))
    taken.push(area)
    top = min(top, area.top.floor())
    base = max(base, area.bottom.ceil())
  }

  (low, high) = way.height_range()
  extent = "{plan.from} to {plan.to}: {report.kilometres(way.length_m)}, "
    + "with {(high - low).round()} m from lowest to highest"

  // Where dots overlap, the shown arrangement's are on top.
  dots = sites.sorted_by(site => site.is_shown).map(site => site.circle())
  drawn: Html = """
    <g transform="translate(0 {-top})" font-size="{font_size}">
      <polygon points="0,{base} {point_list(road)} {width},{base}" fill="{look.grass}"/>
      <polyline points="{point_list(road)}" fill="none" stroke="{ink}" stroke-width="2"/>
      {labels}{dots}
      <g transform="translate(0 {base + 19.0})" fill="{faint_ink}">{fitted(extent, font_size, width)}</g>
    </g>
    """

  Block { drawn, height: base - top + 30.0 }
}

// A road that's nearly level is drawn that way.
fn point_at(way: Route, at_m: F64, width: F64) -> Point {
  (low, high) = way.height_range()
  rise = (way.pose(at_m).height_m - (low + high) / 2.0) / max(high - low, way.length_m / 50.0)
  Point(width * at_m / way.length_m, hill_height * (0.5 - rise))
}

fn markers(plan: Scenario, way: Route, findings: Study, width: F64) -> List<Marker> {
  findings.ranking.filter_map(trial => {
    [index] = trial.built else return none
    Marker {
      dot: point_at(way, plan.sites[index].at_m, width),
      name: plan.sites[index].name,
      figure: Saving(plan, findings, trial).words(),
      is_shown: findings.shown().built.has(index),
    }
  })
}

// The area for a label, which has one side in line with its dot.
fn place(dot: Point, text: LabelText, goes_left: Bool, goes_up: Bool, taken: [Area]) -> Area {
  (width, height) = (indent + text.width(), text.height())
  left = if goes_left { dot.x - width } else { dot.x }
  var top = dot.y
  for other in taken {
    if other.right < left or left + width < other.left { continue }
    top = if goes_up { min(top, other.top - gap - height) } else { max(top, other.bottom + gap) }
  }

  Area { left, top, right: left + width, bottom: top + height }
}

fn Marker.colour(self) -> Str {
  if @is_shown { new_colour } else { faint_ink }
}

fn Marker.circle(self) -> Html {
  "<circle transform='translate({@dot.svg()})' r='6' fill='{@colour()}' stroke='#fff'/>"
}

fn label(site: Marker, text: LabelText, area: Area, goes_left: Bool) -> Html {
  (sign, anchor) = if goes_left { (-1.0, "end") } else { (1.0, "start") }
  bend = Point(site.dot.x, area.top + line_height / 2.0)
  tip = Point(bend.x + sign * (indent - gap), bend.y)
  words = text.draw(bend.x + sign * indent, area.top)
  weight = font_weight(site.is_shown)
  """
    <g fill="{site.colour()}" font-weight="{weight}" text-anchor="{anchor}">
      <polyline class="leader" points="{point_list([site.dot, bend, tip])}" fill="none" stroke="{site.colour()}"/>
      {words}
    </g>
    """
}
