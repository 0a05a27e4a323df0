// The map of the whole road, with every vehicle on it.
import markup
import math { pi }
import /src/scenario { Scenario, Site }
import ./animation { Timeline }
import ./film { Reel, Track }
import ./geometry { Area, Point, point_list }
import ./labels { Importance, Label }
import ./look { ink, new_colour, panel_width, tarmac }
import ./route { Route }
import ./terrain

pub const height = 350.0
const lane_width = 7.0
const frame = Area { left: 0.0, top: 0.0, right: panel_width, bottom: height }

pub fn fit_route(plan: Scenario) -> Route {
  Route(plan.road, Area.around(frame.centre(), panel_width - 90.0, height - 90.0))
}

// What both maps share. It's drawn once, and each of them refers to it.
pub fn backdrop(way: Route) -> Html {
  line = point_list(way.centre_line())
  """
    <g id="map">
      {terrain.ground(way, frame)}{terrain.trees(way)}
      <g fill="none" stroke-linejoin="round" stroke-linecap="round">
        <polyline points="{line}" stroke="#fbf8ee" stroke-width="{2.0 * lane_width + 5.0}"/>
        <polyline points="{line}" stroke="{tarmac}" stroke-width="{2.0 * lane_width + 1.0}"/>
        <polyline points="{line}" stroke="#8b9299" stroke-width="0.6"/>
      </g>
    </g>
    """
}

pub fn draw(plan: Scenario, way: Route, reel: Reel, timeline: Timeline) -> Html {
  var sites = List<Html>()
  for index, site in plan.sites {
    sites.push(site_mark(plan, way, site, reel.built.has(index)))
  }

  traffic = reel.tracks.map(track => vehicle(plan, way, track, timeline))
  "<use href='#map'/>{sites}{place_names(plan, way, reel.built)}\n{traffic}"
}

// The new pullouts come first, so that they're the last to go unnamed on a crowded map.
fn place_names(plan: Scenario, way: Route, built: [Int]) -> Html {
  var names: List<Label> = [
    Label { text: plan.from, anchor: way.pose(0.0).point, colour: ink, importance: :major },
    Label { text: plan.to, anchor: way.pose(way.length_m).point, colour: ink, importance: :major },
  ]

  var taken = way.centre_line().map(point => Area.around(point, 18.0, 18.0)), arrows = List<Area>()
  for index, site in plan.sites {
    anchor = site_point(plan, way, site)
    is_open = built.has(index) or site.exists
    mark_size = if is_open { 20.0 } else { 8.0 }
    taken.push(Area.around(anchor, mark_size, mark_size))
    arrows.push(Area.around(arrow_point(plan, way, site, is_open), 8.0, 8.0))

    importance: Importance = if is_open { :major } else { :minor }
    label = Label { text: site.name, anchor, colour: look.faint_ink, importance }
    if built.has(index) {
      names.insert(0, Label { ..label, colour: new_colour })
    } else {
      names.push(label)
    }
  }

  labels.draw(names, frame, taken, arrows)
}

fn site_point(plan: Scenario, way: Route, site: Site) -> Point {
  way.pose(site.at_m).beside(1.7 * lane_width * look.side(plan, site.direction))
}

// The way that the site's own traffic drives past it.
fn served_heading(way: Route, site: Site) -> F64 {
  way.pose(site.at_m).heading + if site.direction is :outbound { 0.0 } else { pi }
}

// The arrow is ahead of the site's mark, where a parked vehicle can't hide it.
fn arrow_point(plan: Scenario, way: Route, site: Site, is_open: Bool) -> Point {
  site_point(plan, way, site).moved(served_heading(way, site), if is_open { 22.0 } else { 13.0 })
}

fn site_mark(plan: Scenario, way: Route, site: Site, is_new: Bool) -> Html {
  edge = if is_new { new_colour } else { ink }
  is_open = is_new or site.exists
  shape: Html = if is_open {
    "<rect x='-12' y='-6' width='24' height='12' rx='6' fill='#fff' stroke='{edge}' stroke-width='3'/>"
  } else {
    "<circle r='3.5' fill='#fff' stroke='{look.faint_ink}' stroke-width='1.2'/>"
  }

  degrees = served_heading(way, site).to_degrees().round()
  """
    {look.arrow(arrow_point(plan, way, site, is_open), degrees, edge)}
    <g transform="translate({site_point(plan, way, site).svg()}) rotate({degrees})">{shape}</g>
    """
}

// Vehicles are drawn far larger than life, or they couldn't be seen.
fn vehicle(plan: Scenario, way: Route, track: Track, timeline: Timeline) -> Html {
  poses = track.shots.map(shot => way.pose(shot.at_m))
  offsets = look.lane_offsets(track)
  lane = lane_width * look.side(plan, track.direction)
  points = List.filled_by(poses.size, index => poses[index].beside(offsets[index] * lane))

  first = track.first_frame
  shape: Html = if track.kind is :car {
    "<circle r='3.2'/>"
  } else {
    degrees = poses.map(pose => pose.heading.to_degrees())
    timeline.turn(
      first,
      degrees,
      "<rect x='-5.5' y='-3.5' width='11' height='7' rx='2' stroke='{ink}'/>",
    )
  }

  ring: Html = if track.is_star {
    "<circle r='14' fill-opacity='0.3' stroke='{ink}' stroke-width='2'/>"
  } else {
    ""
  }

  painted = timeline.paint(first, look.colours(track), "{ring}{shape}")
  timeline.show(first, first + points.size, timeline.slide(first, points, painted))
}
