// A view from above that travels with the star. The road is straightened out, and the star always
// drives to the right. Lengths and gaps are to scale, and widths aren't.
import markup
import random
import /src/scenario { Direction, Scenario, Site }
import ./animation { Timeline }
import ./film { Reel, Star, Status, Track }
import ./geometry { Point, short }
import ./look { ink, panel_width, tarmac }
import ./route { Route }
import ./terrain

pub const height = 164.0
const banner_height = 34.0
const road_y = (height + banner_height) / 2.0
const lane_width = 17.0

// The vehicles in shapes.html are drawn to this scale.
const pixels_per_metre = 3.2
const shapes: Html = embed "shapes.html"

// The star is kept well to the right, to leave room for its queue.
const star_x = 0.84 * panel_width

pub type CloseUp { plan: read Scenario, star: Star, length: F64 }

pub fn CloseUp.new(plan: Scenario, star: Star) -> CloseUp {
  CloseUp { plan, star, length: plan.length_m() * pixels_per_metre }
}

fn CloseUp.x(self, at_m: F64) -> F64 {
  along = at_m * pixels_per_metre
  if @star.direction is :outbound { along } else { @length - along }
}

fn CloseUp.side(self, direction: Direction) -> F64 { look.side(@plan, direction, @star.direction) }

// What both close-ups share. It's drawn once, and each of them refers to it.
pub fn CloseUp.backdrop(self, way: Route) -> Html {
  length = short(@length)
  """
    {shapes}
    <g id="roadside">
      {@trees(way)}
      <path d="M0 0h{length}" stroke="#fbf8ee" stroke-width="{2.0 * lane_width + 6.0}"/>
      <path d="M0 0h{length}" stroke="{tarmac}" stroke-width="{2.0 * lane_width + 2.0}"/>
      <path d="M0 0h{length}" stroke="#d5d8da" stroke-dasharray="14 22"/>
    </g>
    """
}

// Trees keep clear of the sites, to leave room for a pullout and its name.
fn CloseUp.trees(self, way: Route) -> List<Html> {
  var rng = random.new(1), trees = List<Html>(), at_m = 0.0
  while at_m < way.length_m {
    verge: Direction = if rng.chance(0.5) { :outbound } else { :inbound }
    is_at_site = @plan.sites.any(site => {
      site.direction == verge and site.start_m() - 15.0 < at_m < site.end_m() + 15.0
    })

    if not is_at_site and rng.chance(terrain.tree_chance(way.section(at_m).sight_m)) {
      spot = Point(@x(at_m), @side(verge) * (34.0 + 30.0 * rng.float()))
      size = short(0.7 + 0.6 * rng.float())
      trees.push("<use href='#shape-tree' transform='translate({spot.svg()}) scale({size})'/>")
    }

    at_m += 5.0
  }

  trees
}

pub fn CloseUp.draw(self, reel: Reel, timeline: Timeline) -> Html {
  var pullouts = List<Html>()
  for index, site in @plan.sites {
    if site.exists or reel.built.has(index) { pullouts.push(@pullout(site)) }
  }

  edges = @left_edges(reel.star_track(), timeline.frames)
  traffic = reel.tracks.filter_map(track => @vehicle(track, edges, timeline))
  scene: Html = "<use href='#roadside'/>{pullouts}\n{traffic}"
  """
    <rect width="{panel_width}" height="{height}" fill="{look.grass}"/>
    {timeline.slide(0, edges.map(edge => Point(-edge, road_y)), scene)}
    <rect width="{panel_width}" height="{banner_height}" fill="{ink}"/>
    <text x="16" y="23" font-size="16" fill="#c9d2d6">Close up behind the {@star.kind.noun()}</text>
    <g transform="translate({panel_width - 16.0} 24)" text-anchor="end" font-size="20" font-weight="bold">
      {@commentary(reel.statuses, timeline)}
    </g>
    """
}

// Where the view starts in each frame. It stops at the ends of the road.
fn CloseUp.left_edges(self, track: Track, frames: Int) -> List<F64> {
  List.filled_by(frames, frame => {
    shot = track.shots[(frame - track.first_frame).clamp(0, track.shots.size - 1)]
    max(min(@x(shot.at_m) - star_x, @length - panel_width), 0.0)
  })
}

fn CloseUp.pullout(self, site: Site) -> Html {
  side = @side(site.direction)
  half = short((site.end_m() - site.at_m) * pixels_per_metre)
  (inner, outer) = (side * (lane_width + 0.5), side * 2.2 * lane_width)
  colour = if site.exists { ink } else { look.new_colour }
  """
    <g transform="translate({short(@x(site.at_m))})">
      <path d="M{-half - 36.0} {inner}L{-half} {short(outer)}H{half}L{half + 36.0} {inner}"
        fill="#79828a" stroke="{colour}" stroke-width="2.5"/>
      <text y="{side * 51.0 + 5.0}" text-anchor="middle" font-size="16" font-weight="bold"
        fill="{colour}">{site.name}</text>
    </g>
    """
}

// Returns none for a vehicle that never comes into view.
fn CloseUp.vehicle(self, track: Track, edges: [F64], timeline: Timeline) -> Html? {
  offsets = look.lane_offsets(track)
  lane = lane_width * @side(track.direction)
  points =
    List.filled_by(offsets.size, index => Point(@x(track.shots[index].at_m), offsets[index] * lane))
  is_in_view = List.filled_by(points.size, index => {
    -150.0 < points[index].x - edges[track.first_frame + index] < panel_width + 150.0
  })

  from = try is_in_view.find(true)
  to = 1 + (try is_in_view.find_last_where(is_seen => is_seen))
  degrees = if track.direction == @star.direction { 0 } else { 180 }
  shape: Html = "<use href='#shape-{track.kind}' transform='rotate({degrees})'/>"

  first = track.first_frame + from
  painted = timeline.paint(first, look.colours(track)[from..to], shape)
  timeline.show(first, track.first_frame + to, timeline.slide(first, points[from..to], painted))
}

fn CloseUp.commentary(self, statuses: [Status], timeline: Timeline) -> List<Html> {
  var lines = List<Html>(), first = 0
  for spell in statuses.chunks_by(status => status) {
    (words, colour) = @describe(spell[0])
    lines.push(timeline.show(first, first + spell.size, "<text fill='{colour}'>{words}</text>"))
    first += spell.size
  }

  lines
}

fn CloseUp.describe(self, status: Status) -> (Text, Text) {
  match status {
    :driving(0) => ("Nobody stuck behind", look.free_colour)
    :driving(queue) => ("{queue} stuck behind", "#ff8a78")
    :aside => ("Pulled aside to let them by", look.slow_colour)
    :arrived => ("Arrived at {@plan.destination(@star.direction)}", "#fff")
  }
}
