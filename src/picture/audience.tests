// Watches the finished picture frame by frame, and compares each side with the day that the caption
// names, driven again on the road and in the period that the side's heading names.
import /src/drivers
import /src/scenario { Direction, Scenario }
import /src/simulation { Simulation }
import /src/vehicles { Kind }
import ./geometry { Point }
import ./look { panel_width }
import ./overview
import ./route { Route }
import ./viewer { Drawing, Frame, Mark, phrases }

const close_up_scale = 3.2

// In pixels. This covers dropped key frames, and the rounding of points and times.
const tolerance = 0.7

// The vehicle that the caption says is followed.
data Followed { day: Int, direction: Direction, vehicle: Int }

// A vehicle that should be in the picture. `at_m` is its middle, measured as sites are.
data Vehicle {
  direction: Direction,
  kind: Kind,
  at_m: F64,
  colour: Text,
  is_followed: Bool,
  is_parked: Bool,
}

fn read_caption(plan: Scenario, marks: [Mark]) -> Followed {
  [caption] = phrases(marks).filter(text => text.starts_with("Both sides")) else panic("no caption")
  numbers = caption.words().filter_map(word => word.trim_suffix(",").trim_suffix(")").to_int())
  direction: Direction = if caption.contains("to {plan.to} (") { :outbound } else { :inbound }
  Followed { day: numbers[0] - 1, direction, vehicle: numbers[1] }
}

// A side's heading names its road, and then any period.
fn split_heading(side: [Mark]) -> (Text, Text?) {
  map = side.first_where(mark => mark.has("href", "#map")) else panic("no map")
  [heading] =
    phrases(side.filter(mark => 0.0 < map.window.y - mark.point.y < 42.0)) else panic("no heading")

  (road, period) = heading.cut_text(" — ")
  (road, period)
}

// The description, with the period that a side's heading names as its only traffic.
fn read_period(plan: Scenario, side: [Mark]) -> Scenario {
  name = split_heading(side).1 else return plan
  plan.during(
    plan.periods()?.first_where(period => period.name == name) else panic("no such period")
  )
}

// The sites that a side's heading says are built.
fn read_heading(plan: Scenario, side: [Mark]) -> List<Int> {
  (heading, _) = split_heading(side)
  if heading == "The present road" { return [] }

  names = (heading.cut_text(" at ").1 else "").split_text(" + ")
  names.map(name => plan.sites.find_where(site => site.name == name) else panic("no such site"))
}

fn on_side(marks: [Mark], is_right: Bool) -> List<Mark> {
  marks.filter(mark => {
    x = if mark.window.x > 0.0 { mark.window.x } else { mark.point.x }
    is_right == (x > 800.0)
  })
}

// Returns the sites that are built on the right. `speed` is how much faster than life it plays.
pub fn watch(plan: Scenario, picture: Str, speed: F64) -> List<Int> {
  drawing = Drawing(picture)
  followed = read_caption(plan, drawing.marks())
  built = [false, true].map(is_right => read_heading(plan, on_side(drawing.marks(), is_right)))
  expect built[0].is_empty()

  filmed = [false, true].map(is_right => read_period(plan, on_side(drawing.marks(), is_right)))
  expect filmed[0] == filmed[1]

  day = drivers.draw_days(filmed[0])[followed.day]
  var roads = built.map(sites => Simulation(plan, day, sites))
  driver = roads[0].stream(followed.direction).drivers[followed.vehicle]
  expect phrases(drawing.marks())[0].starts_with("Behind the {driver.kind}")

  way = overview.fit_route(plan)
  count = (drawing.seconds * speed * 2.0).round().to_int() else panic("no duration")
  for index in 0..count {
    marks = drawing.marks(Frame { index, count })
    for side, edit traffic in roads {
      while traffic.tick <= driver.arrival + index { traffic.step() }

      shown = on_side(marks, side == 1)
      (map, close_up) = (window_with(shown, "#map"), window_with(shown, "#roadside"))
      vehicles = on_the_road(plan, traffic, followed)
      if index == 0 {
        check_pullouts(plan, way, built[side], followed, map, close_up)
        check_arrows(plan, way, map)
      }

      check_map(plan, way, vehicles, map)
      check_close_up(plan, vehicles, followed, close_up)
      expect phrases(close_up.marks).last() == commentary(plan, traffic, followed)
    }
  }

  expect roads.all(traffic => commentary(plan, traffic, followed).starts_with("Arrived"))
  built[1]
}

// A map or a close-up. Its points, and its left edge, are measured from the origin of its backdrop.
data Window { marks: List<Mark>, left: F64 }

fn window_with(side: [Mark], backdrop: Str) -> Window {
  origin = side.first_where(mark => mark.has("href", backdrop)) else panic("no {backdrop}")
  var marks = side.filter(mark => mark.window == origin.window)
  for edit mark in marks {
    mark.point = Point(mark.point.x - origin.point.x, mark.point.y - origin.point.y)
  }

  Window { marks, left: origin.window.x - origin.point.x }
}

fn on_the_road(plan: Scenario, traffic: Simulation, followed: Followed) -> List<Vehicle> {
  var vehicles = List<Vehicle>()
  for direction in Direction.all {
    stream = traffic.stream(direction)
    for number, state in stream.lane.whereabouts {
      if state is :finished { continue }

      (kind, trip) = (stream.drivers[number].kind, stream.trips[number])
      middle = F64(stream.front(number) - kind.length / 2) / 1000.0
      car_colour = if trip.held_up_by is none { look.free_colour } else { look.queue_colour }
      vehicles.push(Vehicle {
        direction,
        kind,
        at_m: if direction is :outbound { middle } else { plan.length_m() - middle },
        colour: if kind is :car { car_colour } else { look.slow_colour },
        is_followed: (direction, number) == (followed.direction, followed.vehicle),
        is_parked: state is :aside and trip.speed == 0,
      })
    }
  }

  vehicles
}

// 1 if this direction's own side is on the right of someone who's facing outbound, or else -1.
fn own_side(plan: Scenario, direction: Direction) -> F64 {
  if (plan.drive_on, direction) is (:right, :outbound) | (:left, :inbound) { 1.0 } else { -1.0 }
}

// How many lanes a mark on the map is toward this direction's side. It's none if the mark isn't
// level with `at_m`.
fn map_lanes(plan: Scenario, way: Route, at_m: F64, direction: Direction, mark: Mark) -> F64? {
  pose = way.pose(at_m)
  (dx, dy) = (mark.point.x - pose.point.x, mark.point.y - pose.point.y)
  if (dx * pose.heading.cos() + dy * pose.heading.sin()).abs() > tolerance { return none }
  (dy * pose.heading.cos() - dx * pose.heading.sin()) * own_side(plan, direction) / 7.0
}

// The same for a close-up, where the vehicle that's followed drives to the right.
fn close_up_lanes(
  plan: Scenario,
  followed: Followed,
  at_m: F64,
  direction: Direction,
  mark: Mark,
) -> F64? {
  (along, facing) = if followed.direction is :outbound {
    (at_m, 1.0)
  } else {
    (plan.length_m() - at_m, -1.0)
  }

  if (mark.point.x - along * close_up_scale).abs() > tolerance { return none }
  mark.point.y * facing * own_side(plan, direction) / 17.0
}

// A vehicle is somewhere from the wrong side to a pullout, and is clear of the road once it's
// parked.
fn Vehicle.could_be(self, lanes: F64?) -> Bool {
  lanes is some(across) and (if @is_parked { 1.4 } else { -0.6 }) < across < 1.7
}

fn check_map(plan: Scenario, way: Route, vehicles: [Vehicle], map: Window) {
  dots = map.marks.filter(mark => mark.has("r", "3.2") or mark.has("width", "11"))
  rings = map.marks.filter(mark => mark.has("r", "14"))
  expect dots.size == vehicles.size and rings.size == vehicles.count(each => each.is_followed)
  for vehicle in vehicles {
    here = (copy dots + rings).filter(
      mark => vehicle.could_be(map_lanes(plan, way, vehicle.at_m, vehicle.direction, mark))
    )
    expect here.any(mark => mark.fill == vehicle.colour and not mark.has("r", "14"))
    if vehicle.is_followed { expect here.any(mark => mark.has("r", "14")) }
  }
}

fn check_close_up(plan: Scenario, vehicles: [Vehicle], followed: Followed, close_up: Window) {
  var shapes = close_up.marks.filter(mark => (mark.tag.get("href") else "").starts_with("#shape-"))
  for vehicle in vehicles {
    found = shapes.find_where(mark => {
      mark.has("href", "#shape-{vehicle.kind}")
        and mark.has("transform", "rotate(0)") == (vehicle.direction == followed.direction)
        and mark.fill == vehicle.colour
        and vehicle.could_be(close_up_lanes(plan, followed, vehicle.at_m, vehicle.direction, mark))
    })

    along = if followed.direction is :outbound {
      vehicle.at_m
    } else {
      plan.length_m() - vehicle.at_m
    }

    is_in_view = -20.0 < along * close_up_scale - close_up.left < panel_width + 20.0
    if vehicle.is_followed { expect is_in_view }
    if is_in_view { expect found is not none }
    if found is some(index) { _ = shapes.remove(index) }
  }

  expect shapes.is_empty()
}

fn check_pullouts(
  plan: Scenario,
  way: Route,
  built: [Int],
  followed: Followed,
  map: Window,
  close_up: Window,
) {
  for index, site in plan.sites {
    is_open = site.exists or built.has(index)
    expect is_open == map.marks.any(mark => {
      lanes = map_lanes(plan, way, site.at_m, site.direction, mark)
      mark.has("width", "24") and lanes is some(across) and across.is_near(1.7, 0.05)
    })

    expect is_open == close_up.marks.any(mark => {
      lanes = close_up_lanes(plan, followed, site.at_m, site.direction, mark)
      mark.text == site.name and lanes is some(across) and across > 1.0
    })
  }
}

// Every site has an arrow beside it, which points to where its traffic will be a moment later.
fn check_arrows(plan: Scenario, way: Route, map: Window) {
  arrows = map.marks.filter(mark => mark.has("class", "arrow"))
  expect arrows.size == plan.sites.size
  for index, site in plan.sites {
    turn = (arrows[index].tag.get("transform") else "").cut_text("rotate(").1 else panic("no turn")
    heading = (turn.trim_suffix(")").to_float() else panic("no angle")).to_radians()
    pose = way.pose(site.at_m)
    next = way.pose(site.at_m + if site.direction is :outbound { 0.1 } else { -0.1 }).point
    step = pose.point.distance(next)
    expect pose.point.moved(heading, step).distance(next) < 0.02 * step

    verge = pose.beside(1.7 * 7.0 * own_side(plan, site.direction))
    reach = verge.distance(arrows[index].point)
    expect reach < 25.0 and verge.moved(heading, reach).distance(arrows[index].point) < tolerance
  }
}

fn commentary(plan: Scenario, traffic: Simulation, followed: Followed) -> Text {
  stream = traffic.stream(followed.direction)
  queue = stream.lane.order.find(followed.vehicle).map(place => stream.queue_behind(place)) else 0
  match stream.lane.whereabouts.get(followed.vehicle) {
    some(:aside) => "Pulled aside to let them by"
    some(:finished) =>
      "Arrived at {if followed.direction is :outbound { plan.to } else { plan.from }}"
    else => if queue == 0 { "Nobody stuck behind" } else { "{queue} stuck behind" }
  }
}
