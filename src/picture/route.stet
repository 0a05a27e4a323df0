// The road's shape on the map, worked out from its sections' lengths and turns.
import math { pi }
import /src/scenario { Section }
import ./geometry { Area, Point }

// A place on the centre line, facing outbound. Its height is above the start of the road.
pub data Pose { point: Point, heading: F64, height_m: F64 }

// The point this many pixels to the right, or to the left if it's negative.
pub fn Pose.beside(self, pixels: F64) -> Point { @point.moved(@heading + pi / 2.0, pixels) }

data Arc { section: Section, start_m: F64, start: Pose }

pub type Route { arcs: List<Arc>, pub readonly length_m: F64, pub readonly pixels_per_metre: F64 }

fn Arc.pose(self, along_m: F64, pixels_per_metre: F64) -> Pose {
  turn = -@section.turn_degrees.to_radians() * along_m / @section.length_m
  half = turn / 2.0
  chord = if half == 0.0 { along_m } else { along_m * half.sin() / half }
  Pose {
    point: @start.point.moved(@start.heading + half, chord * pixels_per_metre),
    heading: @start.heading + turn,
    height_m: @start.height_m + along_m * @section.grade_percent / 100.0,
  }
}

fn lay_out(sections: [Section], origin: Point, heading: F64, pixels_per_metre: F64) -> Route {
  var arcs = List<Arc>(), start_m = 0.0, start = Pose { point: origin, heading, height_m: 0.0 }
  for section in sections {
    arc = Arc { section, start_m, start }
    arcs.push(arc)
    start = arc.pose(section.length_m, pixels_per_metre)
    start_m += section.length_m
  }

  Route { arcs, length_m: start_m, pixels_per_metre }
}

// The road, turned so that it fills as much of `frame` as it can.
pub fn Route.new(sections: [Section], frame: Area) -> Route {
  var heading = 0.0, scale = 0.0, centre = Point(0.0, 0.0)
  for degrees in -90..90 {
    angle = F64(degrees).to_radians()
    extent = Area.enclosing(lay_out(sections, Point(0.0, 0.0), angle, 1.0).centre_line())
    fit = min(frame.width() / extent.width(), frame.height() / extent.height())
    if fit > scale {
      heading = angle
      scale = fit
      centre = extent.centre()
    }
  }

  origin = Point(frame.centre().x - centre.x * scale, frame.centre().y - centre.y * scale)
  lay_out(sections, origin, heading, scale)
}

// The first and last sections carry on past the ends of the road.
fn Route.arc(self, at_m: F64) -> Arc {
  @arcs[@arcs[1..].partition_point(arc => arc.start_m <= at_m)]
}

pub fn Route.section(self, at_m: F64) -> Section { @arc(at_m).section }

pub fn Route.pose(self, at_m: F64) -> Pose {
  arc = @arc(at_m)
  arc.pose(at_m - arc.start_m, @pixels_per_metre)
}

// Evenly spaced poses, including both ends.
pub fn Route.poses(self, steps: Size) -> List<Pose> {
  List.filled_by(steps + 1, step => @pose(@length_m * F64(step) / F64(steps)))
}

pub fn Route.centre_line(self) -> List<Point> { @poses(600).map(pose => pose.point) }

// The lowest and highest that the road goes.
pub fn Route.height_range(self) -> (F64, F64) {
  heights =
    (@arcs.map(arc => arc.start.height_m) + [@pose(@length_m).height_m]).sorted_by(height => height)
  (heights[0], heights[heights.size - 1])
}

test "a left turn goes up the page, and a climb gains height" {
  quarter = Section { length_m: 50.0 * pi, sight_m: 50.0, turn_degrees: 90.0, grade_percent: 10.0 }
  end = lay_out([quarter], Point(0.0, 0.0), 0.0, 1.0).pose(quarter.length_m)
  expect end.point.distance(Point(100.0, -100.0)) < 0.001 and end.height_m.is_near(15.7, 0.1)
}

test "a road of any shape fits its frame" {
  turn_degrees = each(0.0, 40.0, -180.0, 360.0)
  frame = Area.around(Point(400.0, 200.0), 600.0, 200.0)
  line = Route([Section { length_m: 900.0, sight_m: 50.0, turn_degrees }], frame).centre_line()
  expect Area.around(frame.centre(), 600.01, 200.01).contains(Area.enclosing(line))
}
