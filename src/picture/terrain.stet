// The hillside on the map. It's a sketch, since the planner only describes the road: the ground
// follows the road's heights, and trees grow where the view is short.
import markup
import random
import ./geometry { Area, Point, point_list }
import ./route { Pose, Route }

const cell = 12.0

// From the lowest ground to the highest.
const tints: List<Text> = [
  "#bcd6a3", "#c6dbab", "#d0e0b3", "#dae4bb", "#e2e5c1", "#e5e1c0", "#e2d9bb", "#ddd2ba", "#e6dfd2",
  "#f1eee8",
]

// Sight distances from this up count as open country.
const open_sight_m = 300.0

// How likely a spot beside the road is to have a tree.
pub fn tree_chance(sight_m: F64) -> F64 { max(1.0 - sight_m / open_sight_m, 0.06) }

// The road's heights, weighted toward the nearest.
fn ground_height(road: [Pose], point: Point) -> F64 {
  var total = 0.0, weights = 0.0
  for pose in road {
    weight = 1.0 / (point.distance(pose.point).powi(2) + 2500.0).powi(2)
    total += weight * pose.height_m
    weights += weight
  }

  total / weights
}

data Corner { point: Point, height: F64 }

// The part of a cell that's at or above `level`, as in marching squares.
fn part_above(corners: [Corner], level: F64) -> List<Point> {
  var outline = List<Point>()
  for index, from in corners {
    to = corners[(index + 1) % corners.size]
    if from.height >= level { outline.push(from.point) }
    if (from.height >= level) != (to.height >= level) {
      outline.push(from.point.toward(to.point, (level - from.height) / (to.height - from.height)))
    }
  }

  outline
}

fn cells(road: [Pose], frame: Area) -> List<List<Corner>> {
  var found = List<List<Corner>>(), y = frame.top
  while y < frame.bottom {
    var x = frame.left
    while x < frame.right {
      points = [Point(x, y), Point(x + cell, y), Point(x + cell, y + cell), Point(x, y + cell)]
      found.push(points.map(point => Corner { point, height: ground_height(road, point) }))
      x += cell
    }

    y += cell
  }

  found
}

// Bands of colour for height, each drawn over the one below.
pub fn ground(way: Route, frame: Area) -> List<Html> {
  grid = cells(way.poses(120), frame)
  (low, high) = way.height_range()
  step = max(high - low, 10.0) / F64(tints.size)
  var bands: List<Html> = [
    "<rect width='{frame.width()}' height='{frame.height()}' fill='{tints[0]}'/>",
  ]
  for band in 1..tints.size {
    level = low + step * F64(band)
    var path = ""
    for corners in grid {
      is_covered =
        band + 1 < tints.size and corners.all(corner => corner.height >= level + 1.5 * step)
      outline = part_above(corners, level)
      if not is_covered and not outline.is_empty() { path.add("M{point_list(outline)}z") }
    }

    bands.push("<path d='{path}' fill='{tints[band]}'/>\n")
  }

  bands
}

pub fn trees(way: Route) -> Html {
  line = way.centre_line()
  var rng = random.new(1), path = ""
  for _ in 0..520 {
    at_m = rng.float() * way.length_m
    spot = way.pose(at_m).beside(20.0 * rng.normal())
    if rng.chance(tree_chance(way.section(at_m).sight_m))
        and line.all(point => point.distance(spot) > 16.0) {
      path.add("M{spot.svg()}m0-6l4 10h-8z")
    }
  }

  "<path d='{path}' fill='#6f9d68'/>"
}

test "a level cuts a cell where the ground crosses it" {
  corners = [(0.0, 0.0, 0.0), (10.0, 0.0, 4.0), (10.0, 10.0, 4.0), (0.0, 10.0, 0.0)].map(
    ((x, y, height)) => Corner { point: Point(x, y), height }
  )
  expect point_list(part_above(corners, 1.0)) == "2.5,0 10,0 10,10 2.5,10"
  expect part_above(corners, 5.0).is_empty()
}
