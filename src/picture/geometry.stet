// Points and boxes in the picture, in pixels, with y running down.

pub data Point { x: F64, y: F64 }

pub fn Point.new(x: F64, y: F64) -> Point { Point { x, y } }

// A heading is in radians, clockwise from the right.
pub fn Point.moved(self, heading: F64, distance: F64) -> Point {
  Point(@x + distance * heading.cos(), @y + distance * heading.sin())
}

// The point that's this share of the way to the other.
pub fn Point.toward(self, other: Point, share: F64) -> Point {
  Point(@x + (other.x - @x) * share, @y + (other.y - @y) * share)
}

pub fn Point.distance(self, other: Point) -> F64 { (@x - other.x).hypot(@y - other.y) }

// A number for the file, where a tenth of a pixel is fine enough.
pub fn short(value: F64) -> F64 { value.round_to(1) }

pub fn Point.svg(self) -> Text { "{short(@x)},{short(@y)}" }

pub fn point_list(points: [Point]) -> Text { points.map(point => point.svg()).join(" ") }

pub data Area { left: F64, top: F64, right: F64, bottom: F64 }

pub fn Area.around(centre: Point, width: F64, height: F64) -> Area {
  (left, top) = (centre.x - width / 2.0, centre.y - height / 2.0)
  Area { left, top, right: left + width, bottom: top + height }
}

pub fn Area.enclosing(points: [Point]) -> Area {
  var area = Area.around(points[0], 0.0, 0.0)
  for point in points {
    area.left = min(area.left, point.x)
    area.top = min(area.top, point.y)
    area.right = max(area.right, point.x)
    area.bottom = max(area.bottom, point.y)
  }

  area
}

pub fn Area.width(self) -> F64 { @right - @left }
pub fn Area.height(self) -> F64 { @bottom - @top }
pub fn Area.centre(self) -> Point { Point((@left + @right) / 2.0, (@top + @bottom) / 2.0) }

pub fn Area.overlaps(self, other: Area) -> Bool {
  @left < other.right and other.left < @right and @top < other.bottom and other.top < @bottom
}

pub fn Area.contains(self, other: Area) -> Bool {
  @left <= other.left and other.right <= @right and @top <= other.top and other.bottom <= @bottom
}

pub fn Area.intersection(self, other: Area) -> Area {
  Area {
    left: max(@left, other.left),
    top: max(@top, other.top),
    right: min(@right, other.right),
    bottom: min(@bottom, other.bottom),
  }
}
