const ten_frames = Timeline { frames: 10, seconds: 5.0, still: 3 }

test "steady motion needs only its ends, which are held for the rest of the loop" {
  points = [0.0, 10.0, 20.0, 30.0].map(x => Point(x, 1.0))
  expect ten_frames.slide(2, points, "").text()
    == "<g transform='translate(10,1)'><animateTransform attributeName='transform' type='translate' "
      + "dur='5.000s' repeatCount='indefinite' keyTimes='0;0.2;0.5;1' values='0,1;0,1;30,1;30,1'/></g>"
}

test "something is shown only in its frames, and in the still only if that's one of them" {
  late = ten_frames.show(4, 8, "").text()
  expect late.starts_with("<g display='none'>")
  expect late.contains("keyTimes='0;0.4;0.8;1' values='none;inline;none;none'")
  expect ten_frames.show(0, 10, "").text() == "<g></g>\n"
}

test "dropping key frames moves nothing by more than the tolerance" (steps: List<(i8, i8)>) {
  var points: List<Point> = [Point(0.0, 0.0)]
  for index, (dx, dy) in steps {
    points.push(Point(points[index].x + F64(dx) / 16.0, points[index].y + F64(dy) / 16.0))
  }

  kept = corners(points, 1.0)
  expect kept[0] == 0 and kept.last() == steps.size
  for leg in 1..kept.size {
    (from, to) = (points[kept[leg - 1]], points[kept[leg]])
    for index in kept[leg - 1]..kept[leg] {
      share = F64(index - kept[leg - 1]) / F64(kept[leg] - kept[leg - 1])
      expect points[index].x.is_near(from.x + share * (to.x - from.x), 1.000001)
      expect points[index].y.is_near(from.y + share * (to.y - from.y), 1.000001)
    }
  }
}
