fn segment(x1: F64, y1: F64, x2: F64, y2: F64) -> Segment {
  Segment { from: point(x1, y1), to: point(x2, y2) }
}

test "the distance to a segment is measured to its side, or else to its nearer end" {
  flat = segment(0.0, 0.0, 10.0, 0.0)
  expect flat.distance_to(point(4.0, -3.0)) == 3.0
  expect flat.distance_to(point(13.0, 4.0)) == 5.0
  expect flat.distance_to(point(-6.0, 8.0)) == 10.0
  expect segment(1.0, 1.0, 1.0, 1.0).distance_to(point(4.0, 5.0)) == 5.0
}

test "segments cross only within their ends" {
  flat = segment(0.0, 0.0, 8.0, 0.0)
  expect flat.crossing(segment(1.0, -1.0, 5.0, 3.0)) == point(2.0, 0.0)
  expect flat.crossing(segment(3.0, 1.0, 5.0, 3.0)) is none
  expect flat.crossing(segment(9.0, -1.0, 9.0, 1.0)) is none
  expect flat.crossing(segment(2.0, 0.0, 12.0, 0.0)) is none
}

expect distance(direction_at(90.0), point(0.0, 1.0)) < 1e-12
