import ./plane { direction_at }
import ./shapes { is_at, prism, square }

expect square().area() == 10_000.0
expect prism().area() == 3600.0
expect is_at(prism().center(), 20.0, 0.0)
expect is_at(square().facets[0].outward, 0.0, -1.0)
expect is_at(square().facets[1].mirror(point(20.0, 5.0)), 80.0, 5.0)

test "an outline holds what's inside it by the margin" {
  expect square().holds(point(45.0, 0.0))
  expect not square().holds(point(45.0, 0.0), margin: 6.0)
  expect not square().holds(point(0.0, -51.0))
}

test "a part is what lies beyond the line" {
  east = point(1.0, 0.0)
  expect square().part_beyond(east, 20.0)?.area() == 3000.0
  expect square().part_beyond(east, -70.0)?.area() == 10_000.0
  expect square().part_beyond(east, 50.0) is none
  expect prism().part_beyond(point(0.0, 1.0), 0.0)?.area() == 1800.0
}

test "the parts on the two sides of any line add up to the whole" (degrees: u16, offset: i8) {
  toward = direction_at(F64(degrees))
  one = prism().part_beyond(toward, F64(offset))?.area() else 0.0
  other = prism().part_beyond(-toward, -F64(offset))?.area() else 0.0
  expect one >= 0.0 and other >= 0.0 and (one + other).is_near(3600.0, 1e-6)
}
