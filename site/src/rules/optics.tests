import ./plane { direction_at }
import ./shapes { is_at }

// This facet is the top of a stone, so 90° is square on from outside, and 270° is from inside.
const up = point(0.0, -1.0)

expect is_at(refract(direction_at(90.0), up), 0.0, 1.0)

// The sine of 45° is 0.7071, and 0.7071 / 1.77 is 0.3995.
expect is_at(refract(direction_at(45.0), up), 0.3995, 0.9167)
expect is_at(refract(direction_at(135.0), up), -0.3995, 0.9167)

expect is_at(reflect(point(0.8, -0.6), up), 0.8, 0.6)

test "a facet is a mirror beyond sapphire's critical angle, on either side" {
  expect not is_trapped(direction_at(270.0 + 34.3), up)
  expect is_trapped(direction_at(270.0 + 34.5), up)
  expect not is_trapped(direction_at(270.0 - 34.3), up)
  expect is_trapped(direction_at(270.0 - 34.5), up)
}
