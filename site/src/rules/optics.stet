// How light turns at one facet. A direction has a length of 1, so the cross product of two is the
// sine of the angle between them, and the dot product is its cosine.
import ./plane { Point, is_direction, point }

pub const refractive_index = 1.77

const rounding = 1e-9

// The direction that a sight line takes once it has gone from the air into the sapphire.
pub fn refract(heading: Point, outward: Point) -> Point {
  // This is Snell's law, and the line goes on into the stone.
  claim if is_direction(heading, 1e-12) and is_direction(outward, 1e-12) {
    (outward.cross(heading) - 1.77 * outward.cross(result)).abs() <= rounding
      and is_direction(result, rounding)
      and result.dot(outward) < 0.0
  }

  // Its length stays near enough to 1 for the reflections that follow.
  claim if is_direction(heading, 1e-14) and is_direction(outward, 1e-14) {
    is_direction(result, 1e-13)
  }

  sine = outward.cross(heading) / refractive_index
  cosine = (1.0 - sine * sine).sqrt()
  point(-outward.y * sine - outward.x * cosine, outward.x * sine - outward.y * cosine)
}

// Whether a facet that's met from inside acts as a mirror. It does at more than about 34.4° from
// square on, where Snell's law leaves the light no way out.
pub fn is_trapped(heading: Point, outward: Point) -> Bool {
  outward.cross(heading).abs() * refractive_index > 1.0
}

pub fn reflect(heading: Point, outward: Point) -> Point {
  // The line keeps its speed along the facet, and comes away as steeply as it arrived.
  claim if is_direction(heading, 1e-12) and is_direction(outward, 1e-12) {
    (outward.cross(result) - outward.cross(heading)).abs() <= rounding
      and (outward.dot(result) + outward.dot(heading)).abs() <= rounding
  }

  claim if is_direction(heading, 1e-12) and is_direction(outward, 1e-14) {
    (result.length_squared() - heading.length_squared()).abs() <= 3e-13
      and is_direction(result, rounding)
  } by {
    prove heading.x.abs() <= 1.001 and heading.y.abs() <= 1.001
    prove outward.x.abs() <= 1.001 and outward.y.abs() <= 1.001
    prove heading.dot(outward).abs() <= 2.01
  }

  heading - outward * (2.0 * heading.dot(outward))
}
