// Plain shapes for tests whose answers are worked out by hand.
import ./outline { Outline }
import ./plane { Point, distance, point }

// A square of 100 by 100, centered on the origin.
pub fn square() -> Outline {
  Outline([point(-50.0, -50.0), point(50.0, -50.0), point(50.0, 50.0), point(-50.0, 50.0)])
}

// A right-angled prism, with its long side to the west and its point to the east.
pub fn prism() -> Outline {
  Outline([point(0.0, -60.0), point(60.0, 0.0), point(0.0, 60.0)])
}

pub fn is_at(place: Point, x: F64, y: F64) -> Bool { distance(place, point(x, y)) < 0.01 }
