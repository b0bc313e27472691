// Points and segments on the bench. The origin is the middle of the stone, y points down, and no
// stone reaches more than 100 units from the origin.
import vectors { Vec2, vec2 }

pub type Point = Vec2<F64>

pub fn point(x: F64, y: F64) -> Point { vec2(x, y) }

pub fn distance(a: Point, b: Point) -> F64 {
  spec square = (a.x - b.x) * (a.x - b.x) + (a.y - b.y) * (a.y - b.y)
  claim if is_on_bench(a) and is_on_bench(b) {
    result >= 0.0 and (result * result - square).abs() <= 1e-8
  }

  (a - b).length()
}

// The limits on x and y follow from the length, but the prover has to be told them.
pub spec fn is_direction(v: Point, tolerance: F64) -> Bool {
  v.x.abs() <= 2.0 and v.y.abs() <= 2.0 and (v.length_squared() - 1.0).abs() <= tolerance
}

// A proof about rounding needs a limit on size. This one is ten times that of any stone.
pub fn is_on_bench(place: Point) -> Bool { place.x.abs() <= 1000.0 and place.y.abs() <= 1000.0 }

// The direction of length 1 that's turned clockwise from east by this many degrees.
pub fn direction_at(degrees: F64) -> Point {
  point(degrees.to_radians().cos(), degrees.to_radians().sin())
}

pub data Segment { from: Point, to: Point }

pub fn Segment.length(self) -> F64 { distance(@from, @to) }

// The point that's this share of the way along.
pub fn Segment.at(self, share: F64) -> Point { @from + (@to - @from) * share }

pub fn Segment.nearest_to(self, place: Point) -> Point {
  span = @to - @from
  if span.length_squared() == 0.0 { return @from }
  @at(((place - @from).dot(span) / span.length_squared()).clamp(0.0, 1.0))
}

pub fn Segment.distance_to(self, place: Point) -> F64 {
  // It's measured to a point of the segment, so it's never too short.
  claim if result <= 1000.0 {
    result == distance(@from, place) or any share: F64 {
      0.0 <= share <= 1.0 and result == distance(@from + (@to - @from) * share, place)
    }
  }

  distance(@nearest_to(place), place)
}

// Where two segments cross. Parallel ones never do, even if they overlap.
pub fn Segment.crossing(self, other: Segment) -> Point? {
  (span, other_span, gap) = (@to - @from, other.to - other.from, other.from - @from)
  turn = span.cross(other_span)
  if turn.abs() < 1e-9 { return none }
  share = gap.cross(other_span) / turn
  other_share = gap.cross(span) / turn
  if 0.0 <= share <= 1.0 and 0.0 <= other_share <= 1.0 { @at(share) } else { none }
}
