// The shape of a stone, or of a piece of one: a convex polygon whose sides are its facets.
import ./compass { Compass }
import ./plane { Point, Segment, is_direction, is_on_bench, point }

pub type Facet { pub readonly edge: Segment, pub readonly outward: Point }
  claim is_on_bench(@edge.from) and is_on_bench(@edge.to)
  // `outward` has a length of 1, is square to the edge, and is on its left as it's seen on the
  // screen.
  claim is_direction(@outward, 1e-14)
  claim @outward.dot(@edge.to - @edge.from).abs() <= 1e-11
  claim @outward.cross(@edge.to - @edge.from) > 0.0

// It's none if the edge is too short to have a direction.
fn Facet.along(edge: Segment) -> Facet? {
  require is_on_bench(edge.from) and is_on_bench(edge.to)

  span = edge.to - edge.from
  length = span.length()
  if length < 1e-9 { return none }
  Facet { edge, outward: point(span.y / length, -span.x / length) }
}

// How far a place is inside this facet's line. It's negative outside.
pub fn Facet.depth_of(self, place: Point) -> F64 { (@edge.from - place).dot(@outward) }

// Whether a loupe can see the outside of this facet. One that's exactly side on can't be seen.
pub fn Facet.faces(self, view: Compass) -> Bool { view.gaze().dot(@outward) < -1e-9 }

// Where a place would seem to be if this facet were a mirror.
pub fn Facet.mirror(self, place: Point) -> Point { place + @outward * (2.0 * @depth_of(place)) }

pub type Outline { pub readonly facets: List<Facet> }

// The corners go clockwise, as they're seen on the screen.
pub fn Outline.new(corners: [Point]) -> Outline {
  claim every facet in result.facets {
    (any corner in corners { identical(facet.edge.from, corner) })
      and (any corner in corners { identical(facet.edge.to, corner) })
  }

  var facets = List<Facet>()
  for i, corner in corners {
    edge = Segment { from: corner, to: corners[(i + 1) % corners.size] }
    if Facet.along(edge) is some(facet) { facets.push(facet) }
  }

  Outline { facets }
}

pub spec fn Outline.has_facet(self, facet: Facet) -> Bool {
  any it in @facets { identical(it, facet) }
}

pub fn Outline.corners(self) -> List<Point> { @facets.map(facet => facet.edge.from) }

pub fn Outline.area(self) -> F64 {
  var doubled = 0.0
  for facet in @facets { doubled += facet.edge.from.cross(facet.edge.to) }
  doubled / 2.0
}

// The center of gravity.
pub fn Outline.center(self) -> Point {
  var sum = point(0.0, 0.0)
  for facet in @facets {
    sum += (facet.edge.from + facet.edge.to) * facet.edge.from.cross(facet.edge.to)
  }

  sum / (6.0 * @area())
}

// Whether a place is inside, and at least `margin` from every facet.
pub fn Outline.holds(self, place: Point, margin: F64 = 0.0) -> Bool {
  @facets.all(facet => facet.depth_of(place) >= margin)
}

// The part that lies more than `offset` from the origin in the direction `toward`, if there is one.
pub fn Outline.part_beyond(self, toward: Point, offset: F64) -> Outline? {
  // None of it is on the near side, but for rounding.
  claim if result is some(part) and is_direction(toward, 1e-8) and offset.abs() <= 1000.0 {
    every facet in part.facets {
      facet.edge.from.dot(toward) - offset >= -1e-9 and facet.edge.to.dot(toward) - offset >= -1e-9
    }
  }

  var corners = List<Point>()
  for facet in @facets {
    invariant if is_direction(toward, 1e-8) and offset.abs() <= 1000.0 {
      every corner in corners { corner.dot(toward) - offset >= -1e-9 }
    }

    start = facet.edge.from.dot(toward) - offset
    end = facet.edge.to.dot(toward) - offset
    if start >= 0.0 { corners.push(facet.edge.from) }
    if start * end < 0.0 {
      proof crossing_is_on_the_line(facet, toward, offset)
      corners.push(facet.edge.at(start / (start - end)))
    }
  }

  part = Outline(corners)
  if part.facets.size >= 3 { part } else { none }
}

proof fn crossing_is_on_the_line(facet: Facet, toward: Point, offset: F64) {
  spec start = facet.edge.from.dot(toward) - offset
  spec end = facet.edge.to.dot(toward) - offset
  spec share = start / (start - end)
  claim if start * end < 0.0 and is_direction(toward, 1e-8) and offset.abs() <= 1000.0 {
    facet.edge.at(share).dot(toward) - offset >= -1e-9
  } by {
    share_is_a_fraction(start, end)
    height_changes_evenly(facet, toward, offset, share)
  }
}

proof fn share_is_a_fraction(start: F64, end: F64) {
  require start.abs() <= 1e4, end.abs() <= 1e4, start * end < 0.0

  spec share = start / (start - end)
  claim 0.0 <= share <= 1.001
  claim (start - share * (start - end)).abs() <= 1e-10

  prove (start > 0.0 and end < 0.0) or (start < 0.0 and end > 0.0)
}

proof fn height_changes_evenly(facet: Facet, toward: Point, offset: F64, share: F64) {
  require is_direction(toward, 1e-8), offset.abs() <= 1000.0, 0.0 <= share <= 1.001

  spec start = facet.edge.from.dot(toward) - offset
  spec end = facet.edge.to.dot(toward) - offset
  claim (facet.edge.at(share).dot(toward) - offset - (start - share * (start - end))).abs() <= 1e-10
}
