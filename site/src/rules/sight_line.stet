// The path that the eye follows from a loupe, into the stone and round its inside.
import ./compass { Compass }
import ./optics { is_trapped, reflect, refract }
import ./outline { Facet, Outline }
import ./plane { Point, Segment, distance }

// An image that has been reflected more often than this is too dim to see.
pub const most_reflections = 2

// A straight stretch of a sight line. It begins on the facet `behind`, and ends on `ahead`.
pub data Leg { path: Segment, heading: Point, behind: Facet, ahead: Facet }

// The loupe is far away, so its sight lines are parallel until they reach the stone. `offset` is
// how far this one is to the right of the middle.
pub type SightLine {
  pub readonly view: Compass,
  pub readonly offset: F64,
  pub readonly legs: List<Leg>,
}
  claim 1 <= @legs.size <= most_reflections + 1
  // It's bent where it enters.
  claim is_bent_from(@view, @legs[0])
  // After that it turns only where a facet is a mirror to it, and turns as a mirror makes it.
  claim every i in 1..@legs.size { is_reflection(@legs[i - 1], @legs[i]) }
  // It doesn't stop short of a reflection that could be seen.
  claim @legs.size > most_reflections or not @legs[@legs.size - 1].ends_at_mirror()

spec fn is_bent_from(view: Compass, leg: Leg) -> Bool {
  leg.behind.faces(view) and identical(leg.heading, refract(view.gaze(), leg.behind.outward))
}

spec fn is_reflection(before: Leg, after: Leg) -> Bool {
  before.ends_at_mirror()
    and identical(after.behind, before.ahead)
    and identical(after.path.from, before.path.to)
    and identical(after.heading, reflect(before.heading, before.ahead.outward))
}

fn Leg.ends_at_mirror(self) -> Bool { is_trapped(@heading, @ahead.outward) }

// Follows a sight line through the stone. It's none if the line goes past.
pub fn trace(stone: Outline, view: Compass, offset: F64) -> SightLine? {
  claim if result is some(line) { line.view == view and identical(line.offset, offset) }

  (entry, facet) = try find_entry(stone, view, offset)
  var legs: List<Leg> = [try cross_stone(stone, entry, refract(view.gaze(), facet.outward), facet)]
  while legs.size <= most_reflections and legs[legs.size - 1].ends_at_mirror() {
    invariant 1 <= legs.size <= most_reflections + 1 and is_bent_from(view, legs[0])
    invariant every i in 1..legs.size { is_reflection(legs[i - 1], legs[i]) }

    last = legs[legs.size - 1]
    heading = reflect(last.heading, last.ahead.outward)
    legs.push(try cross_stone(stone, last.path.to, heading, last.ahead))
  }

  SightLine { view, offset, legs }
}

// Whether this is the very line that `trace` finds in that stone.
pub spec fn SightLine.is_traced_in(self, stone: Outline) -> Bool {
  identical(trace(stone, @view, @offset), some(self))
}

fn find_entry(stone: Outline, view: Compass, offset: F64) -> (Point, Facet)? {
  for facet in stone.facets {
    if not facet.faces(view) { continue }
    (start, end) = (facet.edge.from.dot(view.right()), facet.edge.to.dot(view.right()))
    share = (offset - start) / (end - start)
    if 0.0 <= share <= 1.0 { return (facet.edge.at(share), facet) }
  }

  none
}

// The stone is convex, so the line ends at the first facet's line that it would cross outward.
fn cross_stone(stone: Outline, from: Point, heading: Point, behind: Facet) -> Leg? {
  ahead = try stone.facets
    .filter(facet => heading.dot(facet.outward) > 1e-9)
    .min_by(facet => run_to_facet(facet, from, heading))
  path = Segment { from, to: from + heading * run_to_facet(ahead, from, heading) }
  Leg { path, heading, behind, ahead }
}

fn run_to_facet(facet: Facet, from: Point, heading: Point) -> F64 {
  facet.depth_of(from) / heading.dot(facet.outward)
}

// Where the line meets the stone's edge, which is where its speck appears.
pub fn SightLine.entry(self) -> Point { @legs[0].path.from }

pub fn SightLine.length(self) -> F64 { @legs.sum(leg => leg.path.length()) }

// The first leg that comes within `tolerance` of a place. Its number is also how many reflections
// there have been by then.
pub fn SightLine.leg_through(self, place: Point, tolerance: F64) -> Int? {
  @legs.find_where(leg => leg.path.distance_to(place) <= tolerance)
}

// How far the line has gone inside the stone when it first comes within `tolerance` of a place.
pub fn SightLine.run_to(self, place: Point, tolerance: F64) -> F64? {
  number = try @leg_through(place, tolerance)
  path = @legs[number].path
  @legs[..number].sum(leg => leg.path.length()) + distance(path.from, path.nearest_to(place))
}

pub fn SightLine.passes(self, place: Point, tolerance: F64) -> Bool {
  @legs.any(leg => leg.path.distance_to(place) <= tolerance)
}
