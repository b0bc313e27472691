// The path that the eye follows from a loupe, into the stone and round its inside.
import ./compass { Compass }
import ./optics { is_trapped, reflect, refract }
import ./outline { Facet, Outline }
import ./plane { Point, Segment, distance, is_direction, is_on_bench }

// An image that has been reflected more often than this is too dim to see.
pub const most_reflections = 2

// A straight stretch of a sight line. It begins on the facet `behind`, and ends on `ahead`.
pub type Leg {
  pub readonly path: Segment,
  pub readonly heading: Point,
  pub readonly behind: Facet,
  pub readonly ahead: Facet,
}
  claim is_direction(@heading, 1e-12)
  claim is_on_bench(@path.from) and is_on_bench(@path.to)
  // The path that's drawn and measured runs along the heading, and not against it.
  claim @heading.cross(@path.to - @path.from).abs() <= 1e-9
  claim @heading.dot(@path.to - @path.from) >= -1e-8
  // Its ends are on those facets' lines, and it meets the second from inside.
  claim @behind.depth_of(@path.from).abs() <= 1e-9 and @ahead.depth_of(@path.to).abs() <= 1e-9
  claim @heading.dot(@ahead.outward) > 0.0

// The loupe is far away, so its sight lines are parallel until they reach the stone. `offset` is
// how far this one is to the right of the middle.
pub type SightLine {
  pub readonly view: Compass,
  pub readonly offset: F64,
  pub readonly legs: List<Leg>,
}
  claim 1 <= @legs.size <= 3
  // It's bent where it enters.
  claim is_bent_from(@view, @legs[0])
  // After that it turns only where a facet is a mirror to it, and turns as a mirror makes it.
  claim every i in 1..@legs.size { is_reflection(@legs[i - 1], @legs[i]) }
  // It doesn't stop short of a reflection that could be seen.
  claim @legs.size == 3 or not is_past_critical_angle(@legs[@legs.size - 1])

spec fn is_bent_from(view: Compass, leg: Leg) -> Bool {
  leg.behind.faces(view) and identical(leg.heading, refract(view.gaze(), leg.behind.outward))
}

spec fn is_reflection(before: Leg, after: Leg) -> Bool {
  is_past_critical_angle(before)
    and identical(after.behind, before.ahead)
    and identical(after.path.from, before.path.to)
    and identical(after.heading, reflect(before.heading, before.ahead.outward))
}

// Snell's law would need a sine of more than 1 for the line to get out.
spec fn is_past_critical_angle(leg: Leg) -> Bool {
  leg.ahead.outward.cross(leg.heading).abs() * 1.77 > 1.0
}

// The laws of optics hold of every sight line, with no condition left on its directions.
pub proof fn enters_by_snells_law(line: SightLine) {
  spec first = line.legs[0]
  spec normal = first.behind.outward
  claim (normal.cross(line.view.gaze()) - 1.77 * normal.cross(first.heading)).abs() <= 1e-9
  claim normal.dot(line.view.gaze()) < 0.0 and normal.dot(first.heading) < 0.0
}

pub proof fn leaves_a_mirror_as_it_arrived(line: SightLine, i: Int) {
  require 1 <= i < line.legs.size

  spec arriving = line.legs[i - 1].heading
  spec leaving = line.legs[i].heading
  spec normal = line.legs[i].behind.outward
  claim (normal.cross(leaving) - normal.cross(arriving)).abs() <= 1e-9
  claim (normal.dot(leaving) + normal.dot(arriving)).abs() <= 1e-9
}

fn Leg.ends_at_mirror(self) -> Bool { is_trapped(@heading, @ahead.outward) }

// Follows a sight line through the stone. It's none if the line goes past, or if a leg fails the
// check in `cross_stone`.
pub fn trace(stone: Outline, view: Compass, offset: F64) -> SightLine? {
  claim if result is some(line) { line.view == view and identical(line.offset, offset) }
  claim if result is some(line) {
    every leg in line.legs { stone.has_facet(leg.behind) and stone.has_facet(leg.ahead) }
  }

  (entry, facet) = try find_entry(stone, view, offset)
  var legs: List<Leg> = [try cross_stone(stone, entry, refract(view.gaze(), facet.outward), facet)]
  while legs.size <= most_reflections and legs[legs.size - 1].ends_at_mirror() {
    // Each reflection adds a little rounding to the heading's length.
    invariant is_direction(legs[0].heading, 1e-13)
    invariant if legs.size >= 2 { is_direction(legs[1].heading, 5e-13) }
    invariant every i in 1..legs.size { is_reflection(legs[i - 1], legs[i]) }

    last = legs[legs.size - 1]
    heading = reflect(last.heading, last.ahead.outward)
    proof length_drifts_slowly(last.heading, heading)
    legs.push(try cross_stone(stone, last.path.to, heading, last.ahead))
  }

  SightLine { view, offset, legs }
}

proof fn length_drifts_slowly(before: Point, after: Point) {
  require is_direction(after, 1e-9),
    (after.length_squared() - before.length_squared()).abs() <= 3e-13
  claim if is_direction(before, 1e-13) { is_direction(after, 5e-13) }
  claim if is_direction(before, 5e-13) { is_direction(after, 1e-12) }
}

// Whether this is the very line that `trace` finds in that stone.
pub spec fn SightLine.is_traced_in(self, stone: Outline) -> Bool {
  identical(trace(stone, @view, @offset), some(self))
}

fn find_entry(stone: Outline, view: Compass, offset: F64) -> (Point, Facet)? {
  claim if result is some((entry, facet)) {
    stone.has_facet(facet) and facet.faces(view) and facet.depth_of(entry).abs() <= 1e-9
  }

  for facet in stone.facets {
    if not facet.faces(view) { continue }
    (start, end) = (facet.edge.from.dot(view.right()), facet.edge.to.dot(view.right()))
    share = (offset - start) / (end - start)
    if 0.0 <= share <= 1.0 {
      proof edge_is_on_its_line(facet, share)
      return (facet.edge.at(share), facet)
    }
  }

  none
}

proof fn edge_is_on_its_line(facet: Facet, share: F64) {
  require 0.0 <= share <= 1.0
  claim facet.depth_of(facet.edge.at(share)).abs() <= 1e-9
}

// The stone is convex, so the line ends at the first facet's line that it would cross outward.
fn cross_stone(stone: Outline, from: Point, heading: Point, behind: Facet) -> Leg? {
  proved require is_direction(heading, 1e-12)
  proved require behind.depth_of(from).abs() <= 1e-9
  claim if result is some(leg) {
    identical((leg.path.from, leg.heading, leg.behind), (from, heading, behind))
      and stone.has_facet(leg.ahead)
  }

  ahead = try stone.facets
    .filter(facet => heading.dot(facet.outward) > 1e-9)
    .min_by(facet => run_to_facet(facet, from, heading))
  run = run_to_facet(ahead, from, heading)
  path = Segment { from, to: from + heading * run }

  // A convex stone passes this check, but its shape isn't proved.
  if not (-1e-9 <= run <= 1000.0 and is_on_bench(path.from) and is_on_bench(path.to)) {
    return none
  }

  proof run_ends_on_the_line(ahead, from, heading, run)
  Leg { path, heading, behind, ahead }
}

fn run_to_facet(facet: Facet, from: Point, heading: Point) -> F64 {
  facet.depth_of(from) / heading.dot(facet.outward)
}

proof fn run_ends_on_the_line(facet: Facet, from: Point, heading: Point, run: F64) {
  require is_on_bench(from), is_direction(heading, 1e-12), heading.dot(facet.outward) > 1e-9
  require run == run_to_facet(facet, from, heading), -1e-9 <= run <= 1000.0
  claim facet.depth_of(from + heading * run).abs() <= 1e-9
}

// Where the line meets the stone's edge, which is where its speck appears.
pub fn SightLine.entry(self) -> Point { @legs[0].path.from }

pub fn SightLine.length(self) -> F64 { @legs.sum(leg => leg.path.length()) }

// The first leg that comes within `tolerance` of a place. Its number is also how many reflections
// there have been by then.
pub fn SightLine.leg_through(self, place: Point, tolerance: F64) -> Int? {
  @legs.find_where(leg => leg.path.distance_to(place) <= tolerance)
}

// How far the line has gone inside the stone when it first comes within `tolerance` of a place.
pub fn SightLine.run_to(self, place: Point, tolerance: F64) -> F64? {
  number = try @leg_through(place, tolerance)
  path = @legs[number].path
  @legs[..number].sum(leg => leg.path.length()) + distance(path.from, path.nearest_to(place))
}

pub fn SightLine.passes(self, place: Point, tolerance: F64) -> Bool {
  @legs.any(leg => leg.path.distance_to(place) <= tolerance)
}
