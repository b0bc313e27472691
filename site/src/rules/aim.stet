// What the player is aiming at: the mark or the speck that a press is for, and where a new mark
// comes to rest. It goes only by the marks and the specks, so it can't give a flaw away.
import ./images { exactly }
import ./plane { Point, Segment, distance }
import ./saw { flaw_radius }
import ./specks { Speck, SpeckId, speck_room }

pub type Target = mark(index: Size) | speck(SpeckId)

// What a press is meant for. A mark can be taken from farther off than a speck.
pub fn target_near(place: Point, marks: [Point], specks: [Speck], reach: F64) -> Target? {
  mark = mark_near(place, marks, reach * 1.5)
  speck = speck_near(place, specks, reach) else return :mark(try mark)
  if mark is some(index) and not is_for_speck(place, speck.place, marks[index]) {
    return :mark(index)
  }

  :speck(speck.id)
}

// Decides between a speck and a mark that are both within reach of a press.
fn is_for_speck(press: Point, speck: Point, mark: Point) -> Bool {
  (to_speck, to_mark) = (distance(speck, press), distance(mark, press))

  // On the speck, the nearer middle wins, so that it can be traced though a mark lies over it.
  if to_speck <= speck_room / 2.0 { return to_speck <= to_mark }

  // Elsewhere a mark is measured from the edge of its dot, so that such a mark can still be taken.
  to_speck <= to_mark - flaw_radius
}

pub fn mark_near(place: Point, marks: [Point], reach: F64) -> Size? {
  nearest = try marks.min_by(mark => distance(mark, place))
  if distance(nearest, place) <= reach { marks.find(nearest) } else { none }
}

fn speck_near(place: Point, specks: [Speck], reach: F64) -> read Speck? {
  nearest = try specks.min_by(speck => distance(speck.place, place))
  if distance(nearest.place, place) <= reach { nearest } else { none }
}

// Where a mark that's put at `place` comes to rest. That's the busiest crossing of the traced lines
// within reach, or else the nearest of those lines, or else the place itself.
pub fn snap(place: Point, specks: [Speck], reach: F64) -> Point {
  paths = specks
    .filter(speck => speck.is_traced)
    .flat_map(speck => speck.line.legs.map(leg => leg.path))
    .filter(path => path.distance_to(place) <= reach)
  busiest = crossings_of(paths)
    .filter(crossing => distance(crossing, place) <= reach)
    .min_by(it => (-paths.count(path => path.distance_to(it) <= exactly), distance(it, place)))
  if busiest is some(crossing) { return crossing }
  paths.map(path => path.nearest_to(place)).min_by(it => distance(it, place)) else place
}

// Two legs of one line touch where it's reflected, but that isn't a crossing.
fn crossings_of(paths: [Segment]) -> List<Point> {
  var crossings = List<Point>()
  for i, path in paths {
    for earlier in paths[..i] {
      if earlier.to != path.from and earlier.crossing(path) is some(it) { crossings.push(it) }
    }
  }

  crossings
}
