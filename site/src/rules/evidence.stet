// What the player can work out from the specks. It's all found from a Game's public side, so none
// of it can give a flaw away.
import json { Json }
import ./compass { Compass }
import ./game { Game }
import ./images { exactly, images_of }
import ./plane { Point, Segment, direction_at, distance }
import ./saw { flaw_radius }
import ./sight_line { SightLine }

// The specks of each view are numbered from 1, from left to right.
pub data SpeckId { view: Compass, number: Int }
pub SpeckId is Json

// A mark explains a speck if it's this near the speck's sight line.
const mark_tolerance = 0.6

// Lines count as parallel if the sine of the angle between them is no more than this.
const least_sine = 1e-3

// Two specks whose middles are this far apart don't touch.
const speck_room = 5.5

// Farther from the middle than this, a speck would stick out of the dial, where the loupes are.
const farthest_speck = 108.0

// `place` is where the speck is drawn and pressed. `mark_at` is how far along the line the first
// mark is, if it passes one.
pub data Speck { id: SpeckId, line: SightLine, place: Point, is_traced: Bool, mark_at: F64? }

pub fn Speck.is_explained(self) -> Bool { @mark_at is not none }

pub fn specks_seen(game: Game, traced: Set<SpeckId>) -> List<Speck> {
  var specks = List<Speck>()
  for view in game.looks {
    for i, line in game.seen_from(view) {
      id = SpeckId { view, number: i + 1 }
      mark_at = game.marks.filter_map(mark => line.run_to(mark, mark_tolerance)).min()
      place = place_among(specks, line)
      specks.push(Speck { id, line, place, is_traced: traced.has(id), mark_at })
    }
  }

  specks
}

// A speck is on the edge, unless an earlier one is in the way. Then it stands off at the nearest
// clear spot, toward its loupe if it can. It never goes inside, where it could keep a mark away.
fn place_among(earlier: [Speck], line: SightLine) -> Point {
  outward = line.legs[0].behind.outward
  slants = [70.0, -70.0].map(degrees => outward.rotate(direction_at(degrees)))
  headings = [-line.view.gaze(), outward, slants[0], slants[1]]
  for run in 0..60 by 3 {
    for heading in headings {
      place = line.entry() + heading * F64(run)
      is_clear = earlier.all(speck => distance(speck.place, place) >= speck_room)
      if is_clear and place.length() <= farthest_speck { return place }
    }
  }

  line.entry()
}

fn speck_near(place: Point, specks: [Speck], reach: F64) -> SpeckId? {
  nearest = try specks.min_by(speck => distance(speck.place, place))
  if distance(nearest.place, place) <= reach { nearest.id } else { none }
}

// A wrong mark would have shown a speck that isn't there. A sound one is just where two lines of
// its own cross. Being near enough to explain their specks is only a guess, since the saw comes to
// rest far closer to a mark than that.
pub type Verdict = sound | guess | wrong

// A speck that would have been seen if the mark at this index were a flaw.
pub data MissingSpeck { line: SightLine, mark: Size }

// All that the specks say about whether the marks are right. There's a verdict for each mark.
pub data Check { missing: List<MissingSpeck>, verdicts: List<Verdict> }

pub fn check_marks(game: Game) -> Check {
  seen = game.looks.flat_map(view => game.seen_from(view))
  var missing = List<MissingSpeck>(), verdicts = List<Verdict>(), claims = List<List<SightLine>>()
  for index, mark in game.marks {
    images = game.looks.flat_map(view => images_of(mark, game.stone(), view))
    lacking = images.filter(image => count_near(image, seen, mark_tolerance) == 0)
    lines = seen.filter(line => line.passes(mark, exactly))
    is_fixed = images.all(image => count_near(image, seen, exactly) > 0)
      and lines.any(a => lines.any(b => cross_at(mark, a, b)))
    missing.extend(lacking.map(line => MissingSpeck { line, mark: index }))
    verdicts.push(if not lacking.is_empty() { :wrong } else if is_fixed { :sound } else { :guess })
    claims.push(if is_fixed { images } else { [] })
  }

  // A mark can't lean on a line that belongs to another.
  claimed = claims.flat_map(lines => lines)
  for index, lines in claims {
    if lines.any(line => count_near(line, claimed, exactly) > count_near(line, seen, exactly)) {
      verdicts[index] = :guess
    }
  }

  // If every flaw seems found and a speck is left over, any of the marks may be a false crossing.
  if game.marks_left() == 0 and verdicts.all(it => it == :sound) and claimed.size != seen.size {
    verdicts.fill(:guess)
  }

  Check { missing, verdicts }
}

// How many of the lines are at this one's place in its eyepiece.
fn count_near(line: SightLine, lines: [SightLine], tolerance: F64) -> Int {
  lines.count(other => other.view == line.view and other.offset.is_near(line.offset, tolerance))
}

// Two loupes can see one path from its two ends, and that's no crossing.
fn cross_at(place: Point, a: SightLine, b: SightLine) -> Bool {
  (ones, others) = (headings_at(place, a), headings_at(place, b))
  not ones.is_empty()
    and not others.is_empty()
    and ones.all(one => others.all(other => one.cross(other).abs() > least_sine))
}

fn headings_at(place: Point, line: SightLine) -> List<Point> {
  line.legs.filter(leg => leg.path.distance_to(place) <= exactly).map(leg => leg.heading)
}

// Where a mark that's put at `place` comes to rest. That's the busiest crossing of the traced lines
// within reach, or else the nearest of those lines, or else the place itself.
pub fn snap(place: Point, specks: [Speck], reach: F64) -> Point {
  paths = specks
    .filter(speck => speck.is_traced)
    .flat_map(speck => speck.line.legs.map(leg => leg.path))
    .filter(path => path.distance_to(place) <= reach)
  busiest = crossings_of(paths)
    .filter(crossing => distance(crossing, place) <= reach)
    .min_by(it => (-paths.count(path => path.distance_to(it) <= exactly), distance(it, place)))
  if busiest is some(crossing) { return crossing }
  paths.map(path => path.nearest_to(place)).min_by(it => distance(it, place)) else place
}

// Two legs of one line touch where it's reflected, but that isn't a crossing.
fn crossings_of(paths: [Segment]) -> List<Point> {
  var crossings = List<Point>()
  for i, path in paths {
    for earlier in paths[..i] {
      if earlier.to != path.from and earlier.crossing(path) is some(it) { crossings.push(it) }
    }
  }

  crossings
}

pub fn mark_near(place: Point, marks: [Point], reach: F64) -> Size? {
  nearest = try marks.min_by(mark => distance(mark, place))
  if distance(nearest, place) <= reach { marks.find(nearest) } else { none }
}

pub type Target = mark(index: Size) | speck(SpeckId)

// What a press is meant for. A mark can be taken from farther off, but not past a speck that's
// nearer. It's measured from the edge of its dot, so one that covers a speck can still be taken,
// but from its middle if the press is on the speck, so that the speck can still be traced.
pub fn target_near(place: Point, marks: [Point], specks: [Speck], reach: F64) -> Target? {
  index =
    mark_near(place, marks, reach * 1.5) else return :speck(try speck_near(place, specks, reach))
  to_middle = distance(marks[index], place)
  to_mark = max(to_middle - flaw_radius, min(to_middle, speck_room / 2.0))
  speck = speck_near(place, specks, min(reach, to_mark)) else return :mark(index)
  :speck(speck)
}
