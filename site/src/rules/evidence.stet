// What the player can work out from the specks. It's all found from a Game's public side, so none
// of it can give a flaw away.
import json { Json }
import ./compass { Compass }
import ./game { Game }
import ./images { exactly, images_of }
import ./plane { Point, Segment, distance }
import ./sight_line { SightLine }

// The specks of each view are numbered from 1, from left to right.
pub data SpeckId { view: Compass, number: Int }
pub SpeckId is Json

// A mark explains a speck if it's this near the speck's sight line.
const mark_tolerance = 0.6

// `mark_at` is how far along the line the first mark is, if it passes one.
pub data Speck { id: SpeckId, line: SightLine, is_traced: Bool, mark_at: F64? }

pub fn Speck.is_explained(self) -> Bool { @mark_at is not none }

pub fn specks_seen(game: Game, traced: Set<SpeckId>) -> List<Speck> {
  var specks = List<Speck>()
  for view in game.looks {
    for i, line in game.seen_from(view) {
      id = SpeckId { view, number: i + 1 }
      mark_at = game.marks.filter_map(mark => line.run_to(mark, mark_tolerance)).min()
      specks.push(Speck { id, line, is_traced: traced.has(id), mark_at })
    }
  }

  specks
}

pub fn speck_near(place: Point, specks: [Speck], reach: F64) -> SpeckId? {
  nearest = try specks.min_by(speck => distance(speck.line.entry(), place))
  if distance(nearest.line.entry(), place) <= reach { nearest.id } else { none }
}

// The specks that would have been seen if the marks were flaws, but that aren't there. Each of
// these shows that a mark is wrong.
pub fn missing_specks(game: Game) -> List<SightLine> {
  var missing = List<SightLine>()
  for view in game.looks {
    seen = game.seen_from(view)
    for mark in game.marks {
      for image in images_of(mark, game.stone(), view) {
        if not seen.any(line => line.offset.is_near(image.offset, mark_tolerance)) {
          missing.push(image)
        }
      }
    }
  }

  missing
}

// Whether some mark is on fewer than two sight lines, so that the specks don't fix its place.
pub fn has_loose_mark(marks: [Point], specks: [Speck]) -> Bool {
  marks.any(mark => specks.count(speck => speck.line.passes(mark, mark_tolerance)) < 2)
}

// Where a mark that's put at `place` comes to rest. That's the busiest crossing of the traced lines
// within reach, or else the nearest of those lines, or else the place itself.
pub fn snap(place: Point, specks: [Speck], reach: F64) -> Point {
  paths = specks
    .filter(speck => speck.is_traced)
    .flat_map(speck => speck.line.legs.map(leg => leg.path))
    .filter(path => path.distance_to(place) <= reach)
  busiest = crossings_of(paths)
    .filter(crossing => distance(crossing, place) <= reach)
    .min_by(it => (-paths.count(path => path.distance_to(it) <= exactly), distance(it, place)))
  if busiest is some(crossing) { return crossing }
  paths.map(path => path.nearest_to(place)).min_by(it => distance(it, place)) else place
}

// Two legs of one line touch where it's reflected, but that isn't a crossing.
fn crossings_of(paths: [Segment]) -> List<Point> {
  var crossings = List<Point>()
  for i, path in paths {
    for earlier in paths[..i] {
      if earlier.to != path.from and earlier.crossing(path) is some(it) { crossings.push(it) }
    }
  }

  crossings
}

pub fn mark_near(place: Point, marks: [Point], reach: F64) -> Size? {
  nearest = try marks.min_by(mark => distance(mark, place))
  if distance(nearest, place) <= reach { marks.find(nearest) } else { none }
}
