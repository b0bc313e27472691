// The specks that the player has seen: where each is drawn, and whether a mark explains it. It's
// all found from a Game's public side, so none of it can give a flaw away.
import json { Json }
import ./compass { Compass }
import ./game { Game }
import ./plane { Point, direction_at, distance }
import ./sight_line { SightLine }

// The specks of each view are numbered from 1, from left to right.
pub data SpeckId { view: Compass, number: Int }
pub SpeckId is Json

// A mark explains a speck if it's this near the speck's sight line.
pub const explaining_distance = 0.6

// Two specks whose middles are this far apart don't touch.
pub const speck_room = 5.5

// Farther from the middle than this, a speck would stick out of the dial, where the loupes are.
const farthest_speck = 108.0

// `place` is where the speck is drawn and pressed. `mark_at` is how far along the line the first
// mark is, if it passes one.
pub data Speck { id: SpeckId, line: SightLine, place: Point, is_traced: Bool, mark_at: F64? }

pub fn Speck.is_explained(self) -> Bool { @mark_at is not none }

pub fn specks_seen(game: Game, traced: Set<SpeckId>) -> List<Speck> {
  var specks = List<Speck>()
  for view in game.looks {
    for i, line in game.seen_from(view) {
      id = SpeckId { view, number: i + 1 }
      mark_at = game.marks.filter_map(mark => line.run_to(mark, explaining_distance)).min()
      place = place_among(specks, line)
      specks.push(Speck { id, line, place, is_traced: traced.has(id), mark_at })
    }
  }

  specks
}

// A speck is on the edge, unless an earlier one is in the way. Then it stands off at the nearest
// clear spot, toward its loupe if it can. It never goes inside, where it could keep a mark away.
fn place_among(earlier: [Speck], line: SightLine) -> Point {
  outward = line.legs[0].behind.outward
  slants = [70.0, -70.0].map(degrees => outward.rotate(direction_at(degrees)))
  headings = [-line.view.gaze(), outward, slants[0], slants[1]]
  for run in 0..60 by 3 {
    for heading in headings {
      place = line.entry() + heading * F64(run)
      is_clear = earlier.all(speck => distance(speck.place, place) >= speck_room)
      if is_clear and place.length() <= farthest_speck { return place }
    }
  }

  line.entry()
}
