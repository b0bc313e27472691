// What the player can work out from the specks. It's all found from a Game's public side, so none
// of it can give a flaw away.
import json { Json }
import ./compass { Compass }
import ./game { Game }
import ./plane { Point, distance }
import ./sight_line { SightLine }

// The specks of each view are numbered from 1, from left to right.
pub data SpeckId { view: Compass, number: Int }
pub SpeckId is Json

pub data Speck { id: SpeckId, line: SightLine, is_traced: Bool }

pub fn specks_seen(game: Game, traced: Set<SpeckId>) -> List<Speck> {
  var specks = List<Speck>()
  for view in game.looks {
    for i, line in game.seen_from(view) {
      id = SpeckId { view, number: i + 1 }
      specks.push(Speck { id, line, is_traced: traced.has(id) })
    }
  }

  specks
}

pub fn speck_near(place: Point, specks: [Speck], reach: F64) -> SpeckId? {
  nearest = try specks.min_by(speck => distance(speck.line.entry(), place))
  if distance(nearest.line.entry(), place) <= reach { nearest.id } else { none }
}
