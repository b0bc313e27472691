// One straight cut, the pieces that it makes, and the search for the best one.
import json { Json }
import ./outline { Outline }
import ./plane { Point, direction_at }

// A cut that comes nearer than this to the middle of a flaw leaves some of it in both pieces.
pub const flaw_radius = 2.0

// The cut is square to the direction `normal`, and `offset` along it from the origin.
pub data Cut { normal: Point, offset: F64 }
pub Cut is Json

// With a normal of any other length, a flaw's distance from the saw would be measured wrongly.
pub fn is_to_scale(cut: Cut) -> Bool { cut.normal.length().is_near(1.0, 1e-9) }

// The same cut, with its two sides exchanged.
pub fn Cut.reversed(self) -> Cut { Cut { normal: -@normal, offset: -@offset } }

pub fn Cut.through(a: Point, b: Point) -> Cut? {
  normal = (try (b - a).normalize()).perpendicular()
  Cut { normal, offset: a.dot(normal) }
}

// How far a place is beyond the cut. It's negative on the near side.
pub fn Cut.height_of(self, place: Point) -> F64 { place.dot(@normal) - @offset }

// What lies beyond a cut.
pub type Piece { pub readonly cut: Cut, pub readonly outline: Outline }

pub fn piece_beyond(stone: Outline, cut: Cut) -> Piece? {
  Piece { cut, outline: try stone.part_beyond(cut.normal, cut.offset) }
}

// Whether every flaw is wholly on the near side.
fn Cut.clears(self, flaws: [Point]) -> Bool { flaws.all(flaw => @height_of(flaw) <= -flaw_radius) }

// The piece that has no flaw in it, if either has none.
pub fn clean_piece(stone: Outline, cut: Cut, flaws: [Point]) -> Piece? {
  claim if result is some(piece) {
    (identical(piece.cut, cut) or identical(piece.cut, cut.reversed()))
      and identical(some(piece.outline), stone.part_beyond(piece.cut.normal, piece.cut.offset))
      and every flaw in flaws { flaw.dot(piece.cut.normal) - piece.cut.offset <= -2.0 }
  }

  // A clean piece is never thrown away, whichever side it's on.
  claim if result is none {
    every side in [cut, cut.reversed()] {
      not (every flaw in flaws { flaw.dot(side.normal) - side.offset <= -2.0 })
        or stone.part_beyond(side.normal, side.offset) is none
    }
  }

  if cut.clears(flaws) and piece_beyond(stone, cut) is some(piece) { return piece }
  if cut.reversed().clears(flaws) { piece_beyond(stone, cut.reversed()) } else { none }
}

// The cut in this direction that has all of the flaws behind it, with `gap` to spare.
pub fn cut_against(flaws: [Point], normal: Point, gap: F64) -> Cut? {
  farthest = try flaws.map(flaw => flaw.dot(normal)).max()
  Cut { normal, offset: farthest + flaw_radius + gap }
}

// The largest clean piece that one cut can leave. The best cut touches a flaw, so only its
// direction has to be found.
pub fn best_piece(stone: Outline, flaws: [Point]) -> Piece? {
  directions_to_try(flaws)
    .filter_map(normal => clean_piece(stone, try cut_against(flaws, normal, 1e-9), flaws))
    .max_by(piece => piece.outline.area())
}

// The area changes smoothly with the direction, except where the cut touches two flaws at once. So
// this has every half degree, and those directions too.
fn directions_to_try(flaws: [Point]) -> List<Point> {
  var normals = List.filled_by(720, i => direction_at(F64(i) / 2.0))
  for a in flaws {
    for b in flaws {
      if Cut.through(a, b) is some(cut) { normals.push(cut.normal) }
    }
  }

  normals
}
