// A cut that hasn't been made yet. The marks stand in for the flaws.
import ./outline { Outline }
import ./plane { Point, Segment, direction_at }
import ./saw { Cut, Piece, clean_piece, cut_against, piece_beyond }

// A cut that rests against a mark leaves this much to spare.
const hair = 0.1

// No stone reaches farther than this, so a cut never has to.
pub const farthest_offset = 100.0

pub fn cut_at(degrees: F64, offset: F64) -> Cut {
  Cut { normal: direction_at(degrees), offset: offset.clamp(-farthest_offset, farthest_offset) }
}

// How far a cut is turned clockwise from upright.
pub fn degrees_of(cut: Cut) -> F64 { cut.normal.y.atan2(cut.normal.x).to_degrees() }

// The same line, described as the sliders do: turned by no more than 90°, with its offset to the
// right.
pub fn tidied(cut: Cut) -> Cut {
  facing_right = if cut.normal.x < 0.0 { cut.reversed() } else { cut }
  cut_at(degrees_of(facing_right), facing_right.offset)
}

// The part of a cut that's inside a circle round the origin.
pub fn chord_of(cut: Cut, radius: F64) -> Segment {
  middle = cut.normal * cut.offset
  half = cut.normal.perpendicular() * max(radius * radius - cut.offset * cut.offset, 0.0).sqrt()
  Segment { from: middle + half, to: middle - half }
}

// Slides a cut to rest against the marks, if that's no farther than `reach`.
pub fn rest_against(marks: [Point], cut: Cut, reach: F64) -> Cut {
  ahead = cut_against(marks, cut.normal, hair) else return cut
  behind = cut_against(marks, -cut.normal, hair)?.reversed() else return cut
  nearer = if (ahead.offset - cut.offset).abs() < (behind.offset - cut.offset).abs() {
    ahead
  } else {
    behind
  }

  if (nearer.offset - cut.offset).abs() <= reach { nearer } else { cut }
}

// The piece that will be clean if the marks are right. With no marks, that's the larger one.
pub fn expected_piece(stone: Outline, cut: Cut, marks: [Point]) -> Piece? {
  if not marks.is_empty() { return clean_piece(stone, cut, marks) }
  [cut, cut.reversed()]
    .filter_map(side => piece_beyond(stone, side))
    .max_by(it => it.outline.area())
}
