// The kinds of stone in the jeweler's tray, from the easiest to the hardest.
import json { Json }
import random { Rng }
import ./outline { Outline }
import ./plane { Point, direction_at, point }

// `loupes` is how many views are allowed, and `par` is how many looks a good jeweler would take.
pub table Design | title: Str | flaw_count: Int | loupes: Int | par: Int {
  lozenge        | "Lozenge"  | 1               | 3           | 2
  shield         | "Shield"   | 2               | 4           | 3
  emerald        | "Emerald"  | 2               | 4           | 2
  trillion       | "Trillion" | 3               | 5           | 3
  pear           | "Pear"     | 3               | 5           | 2
  marquise       | "Marquise" | 4               | 5           | 2
  cushion        | "Cushion"  | 4               | 6           | 2
  rough          | "Rough"    | 5               | 6           | 2
}

pub Design is Json

// The one to try after this. The last is followed by the first.
pub fn Design.next(self) -> Design { Design.all[(Int(self) + 1) % Design.all.size] }

// A stone of this design, lying on the bench at any angle.
pub fn Design.outline(self, edit rng: Rng) -> Outline {
  turn = direction_at(F64(rng.below(360)))
  Outline(@corners(edit rng).map(corner => corner.rotate(turn)))
}

pub fn Design.corners(self, edit rng: Rng) -> List<Point> {
  match self {
    :lozenge => mirrored([(0, -100), (66, -42), (66, 42), (0, 100)])
    :shield => mirrored([(44, -84), (82, -48), (66, 38), (0, 100)])
    :emerald => mirrored([(36, -92), (66, -62), (66, 62), (36, 92)])
    :trillion => mirrored([(16, -98), (62, -36), (93, 35), (77, 63), (0, 72)])
    :pear => mirrored([(0, -100), (48, -44), (72, 20), (62, 70), (24, 96)])
    :marquise => mirrored([(0, -100), (40, -66), (61, -22), (61, 22), (40, 66), (0, 100)])
    :cushion => mirrored([(0, -88), (54, -81), (75, -58), (81, 0), (75, 58), (54, 81), (0, 88)])
    :rough => rough_corners(edit rng)
  }
}

// Completes a symmetrical shape from the corners of its right half, which go from top to bottom.
fn mirrored(right_half: [(Int, Int)]) -> List<Point> {
  right = right_half.map(((x, y)) => point(F64(x), F64(y)))
  left = right.filter(corner => corner.x > 0.0).map(corner => point(-corner.x, corner.y))
  right + left.reversed()
}

// The corners are unevenly spaced, but they're all on one ellipse, so the stone is convex.
fn rough_corners(edit rng: Rng) -> List<Point> {
  var corners = List<Point>()
  for i in 0..8 {
    on_circle = direction_at(F64(45 * i + rng.below(30)))
    corners.push(point(on_circle.x * 100.0, on_circle.y * 84.0))
  }

  corners
}
