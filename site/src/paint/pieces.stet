// The stone after the cut: the two pieces drawn apart, and the truth about its flaws. One that's
// passed shows that too, but stays whole.
import browser
import math { pi }
import ../rules/appraisal { Appraisal, Forgone, carats, is_found }
import ../rules/outline { Outline }
import ../rules/plan { chord_of }
import ../rules/plane { Point, direction_at }
import ../rules/saw { Piece, flaw_radius, piece_beyond }
import ../scene { brass, dial_radius, warning_color }
import ./blade { paint_expected_piece, paint_shade }
import ./drawing { Pen, circle, fill, label, layer, path_through, polygon, stroke }
import ./gem { paint_gem }

// How far each piece moves from the cut.
const parting = 6.0

// How far `progress` has gone from `start` to `end`, easing in and out.
fn stretch(progress: F64, start: F64, end: F64) -> F64 {
  share = ((progress - start) / (end - start)).clamp(0.0, 1.0)
  share * share * (3.0 - 2.0 * share)
}

// As `progress` runs from 0 to 1, the saw crosses, the pieces part, and the clean one sparkles.
pub fn paint_pieces(pen: Pen, appraisal: Appraisal, marks: [Point], progress: F64) {
  apart = stretch(progress, 0.25, 0.5)
  for side in [appraisal.cut, appraisal.cut.reversed()] {
    piece = piece_beyond(appraisal.puzzle.stone, side) else continue
    layer(pen, 1.0, () => {
      shift = side.normal * (parting * apart)
      pen.translate(shift.x, shift.y)
      is_kept = appraisal.kept == piece
      paint_gem(pen, piece.outline, if is_kept { 0.2 + 0.8 * apart } else { 0.2 })
      layer(pen, apart, () => {
        if is_kept {
          paint_prize(pen, appraisal, piece.outline, progress)
        } else {
          paint_shade(pen, piece.outline)
        }

        paint_truth(pen, appraisal, marks, piece)
      })
    })
  }

  layer(pen, 1.0 - apart, () => paint_saw(pen, appraisal, stretch(progress, 0.0, 0.25)))
}

fn paint_saw(pen: Pen, appraisal: Appraisal, share: F64) {
  chord = chord_of(appraisal.cut, dial_radius)
  path_through(pen, [chord.from, chord.at(share)])
  stroke(pen, "white", 1.0)
  paint_glint(pen, chord.at(share), 9.0)
}

fn paint_prize(pen: Pen, appraisal: Appraisal, piece: Outline, progress: F64) {
  corners = piece.corners()
  for i, corner in corners {
    start = 0.4 + 0.35 * F64(i) / F64(corners.size)
    flash = stretch(progress, start, start + 0.25)
    lasting = if i % 2 == 0 { 5.0 * flash } else { 0.0 }
    paint_glint(pen, corner, 10.0 * (flash * pi).sin() + lasting)
  }

  label(pen, carats(appraisal.weight), piece.center(), "white", 9.0)
}

fn paint_glint(pen: Pen, center: Point, size: F64) {
  polygon(pen, List.filled_by(8, i => {
    center + direction_at(F64(i) * 45.0) * (if i % 2 == 0 { size } else { size / 7.0 })
  }))

  fill(pen, "white")
}

// A mark goes whole with the piece that it's on. A flaw that was sawn through is on both.
fn paint_truth(pen: Pen, appraisal: Appraisal, marks: [Point], piece: Piece) {
  for mark in marks.filter(it => piece.cut.height_of(it) >= 0.0) { paint_ring(pen, mark) }
  polygon(pen, piece.outline.corners())
  pen.clip()
  if appraisal.best is some(best) and appraisal.percent() < 100 { paint_best_cut(pen, best) }
  for flaw in appraisal.puzzle.flaws.filter(it => piece.cut.height_of(it) > -flaw_radius) {
    paint_flaw(pen, flaw, marks)
  }
}

pub fn paint_forgone(pen: Pen, forgone: Forgone, marks: [Point]) {
  stone = forgone.puzzle.stone
  paint_gem(pen, stone, 0.2)
  paint_shade(pen, stone)
  if forgone.best is some(best) {
    paint_expected_piece(pen, stone, best.outline)
    paint_best_cut(pen, best)
  }

  for mark in marks { paint_ring(pen, mark) }
  for flaw in forgone.puzzle.flaws { paint_flaw(pen, flaw, marks) }
}

fn paint_ring(pen: Pen, mark: Point) {
  circle(pen, mark, 5.0)
  stroke(pen, "white", 0.6)
}

fn paint_best_cut(pen: Pen, best: Piece) {
  chord = chord_of(best.cut, dial_radius)
  path_through(pen, [chord.from, chord.to])
  stroke(pen, brass, 0.7, dashes: [2.5, 2.5])
}

// A speck with a few cracks running out of it.
fn paint_flaw(pen: Pen, flaw: Point, marks: [Point]) {
  color = if is_found(flaw, marks) { brass } else { warning_color }
  for crack in 0..7 {
    toward = direction_at(flaw.x + F64(crack) * 137.5)
    path_through(pen, [flaw, flaw + toward * (2.8 + F64(crack % 3) * 0.6)])
    stroke(pen, color, 0.45)
  }

  circle(pen, flaw, flaw_radius)
  fill(pen, color)
}
