// All that the canvas shows, as plain values.
import ./rules/appraisal { Appraisal, Forgone }
import ./rules/compass { Compass }
import ./rules/evidence { Check, Verdict }
import ./rules/outline { Outline }
import ./rules/plane { Point }
import ./rules/saw { Cut, Piece }
import ./rules/specks { Speck, SpeckId }

// The canvas is this many of the bench's units across, with the origin in its middle.
pub const bench_size = 300.0

// The radius of the graduated ring round the stone. views/stage.css puts the loupes outside it.
pub const dial_radius = 112.0

// A cut that's being planned, and the piece that it would leave if the marks are right.
pub data Plan { cut: Cut, piece: Piece? }

pub data Scene {
  stone: Outline,
  // This loupe's light is shown spreading through the stone.
  beam: Compass?,
  specks: List<Speck>,
  // This speck and its line stand out from the rest.
  singled_out: SpeckId?,
  marks: List<Point>,
  // This is empty if the marks haven't been checked.
  check: Check,
  // This is where a mark would go.
  aim: Point?,
  plan: Plan?,
  appraisal: Appraisal?,
  forgone: Forgone?,
}

pub const brass = "#d9bb76"
pub const warning_color = "#ff5a5f"

pub table color_of_mark(verdict: Verdict?) -> Literal {
  some(:guess) => "#ffb52e"
  some(:wrong) => "#ff5a5f"
  else         => "white"
}

// If several marks are wrong, each shares a number with its red crosses.
pub fn number_of_wrong(mark: Size, check: Check) -> Int? {
  if check.verdicts.count(it => it == :wrong) > 1 { mark + 1 } else { none }
}

// Each loupe has a color, which its specks and lines share. Neighbors are far apart in hue.
pub table color_of(view: Compass) -> Literal {
  :north      => "#ffd166"
  :north_east => "#7fe3ff"
  :east       => "#ff92c2"
  :south_east => "#c8f169"
  :south      => "#d5adff"
  :south_west => "#f3e9d2"
  :west       => "#ffa070"
  :north_west => "#6ff0bd"
}
