// The cut while it's being planned.
import browser
import ../rules/appraisal { carats, weight_of }
import ../rules/outline { Outline }
import ../rules/plan { chord_of }
import ../scene { Plan, brass, dial_radius, warning_color }
import ./drawing { Pen, circle, fill, label, layer, path_through, polygon, stroke }
import ./gem { paint_gem }

pub fn paint_shade(pen: Pen, outline: Outline) {
  polygon(pen, outline.corners())
  fill(pen, "rgb(12 14 26 / 0.68)")
}

// The piece that would be kept is lit up, and shows its weight.
pub fn paint_expected_piece(pen: Pen, stone: Outline, piece: Outline) {
  layer(pen, 1.0, () => {
    polygon(pen, piece.corners())
    pen.clip()
    paint_gem(pen, stone, 1.0)
  })

  label(pen, carats(weight_of(piece)), piece.center(), "white", 9.0)
}

pub fn paint_blade(pen: Pen, plan: Plan) {
  chord = chord_of(plan.cut, dial_radius)
  color = if plan.piece is none { warning_color } else { brass }
  path_through(pen, [chord.from, chord.to])
  stroke(pen, color, 0.8)
  for handle in [chord.from, chord.to] {
    circle(pen, handle, 5.5)
    fill(pen, "#0b1230")
    stroke(pen, color, 1.0)
    circle(pen, handle, 2.2)
    fill(pen, color)
  }
}
