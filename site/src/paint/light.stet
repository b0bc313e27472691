// The light from the loupes, and the specks that they show.
import browser
import ../rules/compass { Compass }
import ../rules/outline { Outline }
import ../rules/plane { Point }
import ../rules/sight_line { SightLine, trace }
import ../scene { color_of, dial_radius }
import ./drawing { Pen, circle, fill, layer, path_through, stroke }

// Where a sight line crosses the dial on its way to the stone.
fn start_of(line: SightLine) -> Point {
  run = (dial_radius * dial_radius - line.offset * line.offset).sqrt()
  line.view.right() * line.offset - line.view.gaze() * run
}

// Many sight lines side by side, which show how a view is bent and folded by the stone.
pub fn paint_beam(pen: Pen, stone: Outline, view: Compass) {
  pen.global_composite_operation = :lighter
  for step in 0..=80 {
    line = trace(stone, view, F64(step) * 2.5 - 100.0) else continue
    layer(pen, 0.3, () => {
      path_through(pen, [start_of(line), line.entry()] + line.legs.map(leg => leg.path.to))
      stroke(pen, color_of(view), 0.35)
    })
  }
}

// Every speck looks the same, whether it's seen directly or by reflection.
pub fn paint_speck(pen: Pen, line: SightLine) {
  color = color_of(line.view)
  path_through(pen, [line.entry() - line.view.gaze() * 9.0, line.entry()])
  stroke(pen, color, 0.6)
  circle(pen, line.entry(), 2.1)
  fill(pen, "#05081a")
  stroke(pen, color, 1.0)
}
