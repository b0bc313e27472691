// The light from the loupes, and the specks that they show.
import browser
import ../rules/compass { Compass }
import ../rules/outline { Outline }
import ../rules/plane { Point }
import ../rules/sight_line { SightLine, trace }
import ../rules/specks { Speck }
import ../scene { color_of, dial_radius }
import ./drawing { Pen, circle, fill, layer, path_through, stroke }

// Where a sight line crosses the dial on its way to the stone.
fn start_of(line: SightLine) -> Point {
  run = (dial_radius * dial_radius - line.offset * line.offset).sqrt()
  line.view.right() * line.offset - line.view.gaze() * run
}

// Many sight lines side by side, which show how a view is bent and folded by the stone.
pub fn paint_beam(pen: Pen, stone: Outline, view: Compass) {
  pen.global_composite_operation = :lighter
  for step in 0..=80 {
    line = trace(stone, view, F64(step) * 2.5 - 100.0) else continue
    layer(pen, 0.3, () => {
      path_through(pen, [start_of(line), line.entry()] + line.legs.map(leg => leg.path.to))
      stroke(pen, color_of(view), 0.35)
    })
  }
}

// Draws the first `share` of a speck's sight line, so that it can be seen to travel. A flaw would
// block the line, so it's faint beyond a mark.
pub fn paint_sight_line(pen: Pen, speck: Speck, share: F64, width: F64) {
  (line, color) = (speck.line, color_of(speck.id.view))
  layer(pen, 0.45 * share, () => {
    path_through(pen, [start_of(line), line.entry()])
    stroke(pen, color, width * 0.7)
  })

  drawn = share * line.length()
  if speck.is_explained() { layer(pen, 0.14, () => paint_legs(pen, line, drawn, width)) }
  paint_legs(pen, line, min(drawn, speck.mark_at else drawn), width)
}

fn paint_legs(pen: Pen, line: SightLine, length: F64, width: F64) {
  var points: List<Point> = [line.entry()], left = length
  for leg in line.legs {
    if left <= 0.0 { break }
    points.push(leg.path.at(min(left / leg.path.length(), 1.0)))
    left -= leg.path.length()
  }

  if points.size < 2 { return }
  path_through(pen, points)
  stroke(pen, color_of(line.view), width)
}

// This points to the speck's loupe, and ties a speck that has made room to its place on the edge.
pub fn paint_stalk(pen: Pen, speck: Speck) {
  entry = speck.line.entry()
  path_through(pen, [entry - speck.id.view.gaze() * 8.0, entry, speck.place])
  stroke(pen, color_of(speck.id.view), 0.6)
}

// A speck is filled in once it's explained. Nothing shows whether it's direct or a reflection.
pub fn paint_speck(pen: Pen, speck: Speck, radius: F64) {
  color = color_of(speck.id.view)
  circle(pen, speck.place, radius)
  fill(pen, if speck.is_explained() { color } else { "#05081a" })
  stroke(pen, color, 1.0)
}
