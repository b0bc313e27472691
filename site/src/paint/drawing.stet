// Shapes that every part of the picture uses. Sizes are in the bench's units.
import browser
import math { tau }
import ../rules/plane { Point }

pub type Pen = CanvasRenderingContext2D

pub fn path_through(pen: Pen, points: [Point]) {
  pen.begin_path()
  for place in points { pen.line_to(place.x, place.y) }
}

pub fn polygon(pen: Pen, corners: [Point]) {
  path_through(pen, corners)
  pen.close_path()
}

pub fn circle(pen: Pen, center: Point, radius: F64) {
  pen.begin_path()
  pen.arc(center.x, center.y, radius, 0, tau)
}

pub fn fill(pen: Pen, color: Str) {
  pen.fill_style = color
  pen.fill()
}

pub fn stroke(pen: Pen, color: Str, width: F64, dashes: [F64] = []) {
  pen.stroke_style = color
  pen.line_width = width
  pen.set_line_dash(dashes)
  pen.stroke()
}

// Centered text, with a dark edge so that it can be read on anything.
pub fn label(pen: Pen, text: Str, center: Point, color: Str, size: F64) {
  pen.font = "600 {size}px system-ui, sans-serif"
  pen.text_align = :center
  pen.text_baseline = :middle
  pen.stroke_style = "rgb(5 8 26 / 0.75)"
  pen.line_width = size / 4.0
  pen.set_line_dash(List<F64>())
  pen.stroke_text(text, center.x, center.y)
  pen.fill_style = color
  pen.fill_text(text, center.x, center.y)
}

// Runs `draw` with this much of the present opacity, and then undoes its changes to the pen.
pub fn layer(pen: Pen, opacity: F64, draw: fn()) {
  if opacity <= 0.0 { return }
  pen.save()
  pen.global_alpha = pen.global_alpha * opacity
  draw()
  pen.restore()
}
