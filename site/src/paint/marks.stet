// The player's marks, and what shows that one is wrong.
import browser
import ../rules/plane { Point, direction_at, point }
import ../rules/saw { flaw_radius }
import ../scene { warning_color }
import ./drawing { Pen, circle, fill, label, path_through, stroke }

// The dot in the middle is the size of a flaw, so it shows how near the saw may come.
pub fn paint_mark(pen: Pen, mark: Point, color: Str) {
  circle(pen, mark, 5.0)
  fill(pen, "rgb(5 8 26 / 0.45)")
  stroke(pen, color, 0.6)
  for degrees in 0..360 by 90 {
    toward = direction_at(F64(degrees))
    path_through(pen, [mark + toward * 5.0, mark + toward * 7.0])
    stroke(pen, color, 0.6)
  }

  circle(pen, mark, flaw_radius)
  fill(pen, "white")
}

pub fn paint_aim(pen: Pen, aim: Point) {
  circle(pen, aim, 5.0)
  stroke(pen, "rgb(255 255 255 / 0.85)", 0.5, dashes: [1.2, 1.4])
  circle(pen, aim, 0.6)
  fill(pen, "white")
}

pub fn paint_missing(pen: Pen, place: Point, number: Int?) {
  for arm in [point(2.2, 2.2), point(2.2, -2.2)] {
    path_through(pen, [place - arm, place + arm])
    stroke(pen, warning_color, 1.2)
  }

  // The number goes inside the stone, clear of the specks.
  if number is some(it) {
    label(pen, "{it}", place - place.normalize_or_zero() * 7.5, warning_color, 6.5)
  }
}
