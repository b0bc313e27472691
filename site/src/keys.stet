// Marking flaws from the keyboard. The loupes, the specks and the saw have ordinary controls.
import ./bench
import ./moves
import ./pointing
import ./rules/aim { mark_near, snap }
import ./rules/plane { Point, point }

// A step is no longer than the reach, so every crossing can be reached.
const step = 3.0
const long_step = 15.0
const reach = 4.0

// The aim is this place, drawn onto any line that's near. Every stone covers the origin.
var cursor = point(0.0, 0.0)

table direction_of(key: Str) -> Point? {
  "ArrowLeft"  => point(-1.0, 0.0)
  "ArrowRight" => point(1.0, 0.0)
  "ArrowUp"    => point(0.0, -1.0)
  "ArrowDown"  => point(0.0, 1.0)
  else         => none
}

pub fn press(event: KeyEvent) {
  if not bench.is_examining or event.alt or event.ctrl or event.meta { return }
  if direction_of(event.key) is some(direction) {
    move_cursor(direction * (if event.shift { long_step } else { step }))
  } else if event.key is "Enter" | " " {
    if not event.repeat { toggle_mark() }
  } else {
    return
  }

  event.prevent_default()
}

fn move_cursor(shift: Point) {
  stone = bench.game.stone()
  if not stone.holds(@cursor) { @cursor = point(0.0, 0.0) }
  if stone.holds(@cursor + shift) { @cursor += shift }
  pointing.aim_at(snap(@cursor, bench.specks, reach))
}

// If the aim isn't showing, the first press only shows it.
fn toggle_mark() {
  aim = pointing.aim else return move_cursor(point(0.0, 0.0))
  if mark_near(aim, bench.game.marks, reach) is some(index) {
    moves.remove_mark(index)
  } else {
    _ = moves.add_mark(aim)
  }
}
