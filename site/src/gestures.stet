// What the pointer does on the canvas.
import ./bench
import ./moves
import ./pointing
import ./rules/aim { snap, target_near }
import ./rules/plan { chord_of, rest_against, tidied }
import ./rules/plane { Point, distance, point }
import ./rules/saw { Cut }
import ./scene { bench_size, dial_radius }

// What's being dragged. It goes back to `home` if the drag is interrupted.
type Held =
  | new_mark(index: Size)
  | mark(index: Size, home: Point)
  | whole_cut(home: Cut)
  | end_of_cut(home: Cut, pivot: Point)

data Drag { pointer: Int, start: Point, held: Held, has_moved: Bool = false }

// Its place is in the window's pixels.
data Click { place: Point, time: MonotonicTime }

var drag: Drag? = none
var click_elsewhere: Click? = none
pub var can_grab = false

fn place_of(event: PointerEvent) -> Point {
  (point(event.x / event.width, event.y / event.height) - 0.5) * bench_size
}

// How near a press has to be to something, in the bench's units. A finger gets more room.
fn reach_of(event: PointerEvent) -> F64 {
  pixels = if event.touch { 14.0 } else { 11.0 }
  (pixels * bench_size / event.width).clamp(4.0, 10.0)
}

pub fn note_click_elsewhere(place: Point) {
  @click_elsewhere = Click { place, time: Clock.monotonic() }
}

// The first half of a double click can close a dialog, and leave the second to land on the stone.
// Stet drops such a press on a button, but not on a canvas.
fn is_rest_of_double_click(event: PointerEvent) -> Bool {
  @click_elsewhere is some(click)
    and Clock.monotonic() - click.time < 500ms
    and distance(point(event.client_x, event.client_y), click.place) < 24.0
}

pub fn press(event: PointerEvent) {
  if event.button != 0 or bench.game.is_over() or is_rest_of_double_click(event) { return }

  // A second finger is ignored. If the same pointer presses again, its release was never reported.
  if @drag is some(ongoing) and ongoing.pointer != event.id { return }
  @drag = none
  (place, reach) = (place_of(event), reach_of(event))
  held = if bench.is_planning {
    take_cut(place, reach)
  } else {
    take_mark(place, reach) else return
  }

  @drag = Drag { pointer: event.id, start: place, held }
  pointing.aim_at(none)
}

// A press that's away from the cut begins a new one, which turns about that point.
fn take_cut(place: Point, reach: F64) -> Held {
  part_of_cut(place, reach) else :end_of_cut(bench.cut, place)
}

fn part_of_cut(place: Point, reach: F64) -> Held? {
  chord = chord_of(bench.cut, dial_radius)
  if distance(place, chord.from) <= reach * 2.0 { return :end_of_cut(bench.cut, chord.to) }
  if distance(place, chord.to) <= reach * 2.0 { return :end_of_cut(bench.cut, chord.from) }
  if chord.distance_to(place) <= reach * 1.5 { :whole_cut(bench.cut) } else { none }
}

// A press on a speck traces it, and there's nothing to hold.
fn take_mark(place: Point, reach: F64) -> Held? {
  marks = bench.game.marks
  match target_near(place, marks, bench.specks, reach) {
    some(:mark(index)) => return :mark(index, marks[index])
    some(:speck(speck)) => moves.toggle_trace(speck)
    none => {
      if bench.game.stone().holds(place) and moves.add_mark(snap(place, bench.specks, reach)) {
        return :new_mark(bench.game.marks.size - 1)
      }
    }
  }

  none
}

pub fn move(event: PointerEvent) {
  (place, reach) = (place_of(event), reach_of(event))
  ongoing = @drag else return hover(place, reach)
  if ongoing.pointer != event.id { return }

  // A hand shakes a little during a click.
  if not ongoing.has_moved and distance(place, ongoing.start) < reach / 3.0 { return }
  @drag = Drag { ..ongoing, has_moved: true }
  match ongoing.held {
    :new_mark(index) | :mark(index, _) => moves.move_mark(index, snap(place, bench.specks, reach))
    :whole_cut(home) => {
      lay_cut(Cut { ..home, offset: home.offset + (place - ongoing.start).dot(home.normal) }, reach)
    }
    :end_of_cut(_, pivot) => if Cut.through(pivot, place) is some(cut) { lay_cut(cut, reach) }
  }
}

fn lay_cut(cut: Cut, reach: F64) {
  moves.set_cut(rest_against(bench.game.marks, tidied(cut), reach * 0.75))
}

fn hover(place: Point, reach: F64) {
  if not bench.is_examining {
    @can_grab = bench.is_planning and part_of_cut(place, reach) is not none
    return
  }

  target = target_near(place, bench.game.marks, bench.specks, reach)
  @can_grab = target is some(:mark(_))
  pointing.single_out(if target is some(:speck(speck)) { speck } else { none })
  would_mark = target is none and bench.game.marks_left() > 0 and bench.game.stone().holds(place)
  pointing.aim_at(if would_mark { snap(place, bench.specks, reach) } else { none })
}

// A mark is lifted by a click, or by being dragged off the stone.
pub fn release(event: PointerEvent) {
  ended = end_drag(event) else return
  is_off_stone = not bench.game.stone().holds(place_of(event))
  match ended.held {
    :new_mark(index) => if is_off_stone { moves.remove_mark(index) }
    :mark(index, _) => if is_off_stone or not ended.has_moved { moves.remove_mark(index) }
    :whole_cut(_) | :end_of_cut(_, _) => {}
  }
}

pub fn cancel(event: PointerEvent) {
  ended = end_drag(event) else return
  match ended.held {
    :new_mark(index) => moves.remove_mark(index)
    :mark(index, home) => moves.move_mark(index, home)
    :whole_cut(home) | :end_of_cut(home, _) => moves.set_cut(home)
  }
}

fn end_drag(event: PointerEvent) -> Drag? {
  if @drag?.pointer == event.id { @drag.take() } else { none }
}

pub fn leave() {
  pointing.single_out(none)
  pointing.aim_at(none)
}
