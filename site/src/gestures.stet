// What the pointer does on the canvas.
import ./bench
import ./rules/evidence { speck_near }
import ./rules/plane { Point, point }
import ./scene { bench_size }

fn place_of(event: PointerEvent) -> Point {
  (point(event.x / event.width, event.y / event.height) - 0.5) * bench_size
}

// How near a press has to be to something, in the bench's units. A finger gets more room.
fn reach_of(event: PointerEvent) -> F64 {
  pixels = if event.touch { 14.0 } else { 11.0 }
  (pixels * bench_size / event.width).clamp(4.0, 10.0)
}

pub fn press(event: PointerEvent) {
  if event.button != 0 { return }
  if speck_near(place_of(event), bench.specks, reach_of(event)) is some(speck) {
    bench.toggle_trace(speck)
  }
}

pub fn move(event: PointerEvent) {
  bench.single_out(speck_near(place_of(event), bench.specks, reach_of(event)))
}

pub fn leave() { bench.single_out(none) }
