import random
import ./design { Design }
import ./plane { point }
import ./shapes { square }

// This cut runs down the screen, at x = 10.
const upright = Cut { normal: point(1.0, 0.0), offset: 10.0 }

fn clean_area(cut: Cut, flaws: [Point]) -> F64? {
  clean_piece(square(), cut, flaws)?.outline.area()
}

test "the clean piece is the one with no flaws, even if it's the smaller" {
  expect clean_area(upright, [point(30.0, 0.0), point(40.0, 9.0)]) == 6000.0
  expect clean_area(upright, [point(0.0, 0.0)]) == 4000.0
}

test "nothing is clean if there's a flaw on each side, or the saw touches one" {
  expect clean_area(upright, [point(30.0, 0.0), point(0.0, 0.0)]) is none
  expect clean_area(upright, [point(11.9, 0.0)]) is none
  expect clean_area(upright, [point(8.1, 0.0)]) is none
  expect clean_area(upright, [point(12.0, 0.0)]) == 6000.0
}

test "a cut that misses the stone leaves nothing clean" {
  expect clean_area(Cut { ..upright, offset: 70.0 }, [point(0.0, 0.0)]) is none
}

test "the best cut takes off a corner, or runs along two flaws" {
  // The corner is a right triangle whose height is 20√2 + 2, and whose area is the square of that.
  corner = best_piece(square(), [point(30.0, 30.0)])?.outline.area() else 0.0
  expect corner.is_near(10_000.0 - 917.137, 0.01)

  // This is the trapezoid from x = -50 to the line through (20, 0), less a strip 2 wide.
  strip = best_piece(square(), [point(19.0, -40.0), point(21.0, 40.0)])?.outline.area() else 0.0
  expect strip.is_near(7000.0 - 200.062, 0.01)
}

test "no cut beats the best by a thousandth, and no clean piece holds a flaw" (
  design: Design,
  seed: u32,
) {
  var rng = random.new(seed)
  stone = design.outline(edit rng)
  flaws =
    List.filled_by(design.flaw_count, _ => direction_at(rng.float() * 360.0) * (rng.float() * 55.0))
  best = best_piece(stone, flaws) else panic("the flaws are clear of the edge")
  for _ in 0..200 {
    cut = cut_against(flaws, direction_at(rng.float() * 360.0), 1e-6) else panic("there are flaws")
    piece = clean_piece(stone, cut, flaws) else continue
    expect piece.outline.area() <= best.outline.area() * 1.001
    expect not flaws.any(flaw => piece.outline.holds(flaw, margin: -1.99))
  }
}
