import ./plane { point }
import ./shapes { is_at, prism, square }

fn line_of(stone: Outline, view: Compass, offset: F64) -> SightLine {
  trace(stone, view, offset) else panic("the line missed the stone")
}

test "a line that meets a facet square on goes straight through" {
  // Someone in the north looks down the screen, and has the west on their right.
  line = line_of(square(), :north, 20.0)
  expect line.legs.size == 1
  expect is_at(line.entry(), -20.0, -50.0) and is_at(line.legs[0].path.to, -20.0, 50.0)
}

test "a prism sends a line back the way that it came" {
  line = line_of(prism(), :west, 20.0)
  expect line.legs.size == 3
  expect is_at(line.entry(), 0.0, 20.0)
  expect is_at(line.legs[0].path.to, 40.0, 20.0)
  expect is_at(line.legs[1].path.to, 40.0, -20.0)
  expect is_at(line.legs[2].path.to, 0.0, -20.0)
  expect line.leg_through(point(40.5, 0.0), 1.0) == 1
  expect line.run_to(point(40.5, 5.0), 1.0)?.round() == 55.0
  expect line.passes(point(40.5, 0.0), 1.0) and not line.passes(point(41.5, 0.0), 1.0)
}

test "a slanting line is bent, reflected from the side, and let out at the far end" {
  // It enters at (30, -50), and then goes 0.4358 across for each 1 down.
  line = line_of(square(), :north_west, -80.0 / 2.0.sqrt())
  expect line.legs.size == 2
  expect is_at(line.entry(), 30.0, -50.0)
  expect is_at(line.legs[0].path.to, 50.0, -4.105)
  expect is_at(line.legs[1].path.to, 26.422, 50.0)
}

expect trace(square(), :east, 50.5) is none
