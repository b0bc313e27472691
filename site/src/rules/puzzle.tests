import ./plane { point }
import ./shapes { square }

fn is_accepted(design: Design, views: [Compass], flaws: [Point]) -> Bool {
  Puzzle.of(design, square(), views, flaws) is not none
}

test "a puzzle lists its specks by view, and from left to right" {
  flaws = [point(-20.0, 30.0), point(10.0, -5.0)]
  puzzle = Puzzle.of(:shield, square(), [:west, :north], flaws) else panic("this one is fair")
  expect puzzle.specks.map(speck => "{speck.view.letters} {speck.offset.to_fixed(0)}")
    == ["N -10", "N 20", "W -5", "W 30"]
}

test "one view isn't enough, however many images it shows" {
  expect not is_accepted(:lozenge, [:north_west], [point(30.0, 30.0)])
  expect not is_accepted(:lozenge, [:north_west, :north_west], [point(30.0, 30.0)])
  expect is_accepted(:lozenge, [:north_west, :north], [point(30.0, 30.0)])
}

test "two views that look along the same line aren't enough" {
  expect not is_accepted(:lozenge, [:north, :south], [point(10.0, 10.0)])
  expect is_accepted(:lozenge, [:north, :east], [point(10.0, 10.0)])
}

test "two views that the stone bends to within 30° of each other aren't enough" {
  // A wide slab shows this point only through its top. The line from the north-west is then at
  // 23.5° to the one from the north, and at 47.1° to the one from the north-east.
  slab =
    Outline([point(-200.0, -15.0), point(200.0, -15.0), point(200.0, 15.0), point(-200.0, 15.0)])
  flaws = [point(0.0, 0.0)]
  expect Puzzle.of(:lozenge, slab, [:north_west, :north], flaws) is none
  expect Puzzle.of(:lozenge, slab, [:north_west, :north_east], flaws) is not none
}

test "the flaws have to be as many as stated, well inside, and well apart" {
  views: List<Compass> = [:north, :east]
  expect not is_accepted(:shield, views, [point(0.0, 0.0)])
  expect not is_accepted(:lozenge, views, [point(0.0, 0.0), point(30.0, 30.0)])
  expect not is_accepted(:lozenge, views, [point(39.0, 0.0)])
  expect not is_accepted(:shield, views, [point(0.0, 0.0), point(10.0, 10.0)])
  expect is_accepted(:shield, views, [point(0.0, 0.0), point(30.0, 30.0)])
}

test "a flaw may be 12 from the edge and 20 from another, and no nearer" {
  views: List<Compass> = [:north, :east]
  expect is_accepted(:lozenge, views, [point(38.0, 0.0)])
  expect not is_accepted(:lozenge, views, [point(38.001, 0.0)])
  expect is_accepted(:shield, views, [point(0.0, 0.0), point(12.0, 16.0)])
  expect not is_accepted(:shield, views, [point(0.0, 0.0), point(12.0, 15.999)])
}

test "a line reveals a flaw only from within a millionth" {
  specks = specks_of([point(10.0, 10.0)], square(), [:north, :east])
  expect is_revealed(point(10.0 + 0.9e-6, 10.0), specks)
  expect not is_revealed(point(10.0 + 1.1e-6, 10.0), specks)
}
