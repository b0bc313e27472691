import ./dealer { deal }
import ./design { Design }
import ./game { Game }
import ./plane { direction_at, point }
import ./shapes { all_traced, game_after, is_at }
import ./specks { specks_seen }

test "a speck is found by its place on the edge" {
  specks = specks_seen(game_after([:east]), Set())

  // Someone in the east has the north on their right.
  expect speck_near(point(53.0, -27.0), specks, 5.0)?.id == SpeckId { view: :east, number: 2 }
  expect speck_near(point(53.0, -25.0), specks, 5.0) is none
}

test "a press takes the nearer of a mark and a speck, and a mark that's on top of a speck" {
  specks = specks_seen(game_after([:east]), Set())
  speck = Target.speck(SpeckId { view: :east, number: 1 })
  (near, on_top) = ([point(38.0, 30.0)], [point(50.0, 30.0)])
  expect target_near(point(46.0, 30.0), near, specks, 10.0) == speck
  expect target_near(point(44.0, 30.0), near, specks, 10.0) == Target.mark(0)
  expect target_near(point(24.0, 30.0), near, specks, 10.0) == Target.mark(0)
  expect target_near(point(22.0, 30.0), near, specks, 10.0) is none
  expect target_near(point(55.0, 30.0), on_top, specks, 10.0) == Target.mark(0)
}

test "a press on a speck's middle is for that speck, however near a mark is" (
  design: Design,
  lot: u32,
  degrees: u16,
  tenths: u8,
) {
  puzzle = deal(design, lot)
  var game = Game(puzzle)
  for view in puzzle.views { game.look(view) }
  (specks, reach) = (specks_seen(game, Set()), each(4.0, 10.0))
  for speck in specks {
    mark = speck.place + direction_at(F64(degrees)) * (F64(tenths) / 10.0)
    expect target_near(speck.place, [mark], specks, reach) == Target.speck(speck.id)
  }
}

test "a mark snaps only to lines that are traced and within reach" {
  game = game_after([:east, :south])
  expect is_at(snap(point(22.0, 28.0), all_traced(game), 4.0), 20.0, 30.0)
  expect is_at(snap(point(0.0, 28.0), all_traced(game), 4.0), 0.0, 30.0)
  expect is_at(snap(point(0.0, 25.0), all_traced(game), 4.0), 0.0, 25.0)
  expect is_at(snap(point(22.0, 28.0), specks_seen(game, Set()), 4.0), 22.0, 28.0)
}
