import ./dealer { deal }
import ./design { Design }
import ./plane { point }
import ./shapes { is_at, square_puzzle }

fn game_after(looks: [Compass]) -> Game {
  var game = Game(square_puzzle())
  for view in looks { game.look(view) }
  game
}

test "specks are numbered within their view, and are found by their place on the edge" {
  second = SpeckId { view: :east, number: 2 }
  specks = specks_seen(game_after([:east]), Set.of([second]))
  expect specks.map(speck => (speck.id.number, speck.is_traced)) == [(1, false), (2, true)]

  // Someone in the east has the north on their right.
  expect speck_near(point(53.0, -27.0), specks, 5.0) == second
  expect speck_near(point(53.0, -25.0), specks, 5.0) is none
}

test "a press takes the nearer of a mark and a speck, and a mark that's on top of a speck" {
  specks = specks_seen(game_after([:east]), Set())
  speck = Target.speck(SpeckId { view: :east, number: 1 })
  (near, on_top) = ([point(38.0, 30.0)], [point(50.0, 30.0)])
  expect target_near(point(46.0, 30.0), near, specks, 10.0) == speck
  expect target_near(point(44.0, 30.0), near, specks, 10.0) == Target.mark(0)
  expect target_near(point(24.0, 30.0), near, specks, 10.0) == Target.mark(0)
  expect target_near(point(22.0, 30.0), near, specks, 10.0) is none
  expect target_near(point(55.0, 30.0), on_top, specks, 10.0) == Target.mark(0)
}

fn all_traced(game: Game) -> List<Speck> {
  specks_seen(game, Set()).map(speck => Speck { ..speck, is_traced: true })
}

test "a mark explains the specks whose lines it's on, and is shown up by those that it lacks" {
  var game = game_after([:east, :south])

  // This is on the line from the east to one flaw, but the south shows nothing at x = -10.
  expect game.add_mark(point(-10.0, 30.0))
  from_east = all_traced(game).filter(speck => speck.id.view == :east)
  expect from_east.map(speck => speck.mark_at?.round()) == [some(60.0), none]
  missing = check_marks(game).missing
  expect missing.size == 1 and is_at(missing[0].line.entry(), -10.0, 50.0)
}

test "marks on the flaws explain every speck, and lack none" (design: Design, lot: u16) {
  puzzle = deal(design, lot)
  var game = Game(puzzle)
  for view in puzzle.views { game.look(view) }
  for flaw in puzzle.flaws {
    // A press that's a little wide is drawn onto the flaw.
    place = snap(flaw + point(1.5, -2.0), all_traced(game), 4.0)
    expect distance(place, flaw) < 1e-4 and game.add_mark(place)
  }

  expect all_traced(game).all(speck => speck.is_explained())
  expect check_marks(game) == Check { missing: [], verdicts: puzzle.flaws.map(_ => :sound) }
}

fn check_of(looks: [Compass], marks: [Point]) -> Check {
  var game = game_after(looks)
  for mark in marks { _ = game.add_mark(mark) }
  check_marks(game)
}

test "each mark has its own verdict, and a missing speck names its mark" {
  (flaw, on_its_line) = (point(20.0, 30.0), point(-10.0, 30.0))
  check = check_of([:east, :south], [flaw, on_its_line])
  expect check.verdicts == [:sound, :wrong] and check.missing.map(it => it.mark) == [1]
  expect check_of([:east, :south], [point(20.3, -30.0), flaw]).verdicts == [:guess, :sound]
  expect check_of([:east, :south], [flaw]).verdicts == [:sound]
  expect check_of([:east], [flaw]).verdicts == [:guess]
  expect check_of([], [flaw]).verdicts == [:guess]
}

test "two marks that lean on one line are both guesses" {
  flaw = point(20.0, 30.0)
  expect check_of([:east, :south], [flaw, flaw]).verdicts == [:guess, :guess]
}

test "a mark snaps only to lines that are traced and within reach" {
  game = game_after([:east, :south])
  expect is_at(snap(point(22.0, 28.0), all_traced(game), 4.0), 20.0, 30.0)
  expect is_at(snap(point(0.0, 28.0), all_traced(game), 4.0), 0.0, 30.0)
  expect is_at(snap(point(0.0, 25.0), all_traced(game), 4.0), 0.0, 25.0)
  expect is_at(snap(point(22.0, 28.0), specks_seen(game, Set()), 4.0), 22.0, 28.0)
}

test "no speck touches another, or goes inside the stone, or moves for a later look" (
  design: Design,
  lot: u32,
  is_backward: Bool,
) {
  puzzle = deal(design, lot)
  var game = Game(puzzle), before = List<Speck>()
  for view in if is_backward { puzzle.views.reversed() } else { puzzle.views } {
    game.look(view)
    specks = specks_seen(game, Set())
    expect specks[..before.size] == before
    before = specks
  }

  // The loupes leave room for this much. A speck is drawn 5.2 across.
  expect puzzle.stone.corners().all(corner => corner.length() <= 100.000001)
  for i, speck in before {
    expect before[..i].all(other => distance(other.place, speck.place) > 5.2)
    expect not puzzle.stone.holds(speck.place, margin: 0.001)
    expect speck.place.length() <= 108.0
    expect target_near(speck.place, puzzle.flaws, before, 10.0) == Target.speck(speck.id)
  }
}

test "a press on a speck's middle is for that speck, however near a mark is" (
  design: Design,
  lot: u32,
  degrees: u16,
  tenths: u8,
) {
  puzzle = deal(design, lot)
  var game = Game(puzzle)
  for view in puzzle.views { game.look(view) }
  (specks, reach) = (specks_seen(game, Set()), each(4.0, 10.0))
  for speck in specks {
    mark = speck.place + direction_at(F64(degrees)) * (F64(tenths) / 10.0)
    expect target_near(speck.place, [mark], specks, reach) == Target.speck(speck.id)
  }
}

test "a false crossing that fits every view is never called sound once every mark is placed" {
  puzzle = deal(:emerald, 6)
  for flaw in puzzle.flaws {
    var game = Game(puzzle)
    for view in puzzle.views { game.look(view) }
    expect game.add_mark(point(81.44934822447267, 38.51735717727924)) and game.add_mark(flaw)
    expect check_marks(game) == Check { missing: [], verdicts: [:guess, :guess] }
  }
}
