import ./aim { snap }
import ./compass { Compass }
import ./dealer { deal }
import ./design { Design }
import ./plane { distance, point }
import ./shapes { all_traced, game_after, is_at }

test "a mark explains the specks whose lines it's on, and is shown up by those that it lacks" {
  var game = game_after([:east, :south])

  // This is on the line from the east to one flaw, but the south shows nothing at x = -10.
  expect game.add_mark(point(-10.0, 30.0))
  from_east = all_traced(game).filter(speck => speck.id.view == :east)
  expect from_east.map(speck => speck.mark_at?.round()) == [some(60.0), none]
  missing = check_marks(game).missing
  expect missing.size == 1 and is_at(missing[0].line.entry(), -10.0, 50.0)
}

test "marks on the flaws explain every speck, and lack none" (design: Design, lot: u16) {
  puzzle = deal(design, lot)
  var game = Game(puzzle)
  for view in puzzle.views { game.look(view) }
  for flaw in puzzle.flaws {
    // A press that's a little wide is drawn onto the flaw.
    place = snap(flaw + point(1.5, -2.0), all_traced(game), 4.0)
    expect distance(place, flaw) < 1e-4 and game.add_mark(place)
  }

  expect all_traced(game).all(speck => speck.is_explained())
  expect check_marks(game) == Check { missing: [], verdicts: puzzle.flaws.map(_ => :sound) }
}

fn check_of(looks: [Compass], marks: [Point]) -> Check {
  var game = game_after(looks)
  for mark in marks { _ = game.add_mark(mark) }
  check_marks(game)
}

test "each mark has its own verdict, and a missing speck names its mark" {
  (flaw, on_its_line) = (point(20.0, 30.0), point(-10.0, 30.0))
  check = check_of([:east, :south], [flaw, on_its_line])
  expect check.verdicts == [:sound, :wrong] and check.missing.map(it => it.mark) == [1]
  expect check_of([:east, :south], [point(20.3, -30.0), flaw]).verdicts == [:guess, :sound]
  expect check_of([:east, :south], [flaw]).verdicts == [:sound]
  expect check_of([:east], [flaw]).verdicts == [:guess]
  expect check_of([], [flaw]).verdicts == [:guess]
}

test "two marks that lean on one line are both guesses" {
  flaw = point(20.0, 30.0)
  expect check_of([:east, :south], [flaw, flaw]).verdicts == [:guess, :guess]
}

test "a false crossing that fits every view is never called sound once every mark is placed" {
  puzzle = deal(:emerald, 6)
  for flaw in puzzle.flaws {
    var game = Game(puzzle)
    for view in puzzle.views { game.look(view) }
    expect game.add_mark(point(81.44934822447267, 38.51735717727924)) and game.add_mark(flaw)
    expect check_marks(game) == Check { missing: [], verdicts: [:guess, :guess] }
  }
}
