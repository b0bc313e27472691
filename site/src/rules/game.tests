import ./plane { point }
import ./shapes { upright_cut, square_puzzle }

test "specks are seen only from a loupe that's allowed, and has been looked through" {
  var game = Game(square_puzzle())
  expect game.seen_from(:east).is_empty()
  game.look(:east)
  game.look(:east)
  game.look(:west)
  expect game.looks == [:east]
  expect game.seen_from(:east).map(line => line.offset.round()) == [-30.0, 30.0]
  expect game.seen_from(:south).is_empty()
}

test "there are as many marks as flaws, and they stay on the stone" {
  var game = Game(square_puzzle())
  expect not game.add_mark(point(60.0, 0.0))
  expect game.add_mark(point(1.0, 0.0)) and game.add_mark(point(2.0, 0.0))
  expect not game.add_mark(point(3.0, 0.0))
  game.move_mark(0, point(60.0, 0.0))
  game.move_mark(1, point(9.0, 9.0))
  expect game.marks == [point(1.0, 0.0), point(9.0, 9.0)]
  game.remove_mark(0)
  expect game.marks == [point(9.0, 9.0)] and game.marks_left() == 1
}

test "a cut that misses can be tried again, but a real one is final" {
  var game = Game(square_puzzle())
  game.look(:east)
  expect game.add_mark(point(20.0, 30.0))
  game.cut(upright_cut(55.0))
  expect not game.is_cut()
  game.cut(upright_cut(0.0))
  game.cut(upright_cut(17.0))
  appraisal = game.appraisal else panic("it has been cut")
  expect (appraisal.weight, appraisal.flaws_found, appraisal.looks) == (200, 1, 1)
}

test "a cut has to take off more than 1, on either side" {
  game = Game(square_puzzle())
  expect game.is_split_by(upright_cut(48.99)) and game.is_split_by(upright_cut(-48.99))
  expect not game.is_split_by(upright_cut(49.0)) and not game.is_split_by(upright_cut(-49.0))
}

test "a pass shows the flaws and the best piece, and nothing can follow it" {
  var game = Game(square_puzzle())
  game.pass()
  forgone = game.forgone else panic("it has been passed")
  expect forgone.puzzle.flaws.size == 2 and forgone.best?.outline.area().round() == 6800.0
  before = copy game
  game.look(:east)
  game.cut(upright_cut(0.0))
  expect not game.add_mark(point(1.0, 0.0)) and game == before
}
