// The square's flaws are at (20, -30) and (20, 30). From the east each is on a line of its own, and
// from the south they're on the same one.
import ./rules/compass { Compass }
import ./rules/dealer { deal }
import ./rules/design { Design }
import ./rules/evidence { check_marks }
import ./rules/plan { expected_piece }
import ./rules/plane { Point, Segment, direction_at, distance, point }
import ./rules/puzzle { Puzzle, is_revealed }
import ./rules/saw { best_piece }
import ./rules/shapes { square_puzzle, upright_cut }
import ./rules/specks { specks_seen }

const upper = point(20.0, -30.0)
const lower = point(20.0, 30.0)

// The advice, and the doubt about a cut at x = 0.
fn words_after(looks: [Compass], marks: [Point], is_checked: Bool = true) -> (Text, Text?) {
  var game = Game(square_puzzle())
  for view in looks { game.look(view) }
  for mark in marks { _ = game.add_mark(mark) }
  specks = specks_seen(game, Set())
  check = if is_checked { check_marks(game) } else { none }
  expected = expected_piece(game.stone(), upright_cut(0.0), marks)
  (advice(game, specks, check), doubt_about_cut(game, specks, check, expected))
}

test "marks that fit two views are trusted" {
  expect words_after([:east, :south], [upper, lower])
    == ("Your marks explain every speck that you've seen. Plan the cut.", none)
}

test "a mark that could be anywhere along one line is called a guess" {
  (said, doubt) = words_after([:east], [upper, point(40.0, 30.0)])
  expect said.contains("only a guess")
    and doubt == "One of your marks isn't just where two of its own lines cross."
}

test "two marks on one flaw leave a speck unexplained" {
  (said, doubt) = words_after([:east], [upper, point(40.0, -30.0)])
  expect said.contains("still unexplained") and doubt == "Your marks don't explain every speck."
}

test "a mark that another view rules out is called wrong" {
  (said, doubt) = words_after([:east, :south], [upper, point(40.0, 30.0)])
  expect said.starts_with("A mark is wrong") and doubt?.starts_with("A red ×") == true
}

test "a flaw that's left is followed up by its specks, or else by another look" {
  expect words_after([:east], [upper]).0.starts_with("That leaves 1 flaw to mark.")
  expect words_after([:south], [upper]).0.contains("1 flaw still to mark. Try another loupe.")
}

test "with no check, marks that fill in the same specks get the same words, right or wrong" {
  pairs: List<(List<Compass>, List<Point>, List<Point>)> = [
    // The second is a guess, 0.3 off its flaw.
    ([:east, :south], [upper, lower], [upper, point(20.3, 30.0)]),
    // The second is ruled out by the south.
    ([:east, :south], [upper, lower], [upper, point(40.0, 30.0)]),
    // Both leave a speck unexplained, and only the second is ruled out.
    ([:east], [upper, point(40.0, -30.0)], [upper, point(20.0, 0.0)]),
  ]
  for (looks, marks, twins) in pairs {
    (said, doubt) = words_after(looks, marks, is_checked: false)
    expect words_after(looks, twins, is_checked: false) == (said, doubt)
    expect words_after(looks, twins) != words_after(looks, marks)
    expect not said.contains("wrong") and not said.contains("guess") and doubt is not none
  }
}

// Every choice of one loupe or two, where the specks have least to say.
fn few_looks(puzzle: Puzzle) -> List<List<Compass>> {
  var choices = List<List<Compass>>()
  for i, view in puzzle.views {
    choices.push([view])
    for earlier in puzzle.views[..i] { choices.push([earlier, view]) }
  }

  choices
}

// Whether the advice finds no fault in the marks, and whether the question before a cut finds none.
// The warning about one look finds none, since true marks get it too.
fn trust_in(puzzle: Puzzle, looks: [Compass], marks: [Point], piece: Piece?) -> (Bool, Bool) {
  var game = Game(puzzle)
  for view in looks { game.look(view) }
  for mark in marks { _ = game.add_mark(mark) }
  specks = specks_seen(game, Set())

  // A check is slow, and even one that finds no fault can't matter while a speck is unexplained.
  check = if specks.all(it => it.is_explained()) {
    check_marks(game)
  } else {
    Check { missing: [], verdicts: marks.map(_ => :sound) }
  }

  (said, doubt) = (advice(game, specks, check), doubt_about_cut(game, specks, check, piece))
  (
    said.contains("Plan the cut") or said.contains(one_look_warning),
    doubt?.contains(one_look_warning) else true,
  )
}

// Where a mark might go in place of a flaw: just beside it, along one of its lines, or where
// another line crosses that one nearby. The saw rests 0.1 clear of a mark, so each is too far off.
fn near_misses(flaw: Point, paths: [Segment]) -> List<Point> {
  var places: List<Point> = [flaw + direction_at(flaw.x * 100.0) * 0.11]
  for path in paths.filter(it => it.distance_to(flaw) < 1e-6) {
    along = (path.to - path.from) / path.length()
    places.extend([flaw + along * 0.3, flaw - along * 5.0])
    crossings = paths.filter_map(other => path.crossing(other))
    places.extend(crossings.filter(it => 0.1 < distance(it, flaw) < 8.0))
  }

  places
}

test "no mark is trusted that's off its flaw by more than the saw leaves to spare" {
  set_time_limit(120s)
  puzzle = deal(each(Design.all), each(4, 5, 6))
  piece = best_piece(puzzle.stone, puzzle.flaws)
  for looks in few_looks(puzzle) {
    lines = puzzle.specks.filter(line => looks.has(line.view))
    paths = lines.flat_map(line => line.legs.map(leg => leg.path))
    for i, flaw in puzzle.flaws {
      for place in near_misses(flaw, paths) {
        var marks = copy puzzle.flaws
        marks[i] = place
        expect trust_in(puzzle, looks, marks, piece) == (false, false)
      }
    }
  }
}

test "marks on the flaws are trusted, once two loupes show each of them clearly" (
  design: Design,
  lot: u32,
) {
  set_time_limit(120s)
  puzzle = deal(design, lot)
  piece = best_piece(puzzle.stone, puzzle.flaws)
  for looks in few_looks(puzzle) + [puzzle.views] {
    lines = puzzle.specks.filter(line => looks.has(line.view))
    if puzzle.flaws.all(flaw => is_revealed(flaw, lines)) {
      expect trust_in(puzzle, looks, puzzle.flaws, piece) == (true, true)
    }
  }
}

test "where a check finds no fault, the page warns just after one look at several flaws" (
  design: Design,
  lot: u32,
) {
  set_time_limit(120s)
  puzzle = deal(design, lot)
  piece = best_piece(puzzle.stone, puzzle.flaws)

  // The check is taken on trust, since the warning mustn't depend on whether it was fooled.
  check = Check { missing: [], verdicts: puzzle.flaws.map(_ => :sound) }
  for looks in few_looks(puzzle) + [puzzle.views] {
    var game = Game(puzzle)
    for view in looks { game.look(view) }
    for mark in puzzle.flaws { _ = game.add_mark(mark) }
    specks = specks_seen(game, Set())
    if specks.is_empty() { continue }
    is_due = looks.size == 1 and puzzle.flaws.size > 1
    doubt = doubt_about_cut(game, specks, check, piece)
    expect (doubt is not none) == is_due
    for words in [advice(game, specks, check), doubt else "", findings(game, check)] {
      expect words.contains("another look could prove the marks false") == is_due
    }
  }
}
