// The square's flaws are at (20, -30) and (20, 30). From the east each is on a line of its own, and
// from the south they're on the same one.
import ./rules/appraisal { appraise }
import ./rules/compass { Compass }
import ./rules/evidence { missing_specks, specks_seen }
import ./rules/plan { expected_piece }
import ./rules/plane { Point, point }
import ./rules/saw { Cut }
import ./rules/shapes { square_puzzle, upright_cut }

const upper = point(20.0, -30.0)
const lower = point(20.0, 30.0)

// The advice, and the doubt about a cut at x = 0.
fn words_after(looks: [Compass], marks: [Point]) -> (Text, Text?) {
  var game = Game(square_puzzle())
  for view in looks { game.look(view) }
  for mark in marks { _ = game.add_mark(mark) }
  (specks, missing) = (specks_seen(game, Set()), missing_specks(game).size)
  expected = expected_piece(game.stone(), upright_cut(0.0), marks)
  (advice(game, specks, missing), doubt_about_cut(game, specks, missing, expected))
}

test "marks that fit two views are trusted" {
  expect words_after([:east, :south], [upper, lower])
    == ("Your marks explain every speck that you've seen. Plan the cut.", none)
}

test "a mark that could be anywhere along one line is called a guess" {
  (said, doubt) = words_after([:east], [upper, point(40.0, 30.0)])
  expect said.contains("only a guess") and doubt == "One of your marks isn't where two lines meet."
}

test "two marks on one flaw leave a speck unexplained" {
  (said, doubt) = words_after([:east], [upper, point(40.0, -30.0)])
  expect said.contains("still unexplained") and doubt == "Your marks don't explain every speck."
}

test "a mark that another view rules out is called wrong" {
  (said, doubt) = words_after([:east, :south], [upper, point(40.0, 30.0)])
  expect said.starts_with("A mark is wrong") and doubt?.starts_with("A red ×") == true
}

test "a flaw that's left is followed up by its specks, or else by another look" {
  expect words_after([:east], [upper]).0.starts_with("That leaves 1 flaw to mark.")
  expect words_after([:south], [upper]).0.contains("1 flaw still to mark. Try another loupe.")
}

test "the review says how a cut went" {
  expect review(appraise(square_puzzle(), Cut { normal: point(0.0, 1.0), offset: 0.0 }, [upper], 2))
    == "There's a flaw in each piece. Any flaw that you missed is red. The dashed line was the best cut."
  expect review(appraise(square_puzzle(), upright_cut(17.9), [upper, lower], 2))
    == "You marked every flaw. No cut could have done noticeably better."
}
