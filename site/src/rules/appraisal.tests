import ./plane { point }
import ./shapes { upright_cut, square_puzzle }

const good_marks: List<Point> = [point(20.0, -30.0), point(22.0, 33.0)]

fn merits(appraisal: Appraisal) -> List<Merit> { Merit.all.filter(merit => appraisal.has(merit)) }

expect carats(305) == "3.05 ct" and carats(7) == "0.07 ct"

test "a cautious cut is weighed, priced and compared with the best" {
  appraisal = appraise(square_puzzle(), upright_cut(0.0), good_marks, 3)
  expect (appraisal.weight, appraisal.price()) == (200, 3200)
  expect (appraisal.best_weight, appraisal.percent()) == (271, 74)
  expect merits(appraisal) == [:all_found, :few_looks]
}

test "the star for the cut begins at 97%" {
  expect not appraise(square_puzzle(), upright_cut(15.3), [], 3).has(:fine_cut)
  expect merits(appraise(square_puzzle(), upright_cut(15.6), [], 3)) == [:fine_cut]
}

test "a cut that beats the search is the best" {
  appraisal = appraise(square_puzzle(), upright_cut(18.0), good_marks, 3)
  expect (appraisal.weight, appraisal.best_weight, appraisal.stars()) == (272, 272, 3)
}

test "one look too many costs a star" {
  expect merits(appraise(square_puzzle(), upright_cut(17.0), good_marks, 4))
    == [:fine_cut, :all_found]
}

test "two marks on one flaw find only that one, and a wide mark finds none" {
  expect appraise(
    square_puzzle(),
    upright_cut(0.0),
    [point(20.0, 30.0), point(21.0, 30.0)],
    2,
  ).flaws_found == 1
  expect appraise(square_puzzle(), upright_cut(0.0), [point(24.1, 30.0)], 2).flaws_found == 0
}

test "a ruined stone earns nothing, however well it was marked" {
  appraisal = appraise(square_puzzle(), upright_cut(19.0), good_marks, 2)
  expect appraisal.kept is none and appraisal.flaws_found == 2
  expect (appraisal.price(), appraisal.percent(), appraisal.stars()) == (0, 0, 0)
}
