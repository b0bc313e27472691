import ./plane { point }
import ./shapes { upright_cut, square_puzzle }

const good_marks: List<Point> = [point(20.0, -30.0), point(22.0, 33.0)]

fn merits(appraisal: Appraisal) -> List<Merit> { Merit.all.filter(merit => appraisal.has(merit)) }

expect carats(305) == "3.05 ct" and carats(7) == "0.07 ct"

test "a cautious cut is weighed, priced and compared with the best" {
  appraisal = appraise(square_puzzle(), upright_cut(0.0), good_marks, 3)
  expect (appraisal.weight, appraisal.price()) == (200, 3200)
  expect (appraisal.best_weight, appraisal.percent()) == (271, 74)
  expect merits(appraisal) == [:all_found, :few_looks]
}

test "the star for the cut begins at 97%" {
  expect not appraise(square_puzzle(), upright_cut(15.3), [], 3).has(:fine_cut)
  expect merits(appraise(square_puzzle(), upright_cut(15.6), [], 3)) == [:fine_cut]
}

test "the share is rounded first, so 96.7% earns the star and 96.3% doesn't" {
  (under, over) = (upright_cut(15.4), upright_cut(15.6))
  for (cut, weight, percent) in [(under, 261, 96), (over, 262, 97)] {
    appraisal = appraise(square_puzzle(), cut, [], 3)
    expect (appraisal.weight, appraisal.best_weight, appraisal.percent()) == (weight, 271, percent)
    expect appraisal.has(:fine_cut) == (percent == 97)
  }
}

test "a mark finds a flaw from 4 away, and no farther" {
  flaw = point(20.0, 30.0)
  expect is_found(flaw, [point(24.0, 30.0)]) and is_found(flaw, [point(20.0, 26.0)])
  expect is_found(flaw, [point(22.8, 32.8)]) and not is_found(flaw, [point(22.9, 32.9)])
  expect not is_found(flaw, [point(24.001, 30.0)]) and not is_found(flaw, [])
}

test "a cut that beats the search is the best" {
  appraisal = appraise(square_puzzle(), upright_cut(18.0), good_marks, 3)
  expect (appraisal.weight, appraisal.best_weight, appraisal.stars()) == (272, 272, 3)
}

test "one look too many costs a star" {
  expect merits(appraise(square_puzzle(), upright_cut(17.0), good_marks, 4))
    == [:fine_cut, :all_found]
}

test "two marks on one flaw find only that one, and a wide mark finds none" {
  expect appraise(
    square_puzzle(),
    upright_cut(0.0),
    [point(20.0, 30.0), point(21.0, 30.0)],
    2,
  ).flaws_found == 1
  expect appraise(square_puzzle(), upright_cut(0.0), [point(24.1, 30.0)], 2).flaws_found == 0
}

test "a ruined stone earns nothing, however well it was marked" {
  appraisal = appraise(square_puzzle(), upright_cut(19.0), good_marks, 2)
  expect appraisal.kept is none and appraisal.flaws_found == 2
  expect (appraisal.price(), appraisal.percent(), appraisal.stars()) == (0, 0, 0)
}
