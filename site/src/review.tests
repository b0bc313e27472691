import ./rules/appraisal { appraise }
import ./rules/plane { point }
import ./rules/saw { Cut }
import ./rules/shapes { square_puzzle, upright_cut }

test "the review says how a cut went" {
  (upper, lower) = (point(20.0, -30.0), point(20.0, 30.0))
  between_flaws = Cut { normal: point(0.0, 1.0), offset: 0.0 }
  expect review_of_cut(appraise(square_puzzle(), between_flaws, [upper], 2))
    == "There's a flaw in each piece. Any flaw that you missed is red. The dashed line was the best cut."
  expect review_of_cut(appraise(square_puzzle(), upright_cut(17.9), [upper, lower], 2))
    == "You marked every flaw. No cut could have done noticeably better."
}
