// The words below a certificate: what went wrong, if anything did, and how to read the picture.
import ./rules/appraisal { Appraisal }
import ./rules/saw { flaw_radius }

const key_to_missed_flaws = "Any flaw that you missed is red."
const key_to_best_cut = "The dashed line was the best cut."

pub const review_of_pass = "{key_to_missed_flaws} {key_to_best_cut}"

pub fn review_of_cut(appraisal: Appraisal) -> Text {
  flaws = appraisal.puzzle.flaws
  var sentences = List<Text>()
  if flaws.any(flaw => appraisal.cut.height_of(flaw).abs() < flaw_radius) {
    sentences.push("The saw went through a flaw.")
  } else if appraisal.kept is none {
    sentences.push("There's a flaw in each piece.")
  }

  is_all_found = appraisal.flaws_found == flaws.size
  sentences.push(if is_all_found { "You marked every flaw." } else { key_to_missed_flaws })
  is_best = appraisal.percent() >= 100
  sentences.push(
    if is_best { "No cut could have done noticeably better." } else { key_to_best_cut }
  )
  sentences.join(" ")
}
