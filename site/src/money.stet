// How sums of money, and the reasons for refusing them, are worded.
import ./rules/season { Refusal }

pub fn dollars(sum: Int) -> Text { "${sum.with_commas()}" }

pub fn gain_or_loss(gain: Int) -> Text {
  if gain == 0 { return "No gain or loss" }
  if gain < 0 { "Loss of {dollars(-gain)}" } else { "Gain of {dollars(gain)}" }
}

pub fn why_not_paid(refusal: Refusal, thing: Str = "That") -> Text {
  match refusal {
    :dearer(price) =>
      "{thing} costs {dollars(price)} now, after a move in another tab. Nothing was paid."
    :too_poor(price, purse) =>
      "{thing} costs {dollars(price)}, and your purse has only {dollars(purse)}."
  }
}
