// The two questions that come before a move which ends a stone.
import widgets/dialog
import ./money { dollars }
import ./rules/design { Design }

// Only a season's stone has a `price`.
pub fn confirm_cut(doubt: Str, price: Int?) -> Bool {
  buying = price.map(it => " Cutting buys the stone for {dollars(it)}.") else ""
  await dialog.confirm(
    "Cut it anyway?",
    detail: "{doubt}{buying}",
    accept: "Cut it",
    decline: "Not yet",
    is_destructive: true,
  )
}

pub fn confirm_pass(design: Design) -> Bool {
  await dialog.confirm(
    "Pass on this {design.title}?",
    detail: "Passing is free, but fees aren't refunded, and the stone won't come back.",
    accept: "Pass on it",
    decline: "Not yet",
    is_destructive: true,
  )
}
