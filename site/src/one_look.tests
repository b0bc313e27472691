// One look can fit a whole set of false marks, so the page warns of that. Only one of the four
// marks on season 1's Marquise, the last, is on a flaw.
import test_tabs { BrowserTab, css }
import ./player {
  advice_on, click_at, cut, look_and_trace, open_season, open_workshop, pass_stones, purse, set_saw,
  tags, take_out, takings,
}
import ./rules/plane { point }

with test_tabs

const warning = "another look could prove the marks false"
const all_is_well = "Your marks explain every speck that you've seen. Plan the cut."

fn findings_on(tab: BrowserTab) -> Text { tab.texts(css(".findings")).join("") }

test "a check after one look doesn't vouch for false marks, and the cut is questioned" {
  set_time_limit(480s)
  tab = open_season()
  pass_stones(tab, 5)
  look_and_trace(tab, "east")
  for (x, y) in [(34.28, -18.54), (60.27, 44.76), (66.04, 20.72), (22.94, -32.3)] {
    click_at(tab, point(x, y))
  }

  tab.click("Check, $250")
  expect tags(tab).is_empty() and tab.count(css(".missing")) == 0
  expect advice_on(tab).contains(warning) and not advice_on(tab).contains("Plan the cut")
  expect findings_on(tab) == "The check found 0 wrong marks and 0 guesses, but {warning}."
  tab.click("Plan the cut")
  set_saw(tab, "0", "20")
  tab.click("Buy and cut, $6,147")
  expect tab.has_text(css("dialog"), warning)
  tab.click("Not yet")
  expect purse(tab) == "$29,450"

  for step in ["Keep looking", "Look from the south-east", "Check, $250"] { tab.click(step) }
  expect findings_on(tab).starts_with("The check found 3 wrong marks") and purse(tab) == "$28,600"
  expect not tab.has_text(css("body"), warning)
}

test "with flaws left to mark, only the check's findings give the warning" {
  set_time_limit(480s)
  tab = open_season()
  pass_stones(tab, 5)
  look_and_trace(tab, "east")
  click_at(tab, point(22.94, -32.3))
  expect findings_on(tab) == "A check shows wrong marks and guesses."
  tab.click("Check, $250")
  expect purse(tab) == "$29,450"
  expect findings_on(tab) == "The check found 0 wrong marks and 0 guesses, but {warning}."
  expect advice_on(tab) == "That leaves 3 flaws to mark. Follow the lines from the hollow specks."
  cut(tab, "0", "40")
  expect tab.is_visible("You still have 3 flaws to mark. Cutting buys the stone for $6,147.")
}

test "true marks on one of the tray's stones get the same warning, and lose no star by it" {
  set_time_limit(240s)
  tab = open_workshop()
  expect take_out(tab, "Emerald", "2") == "Emerald Lot 2"
  look_and_trace(tab, "north-east")
  for place in [point(-26.18, 45.96), point(9.88, 10.62)] { click_at(tab, place) }
  expect tags(tab).is_empty() and advice_on(tab).contains(warning)
  cut(tab, "47.5", "12")
  expect tab.has_text(css("dialog"), warning)
  tab.click("Cut it")
  expect takings(tab) == ["★ 3", "$23,501"]
}

test "there's no warning on a stone with one flaw, or after two looks" {
  set_time_limit(240s)
  tab = open_workshop()
  look_and_trace(tab, "east")
  click_at(tab, point(-36.2, -3.65))
  expect advice_on(tab) == all_is_well
  cut(tab, "0", "-34")
  expect takings(tab) == ["★ 3", "$24,553"]

  expect take_out(tab, "Emerald", "6") == "Emerald Lot 6"
  for direction in ["north", "east"] { look_and_trace(tab, direction) }
  for place in [point(-2.23, 28.18), point(0.2, -54.6)] { click_at(tab, place) }
  expect advice_on(tab) == all_is_well
  cut(tab, "1.5", "1")
  expect takings(tab) == ["★ 6", "$15,629"]
}
