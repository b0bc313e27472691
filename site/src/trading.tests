// Seasons, as they're played on the page. views/statement.tests has how one ends.
import test_tabs { BrowserTab, css, open_tab, wait }
import ./player {
  advice_on, buy_and_cut, card_of, certificate, click_at, color_at, counts, cut, cut_anyway, drag,
  forecast, from_tray, ledger_key, look_and_trace, open_season, open_tab_behind, open_workshop,
  pass, purse, save_unheard, season_key, set_saw, standing, tags,
}
import ./rules/dealer { deal }
import ./rules/images { images_of }
import ./rules/plane { point }

with test_tabs

fn fees_on_loupes(tab: BrowserTab) -> List<Text> { tab.texts(css(".loupe .fee")) }

test "each look's price is shown, and is paid once" {
  set_time_limit(120s)
  tab = open_season()
  expect standing(tab) == ["Stone 1 of 8", "$14,960", "$30,000"] and tab.is_visible("Season 1")
  expect fees_on_loupes(tab) == ["$300", "$300", "$300"] and counts(tab)[0] == "0 next $300"
  tab.double_click("Look from the north")
  expect purse(tab) == "$29,700" and fees_on_loupes(tab) == ["$600", "$600"]
  tab.click("Look from the north-east")
  tab.click("Look from the north")
  tab.reload()
  expect purse(tab) == "$29,100" and counts(tab)[0] == "2 next $900"
  expect tab.attribute("Look from the north-west", "aria-description") == "$900"
  tab.click("Look from the north-west")
  expect purse(tab) == "$28,200" and counts(tab)[0] == "3"
}

test "a cut gains what the forecast said, and leaves the tray as it was" {
  set_time_limit(120s)
  tab = open_season()
  tab.click("Look from the north")
  tab.click("Look from the north-east")
  click_at(tab, point(28.31, 16.5))
  tab.click("Plan the cut")
  set_saw(tab, "33.5", "32")
  costs = "Less $14,960 to buy, and $900 in fees"
  expect forecast(tab) == ["No clean piece", costs, "Loss of $15,860"]
  set_saw(tab, "33.5", "30.5")
  expect forecast(tab) == ["5.85 ct · $27,378", costs, "Gain of $11,518"]
  tab.click("Buy and cut, $14,960")
  expect tab.has_text(css("dialog"), "Cutting buys the stone for $14,960.")
  tab.double_click("Cut it")
  tab.reload()
  expect certificate(tab)[1..3] == ["$27,378", "5.85 ct"]
  expect certificate(tab)[7..] == ["$14,960", "$900", "Gain of $11,518"] and purse(tab) == "$41,518"
  expect tab.count(css(".certificate li")) == 0 and tab.texts(css(".star-count")) == ["★ 0"]

  tab.click("Tray")
  expect tab.texts(css(".stone small"))[0] == "1 flaw"
  tab.click(card_of("Lozenge"))
  expect tab.is_visible("Lot 1") and counts(tab) == ["0 par 2", "0 of 1", "0"]
}

const check = "Check, $250"

fn crosses(tab: BrowserTab) -> Int { tab.count(css(".missing")) }

test "a wrong mark is judged only by a check, which lasts through a reload until it's moved" {
  set_time_limit(480s)
  tab = open_season()
  tab.click("Look from the north")
  expect tab.is_disabled(check) and tab.is_visible("A check needs a look and a mark.")
  mark = point(0.0, 0.0)
  click_at(tab, mark)
  expect crosses(tab) == 0 and tags(tab).is_empty() and not advice_on(tab).contains("wrong")
  images = images_of(mark, deal(:lozenge, 1_000_001).stone, :north)
  expect not images.any(image => color_at(tab, image.entry()).g == 0x5a)
  expect color_at(tab, mark + point(6.0, 0.0)).b > 200

  tab.double_click(check)
  for _ in 0..2 {
    expect purse(tab) == "$29,450" and crosses(tab) == 3 and tags(tab) == ["wrong"]
    expect images.all(image => color_at(tab, image.entry()).g == 0x5a)
    expect advice_on(tab).starts_with("A mark is wrong")
    expect tab.is_visible("The check found 1 wrong mark and 0 guesses.")
    expect tab.is_disabled("Checked") and not tab.is_visible(check)
    tab.reload()
  }

  drag(tab, mark, point(-20.0, 10.0))
  expect crosses(tab) == 0 and tags(tab).is_empty()
  tab.click(check)
  expect purse(tab) == "$29,200" and crosses(tab) == 4
}

test "a right mark is vouched for only by a check, which a nudge that snaps back doesn't end" {
  set_time_limit(480s)
  tab = open_season()
  look_and_trace(tab, "north")
  flaw = point(28.31, 16.5)
  click_at(tab, flaw)
  expect advice_on(tab).ends_with("but they haven't been checked.")
  cut(tab, "33.5", "30.5")
  expect tab.has_text(css("dialog"), "Your marks haven't been checked.")
  tab.click("Not yet")
  tab.click("Keep looking")
  tab.click(check)
  for nudge in [point(2.5, 0.0), point(0.0, -2.5), point(-2.0, 2.0)] {
    drag(tab, flaw, flaw + nudge)
  }

  expect advice_on(tab).ends_with("Plan the cut.") and tab.is_visible("Checked")
  tab.click("Plan the cut")
  tab.click(buy_and_cut)
  expect certificate(tab)[8..] == ["$550", "Gain of $11,868"] and purse(tab) == "$41,868"
}

test "a check that another tab has bought isn't paid for again" {
  set_time_limit(120s)
  first = open_season()
  first.click("Look from the north")
  click_at(first, point(0.0, 0.0))
  second = open_tab_behind(first)
  first.click(check)
  save_unheard(first, second)
  second.click(check)
  expect purse(second) == "$29,450" and crosses(second) == 3
}

// The Lozenge is ruined, and two looks at the Shield leave too little to buy it.
fn open_short_of_money() -> BrowserTab {
  tab = open_season()
  cut_anyway(tab, "33.5", "32")
  expect certificate(tab).last() == "Loss of $14,960" and purse(tab) == "$15,040"
  tab.click("Next: Shield")
  tab.click("Look from the north")
  expect tab.count(css(".shortfall")) == 0
  tab.click("Look from the east")
  tab
}

test "a stone that the purse can't cover is refused, and passing shows what it was" {
  set_time_limit(480s)
  tab = open_short_of_money()
  expect standing(tab) == ["Stone 2 of 8", "$14,586", "$14,140"]
  tab.click("Plan the cut")
  set_saw(tab, "-87", "-12.75")
  expect tab.is_disabled(buy_and_cut)
  expect tab.is_visible(
    "The stone costs $14,586, and your purse has only $14,140. You can only pass."
  )
  tab.click("Pass")
  tab.click("Not yet")
  flaws = [point(58.01, 18.11), point(-50.46, 12.34)]
  expect certificate(tab).is_empty() and not flaws.any(flaw => color_at(tab, flaw).r == 0xff)

  pass(tab)
  tab.reload()
  expect certificate(tab) == ["Passed", "2", "5.53 ct", "$24,464", "$0", "$900", "Loss of $900"]
  expect flaws.all(flaw => color_at(tab, flaw).r == 0xff) and purse(tab) == "$14,140"

  // The best piece is above the flaws, and is lit.
  expect color_at(tab, point(30.0, -30.0)).b > 2 * color_at(tab, point(0.0, 50.0)).b
  click_at(tab, point(0.0, 0.0))
  expect tab.count(css(".loupe, .toast")) == 0
}

test "a pass is questioned, and then the certificate shows what the stone could have been" {
  set_time_limit(120s)
  tab = open_season()
  tab.click("Pass")
  expect tab.is_visible("Pass on this Lozenge?")
  expect tab.is_visible("Passing is free, but fees aren't refunded, and the stone won't come back.")
  tab.click("Pass on it")
  expect tab.texts(css(".certificate .heading, .review")) == [
    "Returned to the dealer",
    "Any flaw that you missed is red. The dashed line was the best cut.",
  ]
  expect certificate(tab) == ["Passed", "1", "5.87 ct", "$27,565", "$0", "$0", "No gain or loss"]
}

test "a look that the purse can't cover is refused, with the reason" {
  set_time_limit(120s)
  tab = open_season()
  spent = `{"notes":{"lot":1000001,"cut":{"normal":{"x":1,"y":0},"offset":0}},"cost":29700}`
  tab.store(:local, season_key, "\{\"earlier\":[{spent}]}")
  tab.click("Look from the north")
  tab.click("Look from the east")
  expect purse(tab) == "$0" and counts(tab)[0] == "1 next $600"
  expect tab.is_visible("That costs $600, and your purse has only $0.")
}

test "the saw is put away in every tab when the season moves on" {
  set_time_limit(120s)
  first = open_season()
  second = open_tab("/")
  second.click("Plan the cut")
  second.click(buy_and_cut)
  cut_anyway(first, "33.5", "30.5")
  first.click("Next: Shield")

  // This question was about the Lozenge.
  second.click("Cut it")
  expect standing(second) == ["Stone 2 of 8", "$14,586", "$42,418"]
  expect second.is_visible("Plan the cut")
}

test "a tab that's behind pays neither twice, nor more than it showed" {
  set_time_limit(120s)
  first = open_season()
  second = open_tab_behind(first)
  first.click("Look from the north")
  save_unheard(first, second)
  expect fees_on_loupes(second) == ["$300", "$300", "$300"]
  direction = each("north", "north-east")
  second.click("Look from the {direction}")
  expect purse(second) == "$29,700" and counts(second)[0] == "1 next $600"
  told = "That costs $600 now, after a move in another tab. Nothing was paid."
  expect second.is_visible(told) == (direction == "north-east")
}

test "the second half of a double click doesn't pay a price that the first half brought up" {
  set_time_limit(120s)
  first = open_season()
  second = open_tab_behind(first)
  first.click("Look from the north")
  save_unheard(first, second)
  second.double_click("Look from the north-east")
  expect purse(second) == "$29,700"
  wait(600ms)
  second.press_in("Look from the north-east", "enter")
  expect purse(second) == "$29,100"
}

test "a tab that still shows a stone that was passed can't cut it, or pass the next" {
  set_time_limit(480s)
  first = open_season()
  first.click("Look from the north")
  second = open_tab_behind(first)
  is_cutting = each(true, false)
  if is_cutting { second.click("Plan the cut") }
  pass(first)
  first.click("Next: Shield")
  save_unheard(first, second)
  expect second.is_visible("Lozenge")
  if is_cutting {
    second.click(buy_and_cut)
    second.click("Cut it")
  } else {
    pass(second)
  }

  expect standing(second) == ["Stone 2 of 8", "$14,586", "$29,700"]
  expect second.is_visible("Plan the cut")
}

const save_before_seasons = `{"current":"rough","entries":{"lozenge":{"notes":{"lot":1,"looks":["east"],"traced":[],"marks":[{"x":-36.2,"y":-3.6}],"plan":{"normal":{"x":1,"y":0},"offset":-34},"cut":{"normal":{"x":1,"y":0},"offset":-34}},"stars":3,"price":24553},"rough":{"notes":{"lot":1,"looks":["east"],"traced":[{"view":"east","number":2}],"marks":[{"x":27.23,"y":-3.58},{"x":-0.89,"y":-49.69}]},"stars":0,"price":0}}}`

test "an old save loads, and the season and the tray's stones each wait for the other" {
  set_time_limit(480s)
  tab = open_workshop(ledger: save_before_seasons)
  rough = tab.texts(css(".panel"))
  expect counts(tab)[..2] == ["1 par 2", "2 of 5"] and tab.texts(css(".star-count")) == ["★ 3"]
  from_tray(tab, "Start season 1")
  tab.click("Look from the north")
  tab.click("Speck N 1")
  season = tab.texts(css(".panel"))

  tab.click("Tray")
  expect tab.texts(css(".stone small"))[0] == "1 flaw · $24,553"
  expect tab.count(css(".stone[aria-current=true]")) == 0
  tab.click(card_of("Rough"))
  tab.reload()
  expect tab.texts(css(".panel")) == rough and fees_on_loupes(tab).is_empty()
  tab.click("Look from the north-east")
  click_at(tab, point(3.0, 3.0))
  expect counts(tab)[0] == "2 par 2" and tab.count(css(".missing")) > 0

  from_tray(tab, "Back to season 1")
  expect tab.texts(css(".panel")) == season and purse(tab) == "$29,700"
  expect tab.attribute("Speck N 1", "aria-pressed") == "true"
}

test "a tab that still has the older page can't erase the season" {
  set_time_limit(120s)
  tab = open_season()
  tab.click("Look from the north")
  tab.store(:local, ledger_key, save_before_seasons)
  tab.reload()
  from_tray(tab, "Back to season 1")
  expect purse(tab) == "$29,700"
}

test "one tab can trade while another works on the tray's stone of the same design" {
  set_time_limit(120s)
  first = open_season()
  second = open_tab("/")
  from_tray(second, card_of("Lozenge"))
  first.click("Look from the north-east")
  second.click("Look from the north-west")
  second.click("Look from the east")
  expect purse(first) == "$29,700" and counts(first)[0] == "1 next $600"
  expect standing(second).is_empty() and counts(second)[0] == "2 par 2"
}

test "nothing that's done at random in a season makes the page panic" {
  set_time_limit(480s)
  open_season().run_random_steps(60)
}
