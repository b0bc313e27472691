// Opening a saved game, and playing one from several tabs, some of which are behind.
import test_tabs { BrowserTab, css, open_tab }
import ./player {
  card_of, counts, cut, cut_anyway, from_tray, open_at_saw, open_marked, open_tab_behind,
  open_with_flaw_marked, open_workshop, save_unheard, set_saw, takings,
}
import ./rules/dealer { deal }

with test_tabs

// The other tests deal natively, and a browser has its own sines and its own integers.
test "a saved game of each design opens on the stone that its marks were made on" {
  set_time_limit(480s)
  for design in Design.all {
    puzzle = deal(design, 70_000)
    tab = open_marked(design, 70_000)
    flaws = design.flaw_count
    expect counts(tab) == ["{design.loupes} par {design.par}", "{flaws} of {flaws}", "0"]
    expect tab.count(css(".speck")) == puzzle.specks.size and tab.count(css(".missing")) == 0
    tab.close()
  }
}

fn take_every_look(tab: BrowserTab) {
  for direction in ["north-east", "east", "north-west"] { tab.click("Look from the {direction}") }
}

test "a cut in one tab takes the saw away in another" {
  set_time_limit(120s)
  first = open_with_flaw_marked()
  second = open_tab("/")
  second.click("Plan the cut")
  expect second.is_visible("Make the cut")
  cut_anyway(first, "0", "-36")
  expect takings(second) == ["★ 0", "$0"] and not second.is_visible("Make the cut")
}

test "a tab that hasn't heard of a ruined stone can't cut it again" {
  set_time_limit(120s)
  first = open_with_flaw_marked()
  second = open_tab_behind(first)
  second.click("Plan the cut")
  set_saw(second, "0", "-34")
  cut_anyway(first, "0", "-36")
  save_unheard(first, second)
  second.click("Make the cut")
  expect takings(second) == ["★ 0", "$0"]
  second.reload()
  expect takings(second) == ["★ 0", "$0"]
}

test "a cut that's being questioned doesn't land on the next stone" {
  set_time_limit(120s)
  first = open_with_flaw_marked()
  second = open_tab("/")
  cut(second, "0", "-35")
  cut_anyway(first, "0", "-36")
  first.click("Another Lozenge")
  second.click("Cut it")
  for tab in [first, second] {
    expect tab.is_visible("Lot 2") and tab.is_visible("Plan the cut") and takings(tab) == ["★ 0"]
  }
}

test "looks in one tab stay, after a look in another" {
  set_time_limit(120s)
  first = open_workshop()
  second = open_tab("/")
  take_every_look(first)
  second.click("Look from the east")
  first.reload()
  expect counts(first)[0] == "3 par 2" and counts(second)[0] == "3 par 2"
}

test "a tab that hasn't heard of some looks is still charged for them" {
  set_time_limit(120s)
  first = open_at_saw()
  second = open_tab_behind(first)
  first.click("Keep looking")
  take_every_look(first)
  second.click("Plan the cut")
  set_saw(second, "0", "-34")
  save_unheard(first, second)
  expect counts(second)[0] == "1 par 2"
  second.click("Make the cut")
  expect takings(second) == ["★ 2", "$24,553"] and second.count(css("li.earned")) == 2
}

test "a second tab that's behind loses neither the stars nor the cut" {
  set_time_limit(120s)
  first = open_at_saw()
  second = open_tab_behind(first)
  set_saw(first, "0", "-34")
  first.click("Make the cut")
  save_unheard(first, second)
  second.click("Look from the north-west")
  second.reload()
  expect second.texts(css(".star-count")) == ["★ 3"] and second.texts(css(".price")) == ["$24,553"]
}

test "two tabs can work on two designs" {
  set_time_limit(120s)
  first = open_workshop()
  second = open_tab("/")
  from_tray(second, card_of("Pear"))
  first.click("Look from the east")
  second.click("Look from the north")
  second.click("Look from the west")
  expect first.is_visible("Lozenge") and counts(first)[0] == "1 par 2"
  expect second.is_visible("Pear") and counts(second)[0] == "2 par 2"
}

test "a saved cut that can't be made uses up its lot, and the next can be played" {
  set_time_limit(120s)
  tab = open_workshop(
    ledger: `{"entries":{"lozenge":{"notes":{"cut":{"normal":{"x":1,"y":0},"offset":99}}}}}`
  )
  tab.click("Plan the cut")
  expect tab.is_visible("Lot 2") and tab.is_visible("Make the cut") and takings(tab) == ["★ 0"]
}

test "a saved plan that isn't to scale is put right, and can be cut" {
  set_time_limit(120s)
  tab = open_workshop(
    ledger: `{"entries":{"lozenge":{"notes":{"plan":{"normal":{"x":1e308,"y":0},"offset":20}}}}}`
  )
  tab.click("Plan the cut")
  tab.click("Make the cut")
  tab.click("Cut it")
  expect takings(tab) == ["★ 0", "$5,788"]
}
