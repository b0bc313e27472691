// Choosing a stone from the tray, and finding one's work and results there again.
import test_tabs { BrowserTab, css, role, wait }
import ../player {
  card_of, click_at, counts, cut, drag, first_puzzle, from_tray, look_and_trace, open_at_saw,
  open_with_flaw_marked, open_workshop, pass, pass_stones, set_saw, standing,
}
import ../rules/dealer { deal }
import ../rules/saw { best_piece }
import ../rules/plan { chord_of }
import ../rules/plane { point }

with test_tabs

fn heading(tab: BrowserTab) -> List<Text> { tab.texts(css(".panel > hgroup > *")) }

fn open_after_cut() -> BrowserTab {
  tab = open_with_flaw_marked()
  cut(tab, "0", "-34")
  tab
}

test "the tray shows the stars and the best price, after a reload too" {
  set_time_limit(120s)
  tab = open_after_cut()
  tab.reload()
  expect tab.texts(css(".price")) == ["$24,553"] and tab.texts(css(".star-count")) == ["★ 3"]
  tab.click("Tray")
  expect tab.texts(css(".stone small")) == [
    "1 flaw · $24,553", "2 flaws", "2 flaws", "3 flaws", "3 flaws", "4 flaws", "4 flaws", "5 flaws",
  ]
  expect tab.count(role(:img, "3 of 3 stars")) == 1 and tab.count(css(".stars .earned")) == 3
}

test "after a cut, there's the next design or a new lot of the same" {
  set_time_limit(120s)
  tab = open_after_cut()
  tab.click("Next: Shield")
  expect heading(tab) == ["Shield", "Lot 1", "Exactly 2 flaws"]
  expect counts(tab) == ["0 par 3", "0 of 2", "0"]
  from_tray(tab, card_of("Lozenge"))
  expect heading(tab) == ["Lozenge", "Lot 2", "Exactly 1 flaw"]
  tab.click("Plan the cut")
  expect (tab.value("Angle"), tab.value("Position")) == ("20", "0")
}

test "an unfinished stone keeps its looks, lines and marks through the tray and a reload" {
  set_time_limit(120s)
  tab = open_workshop()
  look_and_trace(tab, "east")
  click_at(tab, first_puzzle().flaws[0])
  from_tray(tab, card_of("Pear"))
  expect counts(tab) == ["0 par 2", "0 of 3", "0"]
  tab.reload()
  expect heading(tab)[0] == "Pear"
  from_tray(tab, card_of("Lozenge"))
  tab.reload()
  expect counts(tab) == ["1 par 2", "1 of 1", "0"]
    and tab.count(css(".speck[aria-pressed=true]")) == 5
}

test "a planned cut waits with its own stone, through the tray and a reload" {
  set_time_limit(120s)
  tab = open_at_saw()
  set_saw(tab, "12", "-33")
  for (title, sliders) in [("Pear", ("20", "0")), ("Lozenge", ("12", "-33"))] {
    from_tray(tab, card_of(title))
    tab.click("Plan the cut")
    expect (tab.value("Angle"), tab.value("Position")) == sliders
  }

  tab.reload()
  tab.click("Plan the cut")
  expect (tab.value("Angle"), tab.value("Position")) == ("12", "-33")
}

// All that the panel says of the stone, both at the loupes and at the saw.
fn all_work(tab: BrowserTab) -> List<Text> {
  if tab.is_visible("Keep looking") { tab.click("Keep looking") }
  var shown = tab.texts(css(".panel")) + ["{tab.count(css(".speck[aria-pressed=true]"))} traced"]
  tab.click("Plan the cut")
  shown.extend(tab.texts(css(".panel")) + [tab.value("Angle"), tab.value("Position")])
  tab.click("Keep looking")
  shown
}

type Work = look | trace | mark | move_mark | lift_mark | draw_cut | slide_cut

fn do_work(tab: BrowserTab, work: Work) {
  if work is :draw_cut | :slide_cut { tab.click("Plan the cut") }
  match work {
    :look => tab.click("Look from the east")
    :trace => tab.click("Trace all from the east")
    :mark => click_at(tab, point(20.0, 10.0))
    :move_mark => drag(tab, point(20.0, 10.0), first_puzzle().flaws[0])
    :lift_mark => click_at(tab, first_puzzle().flaws[0])
    :draw_cut => drag(tab, point(-70.0, -90.0), point(-50.0, 90.0))
    :slide_cut => set_saw(tab, "-90", "12.25")
  }
}

test "whatever a player does to a stone is still there after the tray, and after a reload" {
  set_time_limit(480s)
  tab = open_workshop()
  for work in Work.all {
    before = all_work(tab)
    do_work(tab, work)
    done = all_work(tab)
    expect done != before
    from_tray(tab, card_of("Shield"))
    from_tray(tab, card_of("Lozenge"))
    expect all_work(tab) == done
    tab.reload()
    expect all_work(tab) == done
  }
}

// The words and the buttons of the tray's offer of a season.
fn offer(tab: BrowserTab) -> List<Text> {
  tab.click("Tray")
  shown = tab.texts(css(".offer :is(p, button)"))
  tab.click("Close")
  shown
}

test "the tray offers a season until something is paid, and then says where it stands" {
  set_time_limit(480s)
  tab = open_workshop()
  fresh: List<Text> = [
    "Eight stones, a purse of $30,000, and a price on every look.",
    "Start season 1",
  ]
  expect offer(tab) == fresh

  // A season takes no notice of a lot that's typed.
  tab.click("Tray")
  tab.type("Lot number", "6")
  tab.click("Start season 1")
  expect standing(tab) == ["Stone 1 of 8", "$14,960", "$30,000"]
  wait(600ms)
  click_at(tab, point(0.0, 0.0))
  expect counts(tab)[1] == "1 of 1" and offer(tab) == fresh

  tab.click("Look from the north")
  expect offer(tab) == ["Stone 1 of 8, with $29,700 in the purse.", "Back to season 1"]
  pass_stones(tab, 7)
  pass(tab)
  expect offer(tab) == [
    "Season 1 ended on $29,700.",
    "Best final purse: $29,700",
    "Back to season 1",
    "Start season 2",
  ]
}

test "the hardest stone can be played to three stars with the pointer" {
  set_time_limit(480s)
  tab = open_workshop()
  from_tray(tab, card_of("Rough"))
  puzzle = deal(:rough, 1)
  for view in puzzle.views[..2] { look_and_trace(tab, view.label) }
  for flaw in puzzle.flaws { click_at(tab, flaw + 1.0) }
  expect counts(tab) == ["2 par 2", "5 of 5", "0"]

  tab.click("Plan the cut")
  best = best_piece(puzzle.stone, puzzle.flaws) else panic("every stone has a best piece")
  chord = chord_of(best.cut, 135.0)
  drag(tab, chord.from, chord.to)
  tab.click("Make the cut")
  expect tab.count(role(:img, "Earned")) == 3
}
