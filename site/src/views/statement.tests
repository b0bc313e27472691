// The end of a season: the statement's figures, the best final purse, and keeping it all in view.
import test_tabs { BrowserTab, css, open_tab, wait }
import ../player {
  card_of, cut_anyway, from_tray, go_to_stone, is_stone_in_view, next_stone, open_season,
  open_workshop, pass, pass_stones, purse, set_saw, standing,
}

with test_tabs

fn best_in_tray(tab: BrowserTab) -> List<Text> {
  tab.click("Tray")
  best = tab.texts(css(".offer .best"))
  tab.click("Close")
  best
}

test "a season ends with a statement, and its purse stays the best after a worse one" {
  set_time_limit(480s)
  tab = open_season()
  expect best_in_tray(tab).is_empty()
  for i, (view, asking, angle, position, after) in [
    ("north", "$14,960", "33.5", "30.5", "$42,118"),
    ("north", "$14,586", "-87", "-12.75", "$51,608"),
    ("north", "$16,164", "74", "10.25", "$57,446"),
    ("north", "$11,587", "-37", "10", "$62,413"),
    ("north", "$9,535", "5", "-17.75", "$67,995"),
    ("east", "$6,147", "-5", "-11.25", "$67,864"),
    ("north", "$13,094", "-19", "-1", "$73,599"),
    ("north", "$9,799", "-38", "9.25", "$76,172"),
  ] {
    if i > 0 { tab.click(next_stone) }
    tab.click("Look from the {view}")
    tab.click("Plan the cut")
    set_saw(tab, angle, position)
    tab.click("Buy and cut, {asking}")
    expect tab.count(css(".statement")) == 0
    tab.click("Cut it")
    expect standing(tab) == ["Stone {i + 1} of 8", asking, after]
  }

  tab.reload()
  expect tab.texts(css(".statement :is(tbody tr, p)")) == [
    "Lozenge $300 $14,960 $27,378 +$12,118",
    "Shield $300 $14,586 $24,376 +$9,490",
    "Emerald $300 $16,164 $22,302 +$5,838",
    "Trillion $300 $11,587 $16,854 +$4,967",
    "Pear $300 $9,535 $15,417 +$5,582",
    "Marquise $300 $6,147 $6,316 −$131",
    "Cushion $300 $13,094 $19,129 +$5,735",
    "Rough $300 $9,799 $12,672 +$2,573",
    "Final purse $76,172",
  ]
  expect best_in_tray(tab) == ["Best final purse: $76,172"]
  tab.resize(320, 568)
  expect tab.bounding_box(css(".statement table")).width <= 288.0

  // The statement waits through a visit to the tray.
  from_tray(tab, card_of("Pear"))
  from_tray(tab, "Back to season 1")
  tab.double_click("Start season 2")
  expect standing(tab)[0] == "Stone 1 of 8"
    and purse(tab) == "$30,000"
    and tab.is_visible("Season 2")
  pass_stones(tab, 7)
  pass(tab)
  lines = tab.texts(css(".statement :is(tbody tr, p)"))
  expect lines[7..] == ["Rough $0 Passed $0 $0", "Final purse $30,000"]
  expect best_in_tray(tab) == ["Best final purse: $76,172"]
  from_tray(tab, css(".offer button", text: "Start season 3"))
  expect tab.is_visible("Season 3") and purse(tab) == "$30,000"
}

fn open_at_last_stone() -> BrowserTab {
  tab = open_season()
  pass_stones(tab, 7)
  tab
}

// The page's header shows that it hasn't scrolled.
fn is_statement_in_view(tab: BrowserTab, height: Int = 800) -> Bool {
  parts = [css("h1"), css(".statement table"), css(".statement p"), css(".choices button")]
  is_stone_in_view(tab, height) and parts.all(part => {
    box = tab.bounding_box(part)
    box.y >= 0.0 and box.y + box.height <= F64(height)
  })
}

test "the whole statement and its button fit a 1366 by 800 screen, after a reload too" {
  set_time_limit(480s)
  tab = open_at_last_stone()
  tab.click("Plan the cut")
  set_saw(tab, "-38", "9.25")
  tab.click("Buy and cut, $9,799")
  tab.click("Cut it")
  lines = tab.texts(css(".statement :is(tbody tr, p)"))
  expect lines[7..] == ["Rough $0 $9,799 $12,672 +$2,873", "Final purse $32,873"]
  expect tab.texts(css(".choices button")) == ["Start season 2"] and is_statement_in_view(tab)
  tab.reload()
  expect is_statement_in_view(tab)
}

test "the statement fits that screen if the last stone is passed" {
  set_time_limit(480s)
  tab = open_at_last_stone()
  pass(tab)
  expect is_statement_in_view(tab)
}

test "the statement stays in view on a laptop, with animation on, and after a reload too" {
  set_time_limit(480s)
  height = each(650, 625, 670)
  tab = open_at_last_stone()
  tab.resize(1366, height)
  tab.set_reduced_motion(false)
  tab.set_frame_rate(5)
  tab.click("Plan the cut")
  set_saw(tab, "-38", "9.25")
  tab.click("Buy and cut, $9,799")
  tab.click("Cut it")
  for is_reloaded in [false, true] {
    if is_reloaded { tab.reload() }
    wait(3s)
    expect tab.texts(css(".statement :is(h3, p), .choices button"))
      == ["Statement for season 1", "Final purse $32,873", "Start season 2"]
    expect tab.count(css(".statement tbody tr")) == 8 and is_statement_in_view(tab, height: height)
  }
}

type Arrival = by_cut | by_pass | by_another_tab | from_the_tray

fn arrive(tab: BrowserTab, arrival: Arrival) {
  match arrival {
    :by_cut => {
      for step in ["Plan the cut", "Buy and cut, $9,799", "Cut it"] { tab.click(step) }
    }
    :by_pass => pass(tab)
    :by_another_tab => pass(open_tab("/"))
    :from_the_tray => {
      pass(tab)
      from_tray(tab, card_of("Pear"))
      cut_anyway(tab, "0", "0")
      from_tray(tab, "Back to season 1")
    }
  }
}

test "however the statement comes up, it's all in view, even if the page had been scrolled" {
  set_time_limit(480s)
  (height, is_animated) = each((625, true), (625, false), (660, true), (720, false))
  tab = open_workshop(width: 1366, height: height)
  go_to_stone(tab, 1, :rough)
  for direction in ["north", "east", "south"] { tab.click("Look from the {direction}") }
  tab.set_reduced_motion(not is_animated)
  tab.set_frame_rate(5)
  tab.scroll_by(css(".panel"), 0.0, 999.0)
  arrive(tab, each(Arrival.all))
  for is_reloaded in [false, true] {
    if is_reloaded { tab.reload() }
    for _ in 0..2 {
      wait(1s)
      expect is_statement_in_view(tab, height: height)
    }
  }
}
