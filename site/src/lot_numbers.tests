// Taking out a lot by its number: which are given and which refused, in one tab or several.
import test_tabs { BrowserTab, css, open_tab }
import ./player {
  as_cut, ask_for, card_of, click_at, counts, cut, cut_anyway, cut_out_of_turn, from_tray,
  ledger_key, look_and_trace, lozenge_in_tray, on_bench, open_tab_behind, open_workshop, refusal_of,
  save_unheard, set_saw, take_out, takings,
}
import ./rules/plane { point }

with test_tabs

const not_a_number = "A lot number is a whole number from 1, such as 6 or 1,234."

test "a typed lot earns like any other, is followed by the next, and isn't given again" {
  set_time_limit(240s)
  tab = open_workshop()
  expect take_out(tab, "Emerald", "6") == "Emerald Lot 6"
  expect tab.texts(css(".loupe")) == ["N", "E", "S", "SW"]
  for direction in ["north", "east"] { look_and_trace(tab, direction) }
  expect tab.texts(css(".tally")) == ["5 specks", "4 specks"]
  for place in [point(-2.23, 28.18), point(0.2, -54.6)] { click_at(tab, place) }
  cut(tab, "1.5", "1")
  expect takings(tab) == ["★ 3", "$15,629"] and tab.texts(css(".certificate dd"))[0] == "4.42 ct"
  expect refusal_of(tab, "Emerald", "6") == as_cut("Emerald", 6)
  tab.click("Another Emerald")
  expect on_bench(tab) == "Emerald Lot 7"
    and refusal_of(tab, "Emerald", "6") == as_cut("Emerald", 6)
  tab.reload()
  expect refusal_of(tab, "Emerald", "6") == as_cut("Emerald", 6)
  expect take_out(tab, "Emerald", "5") == "Emerald Lot 5"
  expect take_out(tab, "Pear", "6") == "Pear Lot 6"
}

test "a typed lot waits like any other, and the box is empty whenever the tray opens" {
  set_time_limit(240s)
  tab = open_workshop()
  expect take_out(tab, "Pear", " 1,234 ") == "Pear Lot 1234"
  tab.click("Look from the north")
  for is_reloaded in [false, true] {
    if is_reloaded { tab.reload() }
    tab.click("Tray")
    expect tab.value("Lot number") == ""
    tab.click(card_of("Pear"))
    expect on_bench(tab) == "Pear Lot 1234" and tab.texts(css(".tally")) == ["7 specks"]
  }

  expect take_out(tab, "Pear", "01234") == "Pear Lot 1234"
  expect tab.texts(css(".tally")) == ["7 specks"]
}

test "what isn't a lot number is refused, until it's put right" {
  set_time_limit(240s)
  tab = open_workshop()
  for text in ["0", "-3", "2.5", "1,23", "six"] {
    expect refusal_of(tab, "Pear", text) == not_a_number and on_bench(tab) == "Lozenge Lot 1"
  }

  ask_for(tab, "Pear", "six")
  expect tab.is_visible(not_a_number) and tab.value("Lot number") == "six"
  tab.type("Lot number", "6")
  expect not tab.is_visible(not_a_number)
  tab.click(card_of("Pear"))
  expect on_bench(tab) == "Pear Lot 6"
}

test "lots can be taken in any order, and one with no look gives way" {
  set_time_limit(240s)
  tab = open_workshop()
  click_at(tab, point(0.0, 0.0))
  tab.click("Plan the cut")
  set_saw(tab, "12", "-33")
  expect take_out(tab, "Lozenge", "1") == "Lozenge Lot 1" and counts(tab)[1] == "1 of 1"
  for (lot, angle, position, price) in [
    ("3", "-36", "-36.5", "$27,565"), ("2", "77.5", "4", "$13,186"),
  ] {
    expect take_out(tab, "Lozenge", lot) == "Lozenge Lot {lot}"
    cut_anyway(tab, angle, position)
    expect takings(tab)[1] == price
  }

  tab.click("Another Lozenge")
  expect on_bench(tab) == "Lozenge Lot 4" and lozenge_in_tray(tab) == "1 flaw · $27,565"
  expect take_out(tab, "Lozenge", "1") == "Lozenge Lot 1" and counts(tab)[1] == "0 of 1"
  tab.click("Plan the cut")
  expect (tab.value("Angle"), tab.value("Position")) == ("20", "0")
}

const save_before_typed_lots = `{"current":"lozenge","is_trading":false,"entries":{"lozenge":{"notes":{"lot":4,"looks":[],"traced":[],"marks":[]},"stars":3,"price":24553}}}`

test "in an old save, every lot before the latest has been cut" {
  set_time_limit(240s)
  tab = open_workshop(ledger: save_before_typed_lots)
  for lot in 1..=3 {
    expect refusal_of(tab, "Lozenge", "{lot}") == as_cut("Lozenge", lot)
  }

  for lot in ["250", "4"] { expect take_out(tab, "Lozenge", lot) == "Lozenge Lot {lot}" }
  tab.reload()
  expect refusal_of(tab, "Lozenge", "3") == as_cut("Lozenge", 3)
  expect takings(tab) == ["★ 3"] and lozenge_in_tray(tab) == "1 flaw · $24,553"
}

test "a season's stone can't be had from the tray, by typing or by cutting up to it" {
  set_time_limit(240s)
  tab = open_workshop()
  from_tray(tab, "Start season 1")
  for lot in ["1,000,001", "1000002", "4294967297", "9".repeat(40)] {
    expect refusal_of(tab, "Lozenge", lot) == "Lots above 1,000,000 are kept for seasons."
    expect tab.is_visible("Season 1")
  }

  expect take_out(tab, "Lozenge", "1,000,000") == "Lozenge Lot 1000000"
  cut_anyway(tab, "0", "0")
  tab.click("Another Lozenge")
  expect on_bench(tab) == "Lozenge Lot 1"
}

test "on a small phone, the reason comes into view and the longest lot fits" {
  set_time_limit(240s)
  tab = open_workshop()
  tab.resize(320, 568)
  ask_for(tab, "Rough", "six")
  reason = tab.bounding_box(css(".refusal"))
  expect reason.y >= 0.0 and reason.y + reason.height <= 568.0 and tab.is_focused("Lot number")
  expect not tab.overflows_horizontally(css("dialog"))
  tab.click("Close")
  expect take_out(tab, "Marquise", "1000000") == "Marquise Lot 1000000"
  expect not tab.overflows_horizontally(css("html"))
}

test "a stone that has had a look must be cut first, even in a tab that hasn't heard of it" {
  set_time_limit(240s)
  first = open_workshop()
  second = open_tab_behind(first)
  first.click("Look from the east")
  save_unheard(first, second)
  for tab in [first, second] {
    expect refusal_of(tab, "Lozenge", "250")
      == "Lozenge lot 1 has had a look, so it must be cut first."
    expect on_bench(tab) == "Lozenge Lot 1" and counts(tab)[0] == "1 par 2"
    expect take_out(tab, "Emerald", "6") == "Emerald Lot 6"
    expect take_out(tab, "Lozenge", "") == "Lozenge Lot 1" and counts(tab)[0] == "1 par 2"
  }
}

test "a tab that hasn't heard that its stone gave way can't cut it" {
  set_time_limit(240s)
  first = open_workshop()
  first.click("Plan the cut")
  set_saw(first, "0", "-34")
  second = open_tab_behind(first)
  second.click("Plan the cut")
  expect take_out(first, "Lozenge", "3") == "Lozenge Lot 3"
  save_unheard(first, second)
  expect on_bench(second) == "Lozenge Lot 1"
  second.click("Make the cut")
  second.click("Cut it")
  for tab in [first, second] {
    expect on_bench(tab) == "Lozenge Lot 3" and tab.is_visible("Plan the cut")
    expect takings(tab) == ["★ 0"] and lozenge_in_tray(tab) == "1 flaw"
  }
}

test "a tab that hasn't heard of a cut isn't given that lot, typed or not" {
  set_time_limit(240s)
  first = open_workshop()
  second = open_tab_behind(first)
  cut_out_of_turn(first)
  save_unheard(first, second)
  expect refusal_of(second, "Lozenge", "3") == as_cut("Lozenge", 3)
  expect take_out(first, "Lozenge", "4") == "Lozenge Lot 4"
  cut_anyway(first, "0", "0")
  expect take_out(first, "Lozenge", "2") == "Lozenge Lot 2"
  cut_anyway(first, "77.5", "4")
  save_unheard(first, second)
  expect take_out(second, "Lozenge", "") == "Lozenge Lot 5"
}

test "the saw doesn't come back with a lot that gave way in another tab" {
  set_time_limit(240s)
  first = open_workshop()
  second = open_tab("/")
  second.click("Plan the cut")
  for lot in ["3", "1"] {
    expect take_out(first, "Lozenge", lot) == "Lozenge Lot {lot}"
    expect on_bench(second) == "Lozenge Lot {lot}" and second.is_visible("Plan the cut")
  }
}

test "a tab that still has the older page can't erase a cut, or hand its lot back" {
  set_time_limit(240s)
  tab = open_workshop()
  cut_out_of_turn(tab)

  // That page cuts lot 2, and takes out lot 3.
  tab.store(:local, ledger_key, save_before_typed_lots.replace(`"lot":4`, `"lot":3`))
  expect on_bench(tab) == "Lozenge Lot 4"
  tab.reload()
  for lot in [2, 3] {
    expect refusal_of(tab, "Lozenge", "{lot}") == as_cut("Lozenge", lot)
  }

  expect take_out(tab, "Lozenge", "1") == "Lozenge Lot 1"
}
