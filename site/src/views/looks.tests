import test_tabs { BrowserTab, css, wait }
import ../player { card_of, open_workshop, take_out }
import ../rules/dealer { deal }
import ../rules/plane { Point, direction_at, point }

with test_tabs

fn is_only_one_traced(tab: BrowserTab, speck: Str) -> Bool {
  tab.attribute(speck, "aria-pressed") == "true"
    and tab.count(css(".speck[aria-pressed=true]")) == 1
}

// The step fails if something else is at that place, which is measured from the speck's middle.
fn press_speck(tab: BrowserTab, speck: Str, is_touched: Bool, shift: Point = point(0.0, 0.0)) {
  box = tab.bounding_box(speck)
  place = point(box.width, box.height) / 2.0 + shift
  if is_touched {
    tab.finger_down(speck, place.x, place.y)
    tab.finger_up()
  } else {
    tab.point_at(speck, place.x, place.y)
    tab.pointer_down()
    tab.pointer_up()
  }
}

test "on a phone, a tap on the middle of each speck in a crowded eyepiece traces that one" {
  set_time_limit(240s)
  tab = open_workshop(width: 360, height: 700, is_touched: true)
  expect take_out(tab, "Rough", "25") == "Rough Lot 25"
  tab.click("Look from the north-east")
  expect tab.count(css(".speck")) == 12
  for number in 1..=12 {
    press_speck(tab, "Speck NE {number}", true)
    expect is_only_one_traced(tab, "Speck NE {number}")
    press_speck(tab, "Speck NE {number}", true)
  }
}

// The lot of the Rough, and its loupe, that pack `count` specks into the least width.
fn most_crowded(count: Int) -> (u32, Compass) {
  var tightest = (u32(1), Compass.north), least = F64.infinity()
  for lot in u32(1)..=100 {
    specks = deal(:rough, lot).specks
    for i in 0..=specks.size - count {
      (first, last) = (specks[i], specks[i + count - 1])
      if first.view == last.view and last.offset - first.offset < least {
        least = last.offset - first.offset
        tightest = (lot, first.view)
      }
    }
  }

  tightest
}

test "in the most crowded eyepieces, a press anywhere on a speck's dot traces that speck" {
  set_time_limit(480s)
  (count, width, is_touched) = each((3, 1366, false), (4, 641, false), (5, 320, true))
  (lot, view) = most_crowded(count)
  tab = open_workshop(width: width, height: 600, is_touched: is_touched)
  expect take_out(tab, "Rough", "{lot}") == "Rough Lot {lot}"
  tab.click("Look from the {view.label}")

  // A dot is 11 pixels across.
  for number in 1..=tab.count(css(".speck")) {
    speck = "Speck {view.letters} {number}"
    for degrees in 0..360 by 90 {
      press_speck(tab, speck, is_touched, direction_at(F64(degrees)) * 4.0)
      expect is_only_one_traced(tab, speck)
      press_speck(tab, speck, is_touched)
    }
  }
}

test "a double tap that closes the tray doesn't trace a speck that's under it, but a later tap does" {
  set_time_limit(120s)
  tab = open_workshop(width: 390, height: 900, is_touched: true)
  expect take_out(tab, "Emerald", "6") == "Emerald Lot 6"
  tab.click("Look from the north")
  (speck, card) = (tab.bounding_box("Speck N 1"), card_of("Emerald"))
  tab.click("Tray")
  box = tab.bounding_box(card)
  tab.finger_down(card, speck.x + 10.0 - box.x, speck.y + 10.0 - box.y)
  tab.finger_up()
  for (pause, is_traced) in [(150ms, "false"), (600ms, "true")] {
    wait(pause)
    press_speck(tab, "Speck N 1", true)
    expect tab.attribute("Speck N 1", "aria-pressed") == is_traced
  }
}
