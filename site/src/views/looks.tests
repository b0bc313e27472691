// The eyepieces: what they show, and what a press in one traces.
import test_tabs { BrowserTab, css, wait }
import ../player { card_of, click_at, first_puzzle, is_drawn_on, open_workshop, take_out }
import ../rules/dealer { deal }
import ../rules/images { images_of }
import ../rules/plane { Point, direction_at, point }

with test_tabs

test "the eyepiece shows each speck as far across as it is on the stone" {
  set_time_limit(120s)
  tab = open_workshop()
  tab.click("Look from the east")
  eyepiece = tab.bounding_box(css(".eyepiece"))
  for i, line in first_puzzle().specks.filter(it => it.view == :east) {
    speck = tab.bounding_box("Speck E {i + 1}")
    share = (speck.x + speck.width / 2.0 - eyepiece.x) / eyepiece.width
    expect share.is_near((100.0 - line.entry().y) / 200.0, 0.005)
  }
}

test "an eyepiece has a band for each facet in view, and only its own missing specks" {
  set_time_limit(120s)
  tab = open_workshop()
  tab.click("Look from the east")

  // From the east, the corners in view are at y = 68.1, 5.2, -63.7 and -68.1.
  unit = tab.bounding_box(css(".eyepiece")).width / 200.0
  expect tab.bounding_boxes(css(".band")).map(box => (box.width / unit).round()).sorted()
    == [4.0, 63.0, 69.0]

  tab.click("Look from the north-west")
  wrong = point(20.0, 10.0)
  click_at(tab, wrong)
  for view in [Compass.east, Compass.north_west] {
    crosses = tab.count(css("[aria-label='From the {view.label}'] .missing"))
    expect crosses == images_of(wrong, first_puzzle().stone, view).size
  }
}

test "a click on a speck draws every leg of its line, and a second click hides it" {
  set_time_limit(120s)
  tab = open_workshop()
  tab.click("Look from the east")
  for i, line in first_puzzle().specks.filter(it => it.view == :east) {
    click_at(tab, line.entry())
    expect tab.attribute("Speck E {i + 1}", "aria-pressed") == "true"
    expect line.legs.all(leg => is_drawn_on(tab, leg.path.at(0.5)))
    tab.click("Speck E {i + 1}")
    expect not line.legs.any(leg => is_drawn_on(tab, leg.path.at(0.5)))
  }
}

test "a flaw can't be seen until its lines are traced, and those can all be hidden again" {
  set_time_limit(120s)
  tab = open_workshop()
  flaw = first_puzzle().flaws[0]
  tab.click("Look from the east")
  tab.click("Speck E 2")
  tab.click("Trace all from the east")
  expect tab.count(css(".speck[aria-pressed=true]")) == 5 and is_drawn_on(tab, flaw)
  tab.click("Hide all from the east")
  expect tab.count(css(".speck[aria-pressed=true]")) == 0 and not is_drawn_on(tab, flaw)
}

fn is_only_one_traced(tab: BrowserTab, speck: Str) -> Bool {
  tab.attribute(speck, "aria-pressed") == "true"
    and tab.count(css(".speck[aria-pressed=true]")) == 1
}

// The step fails if something else is at that place, which is measured from the speck's middle.
fn press_speck(tab: BrowserTab, speck: Str, is_touched: Bool, shift: Point = point(0.0, 0.0)) {
  box = tab.bounding_box(speck)
  place = point(box.width, box.height) / 2.0 + shift
  if is_touched {
    tab.finger_down(speck, place.x, place.y)
    tab.finger_up()
  } else {
    tab.point_at(speck, place.x, place.y)
    tab.pointer_down()
    tab.pointer_up()
  }
}

test "on a phone, a tap on the middle of each speck in a crowded eyepiece traces that one" {
  set_time_limit(240s)
  tab = open_workshop(width: 360, height: 700, is_touched: true)
  expect take_out(tab, "Rough", "25") == "Rough Lot 25"
  tab.click("Look from the north-east")
  expect tab.count(css(".speck")) == 12
  for number in 1..=12 {
    press_speck(tab, "Speck NE {number}", true)
    expect is_only_one_traced(tab, "Speck NE {number}")
    press_speck(tab, "Speck NE {number}", true)
  }
}

// The lot of the Rough, and its loupe, that pack `count` specks into the least width.
fn most_crowded(count: Int) -> (u32, Compass) {
  var tightest = (u32(1), Compass.north), least = F64.infinity()
  for lot in u32(1)..=100 {
    specks = deal(:rough, lot).specks
    for i in 0..=specks.size - count {
      (first, last) = (specks[i], specks[i + count - 1])
      if first.view == last.view and last.offset - first.offset < least {
        least = last.offset - first.offset
        tightest = (lot, first.view)
      }
    }
  }

  tightest
}

test "in the most crowded eyepieces, a press anywhere on a speck's dot traces that speck" {
  set_time_limit(480s)
  (count, width, is_touched) = each((3, 1366, false), (4, 641, false), (5, 320, true))
  (lot, view) = most_crowded(count)
  tab = open_workshop(width: width, height: 600, is_touched: is_touched)
  expect take_out(tab, "Rough", "{lot}") == "Rough Lot {lot}"
  tab.click("Look from the {view.label}")

  // A dot is 11 pixels across.
  for number in 1..=tab.count(css(".speck")) {
    speck = "Speck {view.letters} {number}"
    for degrees in 0..360 by 90 {
      press_speck(tab, speck, is_touched, direction_at(F64(degrees)) * 4.0)
      expect is_only_one_traced(tab, speck)
      press_speck(tab, speck, is_touched)
    }
  }
}

test "a double tap that closes the tray doesn't trace a speck that's under it, but a later tap does" {
  set_time_limit(120s)
  tab = open_workshop(width: 390, height: 900, is_touched: true)
  expect take_out(tab, "Emerald", "6") == "Emerald Lot 6"
  tab.click("Look from the north")
  (speck, card) = (tab.bounding_box("Speck N 1"), card_of("Emerald"))
  tab.click("Tray")
  box = tab.bounding_box(card)
  tab.finger_down(card, speck.x + 10.0 - box.x, speck.y + 10.0 - box.y)
  tab.finger_up()
  for (pause, is_traced) in [(150ms, "false"), (600ms, "true")] {
    wait(pause)
    press_speck(tab, "Speck N 1", true)
    expect tab.attribute("Speck N 1", "aria-pressed") == is_traced
  }
}
