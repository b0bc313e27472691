// What the pointer does to marks and specks on the stone. views/sawing.tests has dragging the saw.
import test_tabs { BrowserTab, css, role }
import ./player {
  advice_on, click_at, color_at, counts, drag, first_puzzle, look_and_trace, open_marked,
  open_workshop, pixel_of, tap_at,
}
import ./rules/dealer { deal }
import ./rules/design { Design }
import ./rules/game { Game }
import ./rules/images { images_of }
import ./rules/specks { specks_seen }

with test_tabs

const nowhere = point(20.0, 10.0)

fn flaw() -> Point { first_puzzle().flaws[0] }

fn is_marked(tab: BrowserTab, place: Point) -> Bool {
  color = color_at(tab, place + point(1.0, 0.0))
  color.r == 255 and color.g == 255
}

fn traced_stone() -> BrowserTab {
  tab = open_workshop()
  look_and_trace(tab, "east")
  tab
}

test "a click near where the lines meet marks the flaw, and explains every speck" {
  set_time_limit(120s)
  tab = traced_stone()
  expect counts(tab) == ["1 par 2", "0 of 1", "5"]
  click_at(tab, flaw() + point(2.0, 2.0))
  expect is_marked(tab, flaw())
  expect counts(tab) == ["1 par 2", "1 of 1", "0"]
    and tab.texts(css(".tally")) == ["5 of 5 explained"]
  expect advice_on(tab).starts_with("Your marks explain every speck")
}

test "a wrong mark gets a red cross wherever it would have been seen, until it's dragged right" {
  set_time_limit(120s)
  tab = open_workshop()
  tab.click("Look from the east")
  click_at(tab, nowhere)
  images = images_of(nowhere, first_puzzle().stone, :east)
  expect images.size > 0 and tab.count(role(:img, "A missing speck")) == images.size
  expect images.all(image => color_at(tab, image.entry()).g == 0x5a)
  expect advice_on(tab).starts_with("A mark is wrong")

  tab.click("Trace all from the east")
  drag(tab, nowhere, flaw())
  expect is_marked(tab, flaw()) and not is_marked(tab, nowhere)
  expect tab.count(role(:img, "A missing speck")) == 0
}

test "a mark is lifted by a click, or by being dragged off the stone" {
  set_time_limit(120s)
  tab = traced_stone()
  click_at(tab, flaw())
  click_at(tab, flaw())
  expect counts(tab)[1] == "0 of 1"
  click_at(tab, flaw())
  expect counts(tab)[1] == "1 of 1"
  drag(tab, flaw(), point(-120.0, 120.0))
  expect counts(tab)[1] == "0 of 1"
}

test "a mark too many is refused with a reason, and a click off the stone does nothing" {
  set_time_limit(120s)
  tab = traced_stone()
  click_at(tab, point(-120.0, 120.0))
  expect counts(tab)[1] == "0 of 1"
  click_at(tab, flaw())
  click_at(tab, nowhere)
  expect is_marked(tab, flaw()) and not is_marked(tab, nowhere)
  expect tab.has_text(css(".toast"), "one mark for each flaw")
}

test "an interrupted drag puts the mark back, and a second finger can't take it" {
  set_time_limit(120s)
  tab = traced_stone()
  click_at(tab, flaw())
  (from, to) = (pixel_of(tab, flaw()), pixel_of(tab, nowhere))
  tab.finger_down(css("canvas"), from.x, from.y)
  tab.finger_down(css("canvas"), from.x, from.y, finger: 2)
  tab.finger_move(css("canvas"), to.x, to.y, finger: 2)
  tab.finger_up(finger: 2)
  expect is_marked(tab, flaw())
  tab.finger_move(css("canvas"), to.x, to.y)
  expect not is_marked(tab, flaw())
  tab.cancel_touch()
  expect is_marked(tab, flaw()) and counts(tab) == ["1 par 2", "1 of 1", "0"]
}

test "a mark isn't left behind by a touch that's interrupted" {
  set_time_limit(120s)
  tab = traced_stone()
  pixel = pixel_of(tab, nowhere)
  tab.finger_down(css("canvas"), pixel.x, pixel.y)
  expect counts(tab)[1] == "1 of 1"
  tab.cancel_touch()
  expect counts(tab)[1] == "0 of 1"
}

test "on a phone, a tap on a speck traces it, and leaves the mark that's near it" {
  set_time_limit(120s)
  tab = open_marked(:pear, 1)
  tab.resize(390, 800)

  // This speck is 14.4 from the mark at (-44.3, 56.7).
  tap_at(tab, point(-56.3, 64.6))
  expect counts(tab)[1] == "3 of 3" and tab.count(css(".speck[aria-pressed=true]")) == 1
}

test "on the smallest screen, a tap on any speck or mark acts on that one alone" {
  set_time_limit(480s)
  (design, lot) = each((Design.shield, u32(8)), (Design.marquise, u32(1)))
  puzzle = deal(design, lot)
  tab = open_marked(design, lot)
  tab.resize(320, 800)
  var game = Game(puzzle)
  for view in puzzle.views { game.look(view) }
  for speck in specks_seen(game, Set()) {
    tap_at(tab, speck.place)
    name = "Speck {speck.id.view.letters} {speck.id.number}"
    expect tab.attribute(name, "aria-pressed") == "true"
  }

  for i, place in puzzle.flaws {
    expect counts(tab)[1] == "{puzzle.flaws.size - i} of {puzzle.flaws.size}"
    tap_at(tab, place)
    expect not is_marked(tab, place)
  }

  expect tab.count(css(".speck[aria-pressed=true]")) == puzzle.specks.size
}

test "two loupes' specks at one place on the edge can each be seen and pressed" {
  set_time_limit(120s)
  tab = open_workshop(ledger: `{"current":"rough"}`)

  // On the smallest screen a speck's ring is one pixel thick, unless those are as fine as a
  // phone's.
  (width, pixel_ratio) = each((320, 2.0), (1366, 1.0))
  tab.resize(width, 800, pixel_ratio: pixel_ratio)
  look_and_trace(tab, "north-east")
  look_and_trace(tab, "east")

  // Both lines enter within 0.1 of the first place, and the later speck stands 6 to the east.
  for (name, place, green) in [
    ("Speck NE 5", point(76.8, -48.4), 0xe3),
    ("Speck E 6", point(82.7, -48.5), 0x92),
  ] {
    expect (color_at(tab, place + point(0.0, 2.1)).g - green).abs() < 48
    tap_at(tab, place)
    expect tab.attribute(name, "aria-pressed") == "false"
  }

  expect tab.count(css(".speck[aria-pressed=false]")) == 2
}
