// Steps and questions for the page tests, in the bench's own units.
import test_tabs { BrowserTab, TestColor, css, open_blank_tab, wait }
import ./rules/dealer { deal }
import ./rules/design { Design }
import ./rules/plane { Point, point }
import ./rules/puzzle { Puzzle }

pub fn first_puzzle() -> Puzzle { deal(:lozenge, 1) }

pub const ledger_key = "sapphire-ledger"
pub const season_key = "sapphire-season"
pub const history_key = "sapphire-history"
pub const saved_keys = [ledger_key, season_key, history_key]

// `ledger` and `season` are what's saved before the page opens. Without motion, the picture is
// finished a frame after each step.
pub fn open_workshop(
  width: Int = 1366,
  height: Int = 800,
  is_touched: Bool = false,
  ledger: Str? = none,
  season: Str? = none,
  browser: Str = "tab",
) -> BrowserTab {
  tab = open_blank_tab(browser: browser)
  if is_touched { tab.add_touch_screen() }
  tab.resize(width, height)
  tab.set_reduced_motion(true)
  if ledger is some(text) { tab.store(:local, ledger_key, text) }
  if season is some(text) { tab.store(:local, season_key, text) }
  tab.visit("/")
  tab
}

// A design's button in the tray.
pub fn card_of(title: Str) -> Text { css(".stone", showing: title) }

pub fn from_tray(tab: BrowserTab, choice: Str) {
  tab.click("Tray")
  tab.click(choice)
}

pub fn open_season() -> BrowserTab {
  tab = open_workshop()
  from_tray(tab, "Start season 1")
  tab
}

// Takes up a season in which every stone before this one has been passed.
pub fn go_to_stone(tab: BrowserTab, season: Int, design: Design) {
  notes = "\"notes\":\{\"lot\":{1_000_000 + season}}"
  passed = List.filled(Int(design), "\{{notes},\"is_passed\":true}").join(",")
  tab.store(:local, season_key, "\{\"earlier\":[{passed}],\"trade\":\{{notes}}}")
  from_tray(tab, "Back to season {season}")
}

// Which stone this is, its asking price and the purse.
pub fn standing(tab: BrowserTab) -> List<Text> { tab.texts(css(".purse dd")) }

pub fn purse(tab: BrowserTab) -> Text { standing(tab)[2] }

// A saved game in which every look has been taken, and every flaw marked.
pub fn open_marked(design: Design, lot: u32) -> BrowserTab {
  puzzle = deal(design, lot)
  looks = puzzle.views.map(view => "\"{view.name}\"").join(",")
  marks = puzzle.flaws.map(flaw => "\{\"x\":{flaw.x},\"y\":{flaw.y}}").join(",")
  moves = "\{\"lot\":{lot},\"looks\":[{looks}],\"marks\":[{marks}]}"
  open_workshop(
    ledger: "\{\"current\":\"{design.name}\",\"entries\":\{\"{design.name}\":\{\"notes\":{moves}}}}"
  )
}

// A tab that starts from what `other` has saved, and hears no more, as a frozen one wouldn't.
pub fn open_tab_behind(other: BrowserTab) -> BrowserTab {
  tab = open_blank_tab(browser: "behind")
  for key in saved_keys { tab.store(:local, key, other.stored(:local, key)) }
  tab.visit("/")
  tab
}

// Puts what one tab has saved in the storage of a tab that's behind, without telling its page.
pub fn save_unheard(from: BrowserTab, to: BrowserTab) {
  for key in saved_keys {
    to.store(:local, key, from.stored(:local, key), is_heard: false)
  }
}

pub fn pixel_of(tab: BrowserTab, place: Point) -> Point {
  (place + point(150.0, 150.0)) * (tab.bounding_box(css("canvas")).width / 300.0)
}

pub fn point_to(tab: BrowserTab, place: Point) {
  pixel = pixel_of(tab, place)
  tab.point_at(css("canvas"), pixel.x, pixel.y)
}

pub fn click_at(tab: BrowserTab, place: Point) {
  point_to(tab, place)
  tab.pointer_down()
  tab.pointer_up()
}

pub fn tap_at(tab: BrowserTab, place: Point) {
  pixel = pixel_of(tab, place)
  tab.finger_down(css("canvas"), pixel.x, pixel.y)
  tab.finger_up()
}

pub fn drag(tab: BrowserTab, from: Point, to: Point) {
  point_to(tab, from)
  tab.pointer_down()
  point_to(tab, from.mix(to, 0.5))
  point_to(tab, to)
  tab.pointer_up()
}

// The looks, the marks and the specks that are unexplained.
pub fn counts(tab: BrowserTab) -> List<Text> { tab.texts(css(".counts dd")) }

// The tags on the marks that are wrong or guesses.
pub fn tags(tab: BrowserTab) -> List<Text> { tab.texts(css(".tag")) }

pub fn advice_on(tab: BrowserTab) -> Text { tab.texts(css(".advice")).join("") }

pub fn look_and_trace(tab: BrowserTab, direction: Str) {
  tab.click("Look from the {direction}")
  tab.click("Trace all from the {direction}")
}

// The first stone, with its flaw marked after one look.
pub fn open_with_flaw_marked() -> BrowserTab {
  tab = open_workshop()
  look_and_trace(tab, "east")
  click_at(tab, first_puzzle().flaws[0])
  tab
}

pub fn open_at_saw() -> BrowserTab {
  tab = open_with_flaw_marked()
  tab.click("Plan the cut")
  tab
}

pub fn set_saw(tab: BrowserTab, angle: Str, position: Str) {
  tab.type("Angle", angle)
  tab.type("Position", position)
}

// The piece and its price. In a season, the costs and the gain follow.
pub fn forecast(tab: BrowserTab) -> List<Text> { tab.texts(css(".forecast :is(strong, small, b)")) }

pub const buy_and_cut = css("button", showing: "Buy and cut")

// Takes out the saw, sets it and presses the button that cuts. Any question is left open.
pub fn cut(tab: BrowserTab, angle: Str, position: Str) {
  tab.click("Plan the cut")
  set_saw(tab, angle, position)
  tab.click(if standing(tab).is_empty() { "Make the cut" } else { buy_and_cut })
}

// The page has to ask "Cut it anyway?", and is told to.
pub fn cut_anyway(tab: BrowserTab, angle: Str, position: Str) {
  cut(tab, angle, position)
  tab.click("Cut it")
}

pub fn pass(tab: BrowserTab) {
  tab.click("Pass")
  tab.click("Pass on it")
}

pub const next_stone = css("button", showing: "Next: ")

// Passes this many of a season's stones, and brings out the next.
pub fn pass_stones(tab: BrowserTab, count: Int) {
  for _ in 0..count {
    pass(tab)
    tab.click(next_stone)
  }
}

// The verdict, the price and each figure. In a season, the costs and the gain follow.
pub fn certificate(tab: BrowserTab) -> List<Text> {
  tab.texts(css(".certificate :is(h3, .price, dd, .gain)"))
}

// No stone reaches farther than 100 from the middle, and its pieces move 6 more.
pub fn is_stone_in_view(tab: BrowserTab, window_height: Int) -> Bool {
  top = tab.bounding_box(css("canvas")).y
  top + pixel_of(tab, point(0.0, -106.0)).y >= 0.0
    and top + pixel_of(tab, point(0.0, 106.0)).y <= F64(window_height)
}

pub fn color_at(tab: BrowserTab, place: Point) -> TestColor {
  wait(50ms)
  pixel = pixel_of(tab, place)
  tab.color_at(css("canvas"), pixel.x, pixel.y)
}

// The stone is deep blue, and whatever is drawn on it has far more red.
pub fn is_drawn_on(tab: BrowserTab, place: Point) -> Bool { color_at(tab, place).r > 100 }

pub fn on_bench(tab: BrowserTab) -> Text { tab.texts(css(".panel h2, .panel .lot")).join(" ") }

// The price on the certificate, if there is one, and the stars in the tray.
pub fn takings(tab: BrowserTab) -> List<Text> { tab.texts(css(".star-count, .price")) }

pub fn ask_for(tab: BrowserTab, title: Str, lot: Str) {
  tab.click("Tray")
  tab.type("Lot number", lot)
  tab.click(card_of(title))
}

pub fn take_out(tab: BrowserTab, title: Str, lot: Str) -> Text {
  ask_for(tab, title, lot)
  expect tab.count(css("dialog")) == 0
  on_bench(tab)
}

// The reason that the tray gives. It has to stay open, and save nothing.
pub fn refusal_of(tab: BrowserTab, title: Str, lot: Str) -> Text {
  before = saved_keys.map(key => tab.stored(:local, key))
  ask_for(tab, title, lot)
  reason = tab.texts(css("dialog [role=alert]")).join("")
  tab.click("Close")
  expect saved_keys.map(key => tab.stored(:local, key)) == before
  reason
}

pub fn as_cut(title: Str, lot: Int) -> Text {
  "You've already cut {title} lot {lot}, so it can't be given again."
}

pub fn lozenge_in_tray(tab: BrowserTab) -> Text {
  tab.click("Tray")
  shown = tab.texts(css(".stone small"))[0]
  tab.click("Close")
  shown
}

// Cuts Lozenge lot 3, and then goes back to lot 2.
pub fn cut_out_of_turn(tab: BrowserTab) {
  expect take_out(tab, "Lozenge", "3") == "Lozenge Lot 3"
  cut_anyway(tab, "-36", "-36.5")
  expect take_out(tab, "Lozenge", "2") == "Lozenge Lot 2"
}

// The button that the panel highlights, as the thing to do next.
pub fn highlighted(tab: BrowserTab) -> List<Text> { tab.texts(css(".panel button.primary")) }
