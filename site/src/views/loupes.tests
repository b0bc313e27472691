// The loupes keep their size in a small window, while the stone doesn't.
import test_tabs { BoundingBox, BrowserTab, css, wait }
import ../player { click_at, counts, go_to_stone, open_workshop, purse, take_out, tap_at }
import ../rules/dealer { deal }
import ../rules/plane { Point, distance, point }

with test_tabs

// The wait keeps this from being the rest of a double click on a loupe.
fn press_at(tab: BrowserTab, place: Point, is_touched: Bool) {
  wait(600ms)
  if is_touched { tap_at(tab, place) } else { click_at(tab, place) }
}

const traced = css(".speck[aria-pressed=true]")

test "in a small window, a press on the speck at the top of the stone takes no look" {
  set_time_limit(240s)
  (width, height, is_touched) = each((667, 375, true), (683, 650, false))
  tab = open_workshop(width: width, height: height, is_touched: is_touched)
  expect take_out(tab, "Rough", "164") == "Rough Lot 164"
  for direction in ["north-east", "west"] { tab.click("Look from the {direction}") }
  press_at(tab, point(-7.2, -105.31), is_touched)
  expect tab.attribute(traced, "aria-label")?.starts_with("Speck W") == true
  expect counts(tab)[0] == "2 par 2"
}

test "on a phone held sideways, a press on the speck at the foot of the stone costs nothing" {
  set_time_limit(240s)
  tab = open_workshop(width: 667, height: 375, is_touched: true)
  go_to_stone(tab, 16, :cushion)
  for direction in ["south-west", "south-east"] { tab.click("Look from the {direction}") }
  press_at(tab, point(-4.31, 105.26), true)
  expect tab.is_visible("Cushion") and tab.count(traced) == 1 and purse(tab) == "$29,100"
}

// No speck's middle is farther out than 108, and one is drawn 7 across while it's pointed at.
const reach_of_specks = 111.5

fn middle_of(box: BoundingBox) -> Point { point(box.x + box.width / 2.0, box.y + box.height / 2.0) }

fn corners_of(box: BoundingBox, scale: F64 = 1.0) -> (Point, Point) {
  half = point(box.width, box.height) * (scale / 2.0)
  (middle_of(box) - half, middle_of(box) + half)
}

fn encloses(outer: (Point, Point), inner: (Point, Point)) -> Bool {
  outer.0.x <= inner.0.x
    and outer.0.y <= inner.0.y
    and inner.1.x <= outer.1.x
    and inner.1.y <= outer.1.y
}

// Each loupe is taken to be a square, and a tenth larger, as it is under the pointer.
fn expect_loupes_clear(tab: BrowserTab, width: Int, height: Int) {
  canvas = tab.bounding_box(css("canvas"))
  (center, loupes) = (middle_of(canvas), tab.bounding_boxes(css(".loupe")))
  for loupe in loupes {
    (low, high) = corners_of(loupe, scale: 1.1)
    expect encloses((point(0.0, 0.0), point(F64(width), F64(height))), (low, high))
    nearest = point(center.x.clamp(low.x, high.x), center.y.clamp(low.y, high.y))
    expect distance(nearest, center) * 300.0 / canvas.width >= reach_of_specks
  }

  for price in tab.bounding_boxes(css(".fee")) {
    expect loupes.any(loupe => encloses(corners_of(loupe), corners_of(price)))
  }
}

test "in any window, every loupe and its price show whole, and clear of the stone and its specks" {
  set_time_limit(480s)
  (season, is_touched) = each((1, false), (16, true))
  tab = open_workshop(width: 1366, height: 800, is_touched: is_touched)
  go_to_stone(tab, season, :cushion)
  views = deal(:cushion, u32(1_000_000 + season)).views
  for view in views[1..] { tab.click("Look from the {view.label}") }
  tab.hover(css("h1"))
  expect tab.texts(css(".fee")) == ["$1,800"]
  for width in [320, 360, 390, 568, 640, 641, 667, 683, 740, 844, 1024, 1920] {
    for height in [320, 375, 480, 650, 800, 1200] {
      tab.resize(width, height)
      expect_loupes_clear(tab, width, height)
      expect not tab.overflows_horizontally(css("html"))

      // A pointer can't reach what's cut off.
      for view in views.filter(it => it.y == 0.0) {
        loupe = "Look from the {view.label}"
        radius = tab.bounding_box(loupe).width / 2.0
        tab.point_at(loupe, radius + view.x * (radius - 2.0), radius)
      }

      tab.hover(css("h1"))
    }
  }
}

test "the loupes stay whole as the panel scrolls beside them, and are whole on coming back to them" {
  set_time_limit(240s)
  (width, height) = each((667, 320), (568, 320), (320, 320))
  tab = open_workshop(width: width, height: height)
  go_to_stone(tab, 1, :cushion)
  for direction in ["north", "east"] { tab.click("Look from the {direction}") }
  tab.scroll_by(css(".panel"), 0.0, 999.0)
  if width > 640 { expect_loupes_clear(tab, width, height) }
  tab.click("Plan the cut")
  tab.click("Keep looking")
  tab.hover(css("canvas"))
  expect_loupes_clear(tab, width, height)
}
