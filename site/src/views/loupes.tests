// The loupes keep their size in a small window, while the stone doesn't.
import test_tabs { BrowserTab, css, wait }
import ../player { click_at, counts, from_tray, open_window, purse, season_key, take_out, tap_at }
import ../rules/plane { Point, point }

with test_tabs

// The wait keeps this from being the rest of a double click on a loupe.
fn press_at(tab: BrowserTab, place: Point, is_touched: Bool) {
  wait(600ms)
  if is_touched { tap_at(tab, place) } else { click_at(tab, place) }
}

const traced = css(".speck[aria-pressed=true]")

test "in a small window, a press on the speck at the top of the stone takes no look" {
  set_time_limit(240s)
  (width, height, is_touched) = each((667, 375, true), (683, 650, false))
  tab = open_window(width, height, is_touched: is_touched)
  expect take_out(tab, "Rough", "164") == "Rough Lot 164"
  for direction in ["north-east", "west"] { tab.click("Look from the {direction}") }
  press_at(tab, point(-7.2, -105.31), is_touched)
  expect tab.attribute(traced, "aria-label")?.starts_with("Speck W") == true
  expect counts(tab)[0] == "2 par 2"
}

test "on a phone held sideways, a press on the speck at the foot of the stone costs nothing" {
  set_time_limit(240s)
  tab = open_window(667, 375, is_touched: true)
  passed = List.filled(6, `{"notes":{"lot":1000016},"is_passed":true}`).join(",")
  tab.store(:local, season_key, "\{\"earlier\":[{passed}]," + `"trade":{"notes":{"lot":1000016}}}`)
  from_tray(tab, "Back to season 16")
  for direction in ["south-west", "south-east"] { tab.click("Look from the {direction}") }
  press_at(tab, point(-4.31, 105.26), true)
  expect tab.is_visible("Cushion") and tab.count(traced) == 1 and purse(tab) == "$29,100"
}
