import test_tabs { BrowserTab, css }
import ../player { open_window, take_out }

with test_tabs

fn is_only_one_traced(tab: BrowserTab, speck: Str) -> Bool {
  tab.attribute(speck, "aria-pressed") == "true"
    and tab.count(css(".speck[aria-pressed=true]")) == 1
}

// The place is measured from the speck's middle. The step fails if something else is there.
fn tap_speck(tab: BrowserTab, speck: Str, x: F64 = 0.0, y: F64 = 0.0) {
  box = tab.bounding_box(speck)
  tab.finger_down(speck, box.width / 2.0 + x, box.height / 2.0 + y)
  tab.finger_up()
}

test "on a phone, a tap on the middle of each speck in a crowded eyepiece traces that one" {
  set_time_limit(240s)
  tab = open_window(360, 700, is_touched: true)
  expect take_out(tab, "Rough", "25") == "Rough Lot 25"
  tab.click("Look from the north-east")
  expect tab.count(css(".speck")) == 12
  for number in 1..=12 {
    tap_speck(tab, "Speck NE {number}")
    expect is_only_one_traced(tab, "Speck NE {number}")
    tap_speck(tab, "Speck NE {number}")
  }
}
