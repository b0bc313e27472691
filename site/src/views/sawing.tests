// The first stone's flaw is at (-36.2, -3.6). The weights here were worked out apart from the page,
// from the corners of that stone.
import test_tabs { BrowserTab, css }
import ../player {
  advice_on, click_at, color_at, counts, drag, forecast, is_drawn_on, open_at_saw, open_workshop,
  pixel_of, set_saw,
}
import ../rules/plane { point }

with test_tabs

fn sliders(tab: BrowserTab) -> (Text, Text) { (tab.value("Angle"), tab.value("Position")) }

test "the forecast is for the side that has no mark, and that side is lit" {
  set_time_limit(120s)
  tab = open_at_saw()
  set_saw(tab, "0", "20")
  expect forecast(tab) == ["2.69 ct · $5,788"]
  expect is_drawn_on(tab, point(20.0, 80.0)) and not is_drawn_on(tab, point(-20.0, 80.0))
  expect color_at(tab, point(30.0, -50.0)).b > 2 * color_at(tab, point(10.0, -50.0)).b
  set_saw(tab, "90", "20")
  expect forecast(tab) == ["2.29 ct · $4,195"]
  set_saw(tab, "0", "-36")
  expect forecast(tab) == ["No clean piece"] and advice_on(tab).starts_with("Every mark has to be")
}

test "with no marks, the forecast is for the larger side, and says that it's a guess" {
  set_time_limit(120s)
  tab = open_workshop()
  tab.click("Plan the cut")
  set_saw(tab, "0", "20")
  expect tab.is_visible("If it's clean") and forecast(tab) == ["4.80 ct · $18,432"]
}

test "a cut is drawn, slid to rest against a mark, and turned by an end" {
  set_time_limit(120s)
  tab = open_at_saw()
  drag(tab, point(-60.0, -90.0), point(-60.0, 90.0))
  expect sliders(tab) == ("0", "-60") and forecast(tab) == ["0.72 ct · $414"]
  drag(tab, point(-60.0, 30.0), point(-33.0, 50.0))
  expect forecast(tab) == ["5.55 ct · $24,642"]

  set_saw(tab, "0", "0")
  drag(tab, point(0.0, -112.0), point(112.0, 0.0))
  expect sliders(tab) == ("45", "79.25")
}

test "a click, or a drag that's interrupted, leaves the cut and the marks as they were" {
  set_time_limit(120s)
  tab = open_at_saw()
  set_saw(tab, "0", "20")
  click_at(tab, point(-36.0, -4.0))
  (from, to) = (pixel_of(tab, point(70.0, 70.0)), pixel_of(tab, point(-70.0, 60.0)))
  tab.finger_down(css("canvas"), from.x, from.y)
  tab.finger_move(css("canvas"), to.x, to.y)
  expect sliders(tab) != ("0", "20")
  tab.cancel_touch()
  expect sliders(tab) == ("0", "20") and counts(tab)[1] == "1 of 1"
}

test "the plan is kept while the player goes back for another look" {
  set_time_limit(120s)
  tab = open_at_saw()
  set_saw(tab, "30", "20")
  tab.click("Keep looking")
  tab.click("Look from the north-west")
  tab.click("Plan the cut")
  expect sliders(tab) == ("30", "20") and counts(tab)[0] == "2 par 2"
}

fn figures(tab: BrowserTab) -> List<Text> { tab.texts(css("label .figure")) }

test "each slider shows its figure, whether it's set or the cut is dragged" {
  set_time_limit(120s)
  tab = open_at_saw()
  set_saw(tab, "-87", "-12.75")
  expect figures(tab) == ["-87°", "-12.75"]
  set_saw(tab, "33.5", "0")
  expect figures(tab) == ["33.5°", "0"]

  // This comes to rest 2.1 from the mark, which is between two steps of the slider.
  drag(tab, point(-33.0, 90.0), point(-33.0, -90.0))
  expect figures(tab) == ["0°", "-34.1"]
}

test "on a small phone, each figure is just above its slider" {
  set_time_limit(120s)
  tab = open_at_saw()
  tab.resize(320, 568)
  set_saw(tab, "0", "-34")
  expect figures(tab) == ["0°", "-34"]
  for i, name in ["Angle", "Position"] {
    (figure, slider) = (tab.bounding_boxes(css("label .figure"))[i], tab.bounding_box(name))
    expect 0.0 <= slider.y - (figure.y + figure.height) < 16.0
    expect figure.x + figure.width <= 320.0
  }
}
