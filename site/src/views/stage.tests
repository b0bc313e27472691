// What the stage shows: the loupes, the traced lines, the tags on marks, and the stone as it parts.
import test_tabs { css, role, wait }
import ../player {
  click_at, color_at, first_puzzle, is_drawn_on, is_stone_in_view, look_and_trace, open_at_saw,
  open_workshop, pixel_of, set_saw, tags,
}
import ../rules/plane { distance, point }

with test_tabs

test "each loupe stands at its point of the compass" {
  set_time_limit(120s)
  tab = open_workshop()
  canvas = tab.bounding_box(css("canvas"))
  for (direction, place) in [("east", point(131.0, 0.0)), ("north-west", point(-92.6, -92.6))] {
    box = tab.bounding_box("Look from the {direction}")
    middle = point(box.x + box.width / 2.0 - canvas.x, box.y + box.height / 2.0 - canvas.y)
    expect distance(middle, pixel_of(tab, place)) < 2.0
  }
}

test "a traced line comes in from its loupe's side, and a mark fills its speck and cuts it short" {
  set_time_limit(120s)
  tab = open_workshop()
  look_and_trace(tab, "east")
  flaw = first_puzzle().flaws[0]
  lines = first_puzzle().specks.filter(it => it.view == :east)
  direct = lines.first_where(it => it.leg_through(flaw, 0.01) == 0) else panic("it's seen directly")
  beyond = flaw + direct.legs[0].heading * 20.0
  expect color_at(tab, direct.entry() + point(16.0, 0.0)).r > 100
  expect is_drawn_on(tab, beyond) and not is_drawn_on(tab, direct.entry())
  click_at(tab, flaw)
  expect not is_drawn_on(tab, beyond) and is_drawn_on(tab, direct.entry())
}

test "of three marks, just the wrong one is shown as wrong, and several are told apart" {
  set_time_limit(120s)
  tab = open_workshop(ledger: `{"current":"rough"}`)
  look_and_trace(tab, "north-east")
  look_and_trace(tab, "east")
  (right, wrong) = (point(27.23, -3.58), point(3.0, 3.0))
  for place in [right, point(-0.89, -49.69), wrong] { click_at(tab, place) }
  expect tags(tab) == ["wrong"] and tab.count(css(".missing sub")) == 0
  (tag, canvas) = (tab.bounding_box(role(:img, "Mark 3 is wrong")), tab.bounding_box(css("canvas")))
  top = point(tag.x + tag.width / 2.0 - canvas.x, tag.y - canvas.y)
  expect distance(top, pixel_of(tab, wrong + point(0.0, 7.0))) < 12.0
  expect color_at(tab, right + point(6.0, 0.0)).g > 200

  crosses = tab.count(css(".missing"))
  click_at(tab, point(-50.0, 20.0))
  expect tags(tab) == ["#3 wrong", "#4 wrong"]
  expect tab.count(css(".missing sub", text: "3")) == crosses
  expect tab.count(css(".missing sub", text: "4")) == tab.count(css(".missing")) - crosses
}

test "a mark that's placed by eye is shown as a guess, until the stone is cut" {
  set_time_limit(120s)
  tab = open_workshop()
  tab.click("Look from the east")
  click_at(tab, point(-36.0, -3.5))
  expect tags(tab) == ["guess"] and tab.is_visible(role(:img, "Mark 1 is a guess"))
  ring = color_at(tab, point(-30.0, -3.5))
  expect ring.r > 2 * ring.b
  tab.click("Plan the cut")
  expect tags(tab) == ["guess"]
  tab.click("Make the cut")
  tab.click("Cut it")
  expect tags(tab).is_empty()
}

test "on a small phone, the whole stone is in view as it parts, even after a question" {
  set_time_limit(120s)
  (width, height) = each((320, 568), (568, 320))
  position = each("-34", "-36")
  tab = open_at_saw()
  tab.resize(width, height)
  tab.set_reduced_motion(false)
  tab.set_frame_rate(5)
  set_saw(tab, "0", position)
  tab.scroll_by(css(".panel"), 0.0, 999.0)
  expect not is_stone_in_view(tab, height)
  tab.click("Make the cut")
  if position == "-36" { tab.click("Cut it") }
  for _ in 0..3 {
    expect is_stone_in_view(tab, height)
    wait(700ms)
  }

  expect tab.is_focused(css(".certificate h3"))
}

test "the canvas is square at 300 pixels, which is the width that a browser first gives it" {
  set_time_limit(120s)
  tab = open_workshop(width: 320, height: 568)
  wait(100ms)
  expect ["width", "height"].all(side => tab.attribute(css("canvas"), side) == "300")
}
