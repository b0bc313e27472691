// The page as a whole: its first stone, its motion, its help, and its fit on a phone.
import test_tabs { css, open_tab, wait }
import ./player {
  certificate, click_at, color_at, cut, first_puzzle, is_drawn_on, on_bench, open_at_saw,
  open_workshop, takings,
}
import ./rules/plane { point }

with test_tabs

test "the first stone states its flaws, and shows no specks until a loupe is chosen" {
  set_time_limit(120s)
  tab = open_workshop()
  expect tab.is_visible("Lozenge") and tab.is_visible("Exactly 1 flaw")
  expect tab.count(css(".loupe")) == 3 and tab.count(css(".speck")) == 0
  tab.click("Look from the east")
  tab.click("Look from the east")
  expect tab.attribute("Look from the east", "aria-pressed") == "true"
  expect tab.attribute("Look from the north-east", "aria-pressed") == "false"
  expect tab.texts(css(".tally")) == ["5 specks"] and tab.count(css(".speck")) == 5
}

test "the first Lozenge plays as README.md shows" {
  set_time_limit(120s)
  tab = open_workshop()
  expect on_bench(tab) == "Lozenge Lot 1"
  tab.click(css(".loupe", text: "E"))
  expect tab.texts(css(".tally")) == ["5 specks"]
  tab.click(css("button", text: "Trace all"))
  click_at(tab, point(-36.0, -4.0))
  expect tab.texts(css(".tally")) == ["5 of 5 explained"]
  cut(tab, "0", "-34")
  expect certificate(tab)[..5] == ["A master's cut", "$24,553", "5.54 ct", "5.57 ct", "99%"]
  expect takings(tab) == ["★ 3", "$24,553"]
}

test "with motion, a line travels to its flaw, and the saw crosses before the pieces part" {
  set_time_limit(120s)
  tab = open_tab("/")
  tab.set_frame_rate(20)
  flaw = first_puzzle().flaws[0]
  tab.click("Look from the east")
  wait(1s)
  tab.click("Trace all from the east")
  expect not is_drawn_on(tab, flaw)
  wait(1s)
  expect is_drawn_on(tab, flaw)

  click_at(tab, flaw)
  cut(tab, "0", "0")
  expect color_at(tab, point(3.0, 30.0)).a == 255
  wait(2s)
  expect color_at(tab, point(3.0, 30.0)).a < 255
}

test "the help opens and closes" {
  set_time_limit(120s)
  tab = open_workshop()
  tab.click("How to play")
  expect tab.has_text(css("dialog"), "97% of the best possible")
  for words in [
    "a purse of $30,000",
    "$300, then $600, then $900",
    "A check costs $250",
    "type its lot number in the tray",
    "goes only by the looks taken",
    "even two can be fooled",
  ] {
    expect tab.has_text(css("dialog"), words)
  }

  tab.press("escape")
  expect tab.count(css("dialog")) == 0
}

test "every screen fits a phone" {
  set_time_limit(120s)
  tab = open_at_saw()
  tab.resize(360, 700)
  for step in ["Keep looking", "Plan the cut", "Make the cut", "Tray"] {
    tab.click(step)
    expect not tab.overflows_horizontally(css("html"))
  }

  expect tab.bounding_box(css("dialog")).width <= 360.0
}

test "nothing that's done at random makes the page panic" {
  set_time_limit(480s)
  open_workshop().run_random_steps(80)
}
