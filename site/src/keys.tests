import test_tabs
import ./player { counts, open_workshop }

with test_tabs

test "a flaw is marked, and the mark lifted, with the keyboard alone" {
  set_time_limit(120s)
  tab = open_workshop()
  tab.press_in("Look from the east", "enter")
  tab.press_in("Trace all from the east", "enter")

  // The flaw is at (-36.2, -3.6).
  tab.focus("The stone")
  for key in ["shift+left", "shift+left", "left", "left", "up", "enter"] { tab.press(key) }
  expect counts(tab) == ["1 par 2", "1 of 1", "0"]
  tab.press("space")
  expect counts(tab) == ["1 par 2", "0 of 1", "5"]
}

test "the aim stays on the stone, and the keys do nothing at the saw" {
  set_time_limit(120s)
  tab = open_workshop()
  tab.focus("The stone")
  for _ in 0..9 { tab.press("shift+down") }
  tab.press("enter")
  expect counts(tab)[1] == "1 of 1"
  tab.click("Plan the cut")
  expect tab.is_focused("Angle")
  tab.press_in("The stone", "enter")
  tab.press("enter")
  expect counts(tab)[1] == "1 of 1"
  tab.click("Keep looking")
  expect tab.is_focused("The stone")
}

test "the first Enter only shows the aim, and Ctrl+Enter does nothing" {
  set_time_limit(120s)
  tab = open_workshop()
  tab.focus("The stone")
  for (key, marks) in [
    ("enter", "0 of 1"), ("enter", "1 of 1"), ("ctrl+enter", "1 of 1"), ("enter", "0 of 1"),
  ] {
    tab.press(key)
    expect counts(tab)[1] == marks
  }
}
