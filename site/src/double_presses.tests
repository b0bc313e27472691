// The first half of a double click or tap can change the screen, and the second mustn't then act on
// whatever has come under it.
import test_tabs { BrowserTab, css, wait }
import ./player {
  buy_and_cut, card_of, counts, first_puzzle, is_stone_in_view, open_with_flaw_marked,
  open_workshop, pixel_of, saved_keys, standing, tap_at,
}
import ./rules/design { Design }

with test_tabs

test "a double click on a stone in the tray puts no mark on it" {
  set_time_limit(120s)
  tab = open_workshop()
  tab.click("Tray")
  tab.double_click(card_of("Shield"))
  expect tab.is_visible("Shield") and counts(tab) == ["0 par 3", "0 of 2", "0"]
}

test "a double tap in the tray doesn't lift the mark that's under it, but a later tap does" {
  set_time_limit(120s)
  tab = open_with_flaw_marked()
  flaw = first_puzzle().flaws[0]
  (pixel, canvas) = (pixel_of(tab, flaw), tab.bounding_box(css("canvas")))
  tab.click("Tray")
  card = card_of("Lozenge")
  box = tab.bounding_box(card)
  tab.finger_down(card, canvas.x + pixel.x - box.x, canvas.y + pixel.y - box.y)
  tab.finger_up()
  for (pause, marks) in [(150ms, "1 of 1"), (500ms, "0 of 1")] {
    wait(pause)
    tap_at(tab, flaw)
    expect counts(tab)[1] == marks
  }
}

// Presses each button in turn, and returns all that's saved after each. Every screen on the way has
// to fit the window, and a stone has to be in view once it's cut or passed.
fn saves_along_a_walk(
  tab: BrowserTab,
  height: Int,
  steps: [Text],
  is_doubled: Bool,
) -> List<Text?> {
  var saves = List<Text?>()
  for step in steps {
    if is_doubled { tab.double_click(step) } else { tab.click(step) }
    wait(600ms)
    saves.extend(saved_keys.map(key => tab.stored(:local, key)))
    expect not tab.overflows_horizontally(css("html, .choices"))
    if step is "Cut it" | "Pass on it" { expect is_stone_in_view(tab, height) }
  }

  saves
}

test "on any button that changes the screen, a double click saves just what a click does" {
  set_time_limit(480s)
  width = each(390, 1366)
  var steps: List<Text> = ["How to play", "Close", "Tray", "Close"]
  for design in Design.all { steps.extend(["Tray", card_of(design.title)]) }
  steps.extend(["Plan the cut", "Keep looking", "Plan the cut", "Make the cut", "Not yet"])
  steps.extend(["Make the cut", "Cut it", "Another Rough"])

  var walks = List<List<Text?>>()
  for is_doubled in [true, false] {
    tab = open_workshop(width: width, height: 700, browser: "{is_doubled}")
    walks.push(saves_along_a_walk(tab, 700, steps, is_doubled))
    tab.close()
  }

  expect walks[0] == walks[1]
}

test "every screen of a season fits a small phone, and a double click pays just what a click does" {
  set_time_limit(480s)
  marked = `{"trade":{"notes":{"lot":1000001,"marks":[{"x":9,"y":9}]}}}`
  steps: List<Text> = [
    "Tray", "Start season 1", "Look from the north", "Check, $250", "Plan the cut", buy_and_cut,
    "Cut it", "Next: Shield", "Look from the east", "Pass", "Not yet", "Pass", "Pass on it",
    "Next: Emerald",
  ]

  var walks = List<List<Text?>>()
  for is_doubled in [true, false] {
    tab = open_workshop(width: 320, height: 568, season: marked, browser: "{is_doubled}")
    walks.push(saves_along_a_walk(tab, 568, steps, is_doubled))
    expect standing(tab)[0] == "Stone 3 of 8"
    tab.close()
  }

  expect walks[0] == walks[1]
}
