// The first stone's flaw is at (-36.2, -3.6), and its best piece weighs 5.57 ct. The weights here
// were worked out apart from the page, from the corners of that stone.
import test_tabs { BrowserTab, css, role }
import ../player {
  advice_on, certificate, click_at, color_at, counts, cut, cut_anyway, drag, first_puzzle,
  highlighted, is_drawn_on, look_and_trace, open_at_saw, open_workshop, set_saw,
}
import ../rules/dealer { deal }
import ../rules/plane { point }

with test_tabs

fn stars(tab: BrowserTab) -> Int { tab.count(role(:img, "Earned")) }

test "a close cut, on a flaw that was found in one look, earns every star" {
  set_time_limit(120s)
  tab = open_at_saw()
  set_saw(tab, "0", "-34")
  tab.double_click("Make the cut")
  expect certificate(tab)
    == ["A master's cut", "$24,553", "5.54 ct", "5.57 ct", "99%", "1 of 1", "1"]
  expect stars(tab) == 3

  // The flaw has moved 6 to the left with its piece, and is gold. The pieces have a gap between
  // them.
  flaw = color_at(tab, first_puzzle().flaws[0] - point(6.0, 0.0))
  expect (flaw.r, flaw.g) == (0xd9, 0xbb)
  expect color_at(tab, point(-34.0, 30.0)).a < 255 and color_at(tab, point(-24.0, 30.0)).a == 255

  // No part of the mark's ring is left on the clean piece.
  expect color_at(tab, first_puzzle().flaws[0] + point(11.0, 0.0)).r < 150
}

test "a timid cut after every look earns only the star for the marks" {
  set_time_limit(120s)
  tab = open_at_saw()
  tab.click("Keep looking")
  tab.click("Look from the north-east")
  tab.click("Look from the north-west")
  cut(tab, "0", "20")
  expect certificate(tab)
    == ["Clean, but small", "$5,788", "2.69 ct", "5.57 ct", "48%", "1 of 1", "3"]
  expect tab.texts(css("li.earned")) == ["A clean piece, with every flaw marked"]
  expect tab.is_visible("You marked every flaw. The dashed line was the best cut.")

  // The best cut leans 12° and passes (-34.2, -3.2). It has moved 6 to the left with the offcut.
  along = point(-0.2079, 0.9781)
  expect [30.0, 31.5, 33.0].any(run => is_drawn_on(tab, point(-40.2, -3.2) + along * run))
}

test "the verdict goes by the share of the best, and only a master's cut earns its star" {
  set_time_limit(240s)
  (position, verdict, share, price, earned) = each(
    ("-31", "A master's cut", "97%", "$23,155", 1),
    ("-30.75", "A fine stone", "96%", "$23,069", 0),
    ("-18.25", "A fine stone", "85%", "$17,747", 0),
    ("-18", "A cautious cut", "84%", "$17,672", 0),
    ("8", "A cautious cut", "60%", "$8,817", 0),
    ("8.25", "Clean, but small", "59%", "$8,764", 0),
  )
  tab = open_workshop()
  cut_anyway(tab, "0", position)
  expect certificate(tab)[..2] == [verdict, price] and certificate(tab)[4] == share
  expect stars(tab) == earned and highlighted(tab) == ["Next: Shield"]
}

test "a blind cut is questioned, and is paid for the piece that's really clean" {
  set_time_limit(120s)
  tab = open_workshop()
  cut(tab, "0", "-60")
  expect tab.is_visible("You still have 1 flaw to mark.")
  tab.click("Not yet")
  expect certificate(tab).is_empty()
  tab.click("Make the cut")
  tab.click("Cut it")
  expect certificate(tab)
    == ["Clean, but small", "$414", "0.72 ct", "5.57 ct", "13%", "0 of 1", "0"]
  expect color_at(tab, first_puzzle().flaws[0] + point(6.0, 0.0)).g == 0x5a
}

test "a cut that rests on a mark just beside its flaw is questioned, until the mark is put right" {
  set_time_limit(120s)
  tab = open_workshop()
  flaw = first_puzzle().flaws[0]
  tab.click("Look from the east")
  tab.click("Speck E 3")
  click_at(tab, flaw + point(-0.4, 0.1))
  expect counts(tab) == ["1 par 2", "1 of 1", "0"]
  tab.click("Plan the cut")
  drag(tab, point(-33.0, -90.0), point(-33.0, 90.0))
  tab.click("Make the cut")
  expect certificate(tab).is_empty() and tab.is_visible("Cut it anyway?")

  tab.click("Not yet")
  tab.click("Keep looking")
  tab.click("Trace all from the east")
  drag(tab, flaw, flaw + point(2.0, 0.0))
  tab.click("Plan the cut")
  drag(tab, point(-34.0, 30.0), point(-32.0, 30.0))
  tab.click("Make the cut")
  expect stars(tab) == 3
}

test "a mark on one line that's seen from both of its ends is called a guess" {
  set_time_limit(120s)
  tab = open_workshop(ledger: `{"current":"emerald","entries":{"emerald":{"notes":{"lot":5}}}}`)
  flaws = deal(:emerald, 5).flaws
  look_and_trace(tab, "east")
  look_and_trace(tab, "west")
  click_at(tab, flaws[0])
  click_at(tab, flaws[1] + point(-5.95, 0.73))
  expect counts(tab) == ["2 par 2", "2 of 2", "0"] and tab.count(css(".missing")) == 0
  expect advice_on(tab).contains("only a guess")
}

test "a cut through the flaw ruins the stone" {
  set_time_limit(120s)
  tab = open_at_saw()
  set_saw(tab, "0", "-35")
  tab.click("Make the cut")
  expect tab.is_visible("By your own marks, neither piece will be clean.")
  tab.click("Cut it")
  expect certificate(tab) == ["Ruined", "$0", "None", "5.57 ct", "0%", "1 of 1", "1"]
    and stars(tab) == 0
  expect tab.has_text(css(".review"), "The saw went through a flaw.")
}

test "a cut that misses the stone can't be made" {
  set_time_limit(120s)
  tab = open_at_saw()
  set_saw(tab, "90", "90")
  expect tab.is_disabled("Make the cut") and tab.has_text(css(".advice"), "would miss the stone")
}

test "nothing on the canvas changes the appraisal" {
  set_time_limit(120s)
  tab = open_at_saw()
  set_saw(tab, "0", "20")
  tab.click("Make the cut")
  before = certificate(tab)
  click_at(tab, point(10.0, 10.0))
  drag(tab, point(-30.0, -90.0), point(-30.0, 90.0))
  expect certificate(tab) == before and tab.count(css(".loupe, .toast")) == 0
}
