// What the panel offers at each point of a stone.
import test_tabs { BrowserTab, css }
import ../player {
  card_of, certificate, cut_anyway, from_tray, highlighted, on_bench, open_season, open_workshop,
  takings,
}

with test_tabs

fn steps(tab: BrowserTab) -> List<Text> { tab.texts(css(".panel ol strong")) }

test "the four steps are listed on a tray's stone with no look, until the first star" {
  set_time_limit(240s)
  tab = open_workshop()
  expect steps(tab) == ["Look", "Trace", "Mark", "Cut"]
  tab.click("Look from the east")
  expect steps(tab).is_empty()
  from_tray(tab, card_of("Pear"))
  expect on_bench(tab) == "Pear Lot 1" and steps(tab) == ["Look", "Trace", "Mark", "Cut"]
  from_tray(tab, "Start season 1")
  expect on_bench(tab) == "Lozenge" and steps(tab).is_empty()

  from_tray(tab, card_of("Lozenge"))
  cut_anyway(tab, "0", "-34")
  expect takings(tab) == ["★ 1", "$24,553"]
  tab.click("Another Lozenge")
  expect on_bench(tab) == "Lozenge Lot 2" and steps(tab).is_empty()
}

test "a ruined stone highlights another of its design, and the Rough is followed by the Lozenge" {
  set_time_limit(120s)
  tab = open_workshop()
  from_tray(tab, card_of("Rough"))
  cut_anyway(tab, "0", "0")
  expect certificate(tab)[..2] == ["Ruined", "$0"] and highlighted(tab) == ["Another Rough"]
  tab.click("Next: Lozenge")
  expect on_bench(tab) == "Lozenge Lot 1"
  from_tray(tab, card_of("Rough"))
  expect on_bench(tab) == "Rough Lot 2"
}

// A certificate takes the focus as it arrives, and here there's one up already.
test "going from a tray's certificate to a season's leaves the focus where it was" {
  set_time_limit(120s)
  tab = open_season()
  cut_anyway(tab, "0", "0")
  from_tray(tab, card_of("Pear"))
  cut_anyway(tab, "0", "0")
  expect tab.is_focused(css(".certificate h3"))
  from_tray(tab, "Back to season 1")
  expect certificate(tab).last() == "Loss of $3,770" and tab.is_focused("Tray")
}
