import test_tabs { BrowserTab, css, open_blank_tab }
import ./player { counts }
import ./rules/dealer { deal }

with test_tabs

const key = "sapphire-ledger"

fn open_with(saved: Str) -> BrowserTab {
  tab = open_blank_tab()
  tab.set_reduced_motion(true)
  tab.store(:local, key, saved)
  tab.visit("/")
  tab
}

// The other tests deal natively, and a browser has its own sines and its own integers.
test "a saved game of each design opens on the stone that its marks were made on" {
  set_time_limit(120s)
  for design in Design.all {
    puzzle = deal(design, 70_000)
    looks = puzzle.views.map(view => "\"{view.name}\"").join(",")
    marks = puzzle.flaws.map(flaw => "\{\"x\":{flaw.x},\"y\":{flaw.y}}").join(",")
    moves = "\{\"lot\":70000,\"looks\":[{looks}],\"marks\":[{marks}]}"
    tab = open_with(
      "\{\"current\":\"{design.name}\",\"entries\":\{\"{design.name}\":\{\"notes\":{moves}}}}"
    )
    flaws = design.flaw_count
    expect counts(tab) == ["{design.loupes} par {design.par}", "{flaws} of {flaws}", "0"]
    expect tab.count(css(".speck")) == puzzle.specks.size and tab.count(css(".missing")) == 0
    tab.close()
  }
}
