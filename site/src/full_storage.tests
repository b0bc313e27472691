// The game goes on when storage has little or no room, and a reload brings back one that the player
// had. `set_storage_full` fails every save. With `fill_storage`, as in a real browser, a record can
// still be replaced by one that's no longer, so some saves succeed while others fail.
import random { Rng }
import test_tabs { BrowserTab, css, open_tab, wait }
import ./player {
  as_cut, ask_for, click_at, counts, cut, cut_anyway, cut_out_of_turn, first_puzzle, history_key,
  ledger_key, look_and_trace, lozenge_in_tray, on_bench, open_at_saw, open_workshop, refusal_of,
  set_saw, take_out, takings,
}
import ./rules/plane { point }

with test_tabs

test "a whole stone can be played though none of its moves can be saved" {
  set_time_limit(120s)
  tab = open_workshop()
  tab.set_storage_full(true)
  look_and_trace(tab, "east")
  click_at(tab, first_puzzle().flaws[0])
  cut(tab, "0", "-34")
  expect takings(tab) == ["★ 3", "$24,553"] and tab.stored(:local, ledger_key) is none
}

test "the game goes on if nothing can be saved" {
  set_time_limit(120s)
  tab = open_at_saw()
  tab.set_storage_full(true)
  set_saw(tab, "0", "-34")
  tab.click("Make the cut")
  tab.click("Another Lozenge")
  expect on_bench(tab) == "Lozenge Lot 2" and counts(tab)[0] == "0 par 2"
}

test "cuts are remembered until a reload, though nothing can be saved" {
  set_time_limit(240s)
  tab = open_workshop()
  tab.set_storage_full(true)
  cut_out_of_turn(tab)
  cut_anyway(tab, "77.5", "4")
  tab.click("Another Lozenge")
  expect on_bench(tab) == "Lozenge Lot 4" and take_out(tab, "Lozenge", "1") == "Lozenge Lot 1"
}

// Chromium gives a site this many characters, for its keys and their values.
const quota = 5_242_880

// Stet keeps a key of its own, which a test can't see. It takes up a little less than this.
const stets_share = 106

const spare_key = "spare"

fn free_storage(tab: BrowserTab) { tab.store(:local, spare_key, none) }

fn fill_storage(tab: BrowserTab, room: Int = 0) {
  free_storage(tab)
  used = tab.stored_keys(:local).sum(key => key.size + (tab.stored(:local, key)?.size else 0))
  tab.store(:local, spare_key, "x".repeat(quota - stets_share - used - spare_key.size - room))
}

fn take_out_with_no_room(tab: BrowserTab, lot: Str) {
  fill_storage(tab)
  expect take_out(tab, "Lozenge", lot) == "Lozenge Lot {lot}"
  expect tab.has_text(css("body"), "couldn't be saved")
  free_storage(tab)
}

test "a lot that was cut before the storage filled doesn't come back" {
  set_time_limit(240s)
  tab = open_workshop()
  expect take_out(tab, "Lozenge", "3") == "Lozenge Lot 3"
  cut_anyway(tab, "0", "0")
  expect takings(tab) == ["★ 0", "$11,190"]
  tab.click("Another Lozenge")
  take_out_with_no_room(tab, "2")
  tab.reload()
  expect on_bench(tab) is "Lozenge Lot 4" | "Lozenge Lot 2"
  expect refusal_of(tab, "Lozenge", "3") == as_cut("Lozenge", 3)
  expect take_out(tab, "Lozenge", "1") == "Lozenge Lot 1"
}

test "lots that were skipped while the storage was full don't count as cut" {
  set_time_limit(240s)
  tab = open_workshop()
  click_at(tab, point(0.0, 0.0))
  take_out_with_no_room(tab, "250")
  tab.reload()
  expect on_bench(tab) is "Lozenge Lot 1" | "Lozenge Lot 250"
  for lot in ["7", "249", "1"] { expect take_out(tab, "Lozenge", lot) == "Lozenge Lot {lot}" }
}

// Such a tab never saves again, since that would erase the other's moves.
test "a tab that failed to save leaves no trace, once another tab has moved" {
  set_time_limit(240s)
  first = open_workshop()
  expect take_out(first, "Lozenge", "5") == "Lozenge Lot 5"
  second = open_tab("/")
  take_out_with_no_room(first, "250000")
  cut_anyway(second, "0", "0")
  second.click("Another Lozenge")
  expect take_out(first, "Lozenge", "77") == "Lozenge Lot 77"
  first.reload()
  expect on_bench(first) == "Lozenge Lot 6"
  expect refusal_of(first, "Lozenge", "5") == as_cut("Lozenge", 5)
}

test "a history that had no room is filed at the next move, out of an older page's reach" {
  set_time_limit(240s)
  tab = open_workshop()
  click_at(tab, point(0.0, 0.0))
  fill_storage(tab, room: 50)
  expect take_out(tab, "Lozenge", "250") == "Lozenge Lot 250"
  expect tab.stored(:local, history_key) is none
  expect not tab.has_text(css("body"), "couldn't be saved")
  free_storage(tab)
  tab.reload()
  tab.click(css(".loupe", text: "N"))

  // That page saves only the fields that it knows.
  tab.store(:local, ledger_key, `{"entries":{"lozenge":{"notes":{"lot":250}}}}`)
  tab.reload()
  expect take_out(tab, "Lozenge", "7") == "Lozenge Lot 7"
}

test "a history that was left in the ledger counts, and is filed with the next lot" {
  set_time_limit(240s)
  tab = open_workshop(
    ledger: `{"entries":{"lozenge":{"notes":{"lot":250}}},"unfiled":{"lozenge":{"earlier":[{"from":3,"until":4}],"start":250}}}`
  )
  expect on_bench(tab) == "Lozenge Lot 250"
  expect refusal_of(tab, "Lozenge", "3") == as_cut("Lozenge", 3)
  expect take_out(tab, "Lozenge", "7") == "Lozenge Lot 7"
  expect tab.stored(:local, ledger_key)?.contains("unfiled") == false
  expect tab.stored(:local, history_key)
    == `{"lozenge":{"earlier":[{"from":3,"until":4}],"start":7}}`
}

table Named | number: Int {
  first     | 1
  second    | 2
  third     | 3
  far       | 250
}

type Deed = name(Named) | take_next | mark | cut | visit_pear

// A game of Lozenges, as the player knows it. `best` is the best price on a certificate.
data Had { lot: Int = 1, cut: Set<Int> = Set(), best: Int = 0 }

// Whether the lot is given. The tray is closed again either way.
fn is_given(tab: BrowserTab, lot: Str) -> Bool {
  ask_for(tab, "Lozenge", lot)
  if tab.count(css("dialog")) == 0 { return true }
  tab.click("Close")
  false
}

fn after(tab: BrowserTab, take game: Had, deed: Deed) -> Had {
  match deed {
    :name(lot) => {
      expect is_given(tab, "{lot.number}") != game.cut.has(lot.number)
      if not game.cut.has(lot.number) { game.lot = lot.number }
    }
    :take_next | :visit_pear => {
      if deed == :visit_pear { expect take_out(tab, "Pear", "17") == "Pear Lot 17" }
      expect is_given(tab, "")
      while game.cut.has(game.lot) { game.lot += 1 }
    }
    :mark => {
      // Any sooner, this could be the rest of a double click in the tray.
      wait(600ms)
      click_at(tab, point(-20.0, 0.0))
    }
    :cut => if not game.cut.has(game.lot) {
      cut_anyway(tab, "0", "0")
      game.cut.add(game.lot)
      price = tab.texts(css(".price"))[0].replace("$", "").replace(",", "").to_int()
      game.best = max(game.best, price else panic("a price is a number"))
    }
  }

  expect on_bench(tab) == "Lozenge Lot {game.lot}"
  game
}

// These take in every lot that's named, and some that can only be reached or skipped.
const probes = [1, 2, 3, 4, 249, 250, 251]

// A reload has to bring back the game as it was at some moment since the storage filled. If there
// has been a move since it was freed, that's the last.
fn try_reload(before: [Deed], room: Int, meanwhile: [Deed], is_played_on: Bool) {
  tab = open_workshop()
  var game = Had {}
  for deed in before { game = after(tab, game, deed) }
  fill_storage(tab, room: room)
  var games: List<Had> = [game]
  for deed in meanwhile {
    game = after(tab, game, deed)
    games.push(game)
  }

  free_storage(tab)
  if is_played_on {
    games = [after(tab, game, if game.cut.has(game.lot) { :take_next } else { :mark })]
  }

  tab.reload()
  if tab.is_visible("Pear") { expect is_given(tab, "") }
  found = (on_bench(tab), lozenge_in_tray(tab), probes.filter(lot => not is_given(tab, "{lot}")))
  had = games.map(it => {
    best = if it.best > 0 { " · ${it.best.with_commas()}" } else { "" }
    ("Lozenge Lot {it.lot}", "1 flaw{best}", probes.filter(lot => it.cut.has(lot)))
  })

  expect had.has(found)
}

// A lot is named in each, since that's what changes a history.
fn draw_deeds(edit rng: Rng) -> List<Deed> {
  choices: List<Deed> = [:take_next, :mark, :cut, :cut, :visit_pear]
  var deeds = List.filled_by(rng.below(4), _ => choices[rng.below(choices.size)])
  deeds.insert(rng.below(deeds.size + 1), :name(Named.all[rng.below(Named.all.size)]))
  deeds
}

// A run takes seconds, so these are drawn from a few seeds.
test "whatever is done with little room, a reload brings back a game that the player had" {
  set_time_limit(480s)
  var rng = random.new(each(0..24))
  (before, meanwhile) = (draw_deeds(edit rng), draw_deeds(edit rng))
  try_reload(before, rng.below(12) * rng.below(12) / 2, meanwhile, rng.below(2) == 0)
}

// Each record fits from some amount of room on, and what's drawn at random can miss the gaps.
test "a reload brings back a game that the player had, whichever record is the first to fit" {
  set_time_limit(480s)
  room = 30 * each(0..8)
  if each(true, false) {
    try_reload([], room, [:name(:far)], false)
  } else {
    try_reload([:name(:third)], room, [:cut, :name(:second)], false)
  }
}

test "a move after the storage is freed saves the whole game" {
  set_time_limit(240s)
  try_reload([], 0, [:name(:far)], true)
}
