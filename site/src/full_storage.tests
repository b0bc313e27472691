// What a reload brings back, when storage had little or no room. A record can then still be
// replaced by one that's no longer, so some saves succeed while others fail.
import test_tabs { BrowserTab, css }
import ./player { as_cut, click_at, cut_unseen, on_bench, open_workshop, refusal_of, take_out }
import ./rules/plane { point }

with test_tabs

// Chromium gives a site this many characters, for its keys and their values.
const quota = 5_242_880

// Stet keeps a key of its own, which a test can't see. It takes up a little less than this.
const stets_share = 106

const spare_key = "spare"

fn free_storage(tab: BrowserTab) { tab.store(:local, spare_key, none) }

fn fill_storage(tab: BrowserTab, room: Int = 0) {
  free_storage(tab)
  used = tab.stored_keys(:local).sum(key => key.size + (tab.stored(:local, key)?.size else 0))
  tab.store(:local, spare_key, "x".repeat(quota - stets_share - used - spare_key.size - room))
}

fn take_out_with_no_room(tab: BrowserTab, lot: Str) {
  fill_storage(tab)
  expect take_out(tab, "Lozenge", lot) == "Lozenge Lot {lot}"
  expect tab.has_text(css("body"), "couldn't be saved")
  free_storage(tab)
}

test "a lot that was cut before the storage filled doesn't come back" {
  set_time_limit(240s)
  tab = open_workshop()
  expect take_out(tab, "Lozenge", "3") == "Lozenge Lot 3"
  cut_unseen(tab, "0", "0")
  expect tab.texts(css(".star-count, .price")) == ["★ 0", "$11,190"]
  tab.click("Another Lozenge")
  take_out_with_no_room(tab, "2")
  tab.reload()
  expect on_bench(tab) is "Lozenge Lot 4" | "Lozenge Lot 2"
  expect refusal_of(tab, "Lozenge", "3") == as_cut("Lozenge", 3)
  expect take_out(tab, "Lozenge", "1") == "Lozenge Lot 1"
}

test "lots that were skipped while the storage was full don't count as cut" {
  set_time_limit(240s)
  tab = open_workshop()
  click_at(tab, point(0.0, 0.0))
  take_out_with_no_room(tab, "250")
  tab.reload()
  expect on_bench(tab) is "Lozenge Lot 1" | "Lozenge Lot 250"
  for lot in ["7", "249", "1"] { expect take_out(tab, "Lozenge", lot) == "Lozenge Lot {lot}" }
}
