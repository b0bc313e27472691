// Which lots of one design the player has cut, and so which can be given. Throughout, `latest` is
// the design's notes in the ledger.
import json { Json }
import ./lot_number { last_tray_lot }
import ./notes { Notes }

// Lots that were cut one after another. `until` isn't among them.
data Run { from: Int, until: Int }
Run is Json

// The player has cut their way from `start` up to the latest lot. So a history changes only when a
// lot is taken out of turn, and an empty one suits a game from before lots could be typed.
pub type History { earlier: List<Run> = [], start: Int = 1 }
pub History is Json

// Each design's history, under its name.
pub type Histories = Map<Text, History>

pub type LotRefusal =
  | unreadable
  | kept_for_seasons
  | already_cut(lot: Int)
  | must_cut_first(waiting: u32)

pub fn History.new() -> History {
  // In an old save, every lot before the latest has been cut, and none after it.
  claim every latest: Notes {
    every lot: Int {
      lot < 1 or lot == latest.lot or result.has_cut(latest, lot) == (lot < latest.lot)
    }
  }

  History {}
}

pub fn History.has_cut(self, latest: Notes, lot: Int) -> Bool {
  @earlier.any(run => run.from <= lot < run.until)
    or @start <= lot < latest.lot
    or (lot == latest.lot and latest.cut is not none)
}

fn must_be_cut(latest: Notes) -> Bool { latest.cut is none and not latest.looks.is_empty() }

// In the tray, a season's stone would show its flaws for free, or come back after its season.
pub fn History.refusal(self, latest: Notes, lot: Int) -> LotRefusal? {
  if lot > last_tray_lot { return :kept_for_seasons }
  if @has_cut(latest, lot) { return :already_cut(lot) }
  if lot != latest.lot and must_be_cut(latest) { :must_cut_first(latest.lot) } else { none }
}

// The lot that's given if none is typed: the one that's waiting, or else the next up that can be
// given. After the tray's last comes its first.
pub fn History.next_lot(self, latest: Notes) -> u32 {
  if not @has_cut(latest, latest.lot) or must_be_cut(latest) { return latest.lot }
  lot = @first_uncut(latest, Int(latest.lot) + 1) else @first_uncut(latest, 1)
  u32(lot else return latest.lot)
}

fn History.first_uncut(self, latest: Notes, from: Int) -> Int? {
  for lot in from..=last_tray_lot {
    if not @has_cut(latest, lot) { return lot }
  }

  none
}

// Keeps track of what has been cut, as `lot` takes the latest's place.
pub fn History.turn_to(edit self, latest: Notes, lot: u32) {
  // The latest is below the start only if the ledger was lost, or an older page failed to save it.
  run = Run {
    from: min(@start, latest.lot),
    until: Int(latest.lot) + if latest.cut is none { 0 } else { 1 },
  }

  if run.from < run.until and lot != run.until { @earlier.push(run) }
  @start = if lot == run.until { run.from } else { lot }
}
