// What's kept between visits: the work on each design's latest stone, and the best results.
import json { Json }
import ./compass { Compass }
import ./dealer { deal }
import ./design { Design }
import ./evidence { SpeckId }
import ./game { Game }
import ./plane { Point }
import ./saw { Cut }

// Only the player's own moves are saved. The stone is dealt again from its lot number.
pub data Notes {
  lot: u32 = 1,
  looks: List<Compass> = [],
  traced: List<SpeckId> = [],
  marks: List<Point> = [],
  cut: Cut? = none,
}

pub Notes is Json

pub data Entry { notes: Notes = Notes {}, stars: Int = 0, price: Int = 0 } where 0 <= stars <= 3
pub Entry is Json

pub data Ledger { current: Design = :lozenge, entries: Map<Text, Entry> = Map() }
pub Ledger is Json

pub fn Ledger.entry(self, design: Design) -> Entry { @entries.get(design.name) else Entry {} }

pub fn Ledger.stars(self) -> Int { Design.all.sum(design => @entry(design).stars) }

// Writes down the state of a game, whose moves are `notes`.
pub fn Ledger.record(edit self, game: Game, notes: Notes) {
  @current = game.design()
  edit entry = @entries.get_or_insert(game.design().name, Entry {})
  entry.update(notes, game.appraisal?.stars() else 0, game.appraisal?.price() else 0)
}

// The notes may come from a tab that has been left behind, so older ones are ignored.
fn Entry.update(edit self, notes: Notes, stars: Int, price: Int) {
  require 0 <= stars <= 3

  // A best result is never lost, and a stone that has been cut is never whole again.
  claim @stars == max(old @stars, stars) and @price == max(old @price, price)
  claim @notes.lot >= old @notes.lot
  claim if old @notes.cut is not none and @notes.lot == old @notes.lot {
    identical(@notes, old @notes)
  }

  @stars = max(@stars, stars)
  @price = max(@price, price)
  if notes.lot > @notes.lot or (notes.lot == @notes.lot and @notes.cut is none) { @notes = notes }
}

// The stone that's waiting in the tray: the unfinished one, or else the next lot.
pub fn Ledger.waiting(self, design: Design) -> Notes {
  notes = @entry(design).notes
  if notes.cut is none { notes } else { Notes { lot: notes.lot.checked_add(1) else 1 } }
}

// The moves go through the game's own rules, so notes that were tampered with can't break those.
pub fn replay(design: Design, notes: Notes) -> Game {
  var game = Game(deal(design, notes.lot))
  for view in notes.looks { game.look(view) }
  for mark in notes.marks { _ = game.add_mark(mark) }
  if notes.cut is some(cut) and cut.normal.length().is_near(1.0, 1e-9) { game.cut(cut) }
  game
}
