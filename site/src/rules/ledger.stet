// What's kept between visits: the work on each design's latest stone, and the best results. Every
// tab makes its moves on this one record, so none has a game of its own that could disagree.
import json { Json }
import ./compass { Compass }
import ./dealer { deal }
import ./design { Design }
import ./evidence { SpeckId }
import ./game { Game }
import ./plane { Point }
import ./puzzle { Puzzle }
import ./saw { Cut }

// Only the player's own moves are saved. The stone is dealt again from its lot number.
pub data Notes {
  lot: u32 = 1,
  looks: List<Compass> = [],
  traced: List<SpeckId> = [],
  marks: List<Point> = [],
  cut: Cut? = none,
}

pub Notes is Json

// One stone as it was dealt. Dealing is slow and replaying is quick, so a tab keeps this.
pub type Lot { pub readonly design: Design, pub readonly number: u32, puzzle: Puzzle }

pub fn Lot.new(design: Design, number: u32) -> Lot {
  Lot { design, number, puzzle: deal(design, number) }
}

// The moves go through the game's own rules, so notes that were tampered with can't break those.
pub fn Lot.replay(self, notes: Notes) -> Game {
  var game = Game(@puzzle)
  for view in notes.looks { game.look(view) }
  for mark in notes.marks { _ = game.add_mark(mark) }
  if notes.cut is some(cut) and is_to_scale(cut) { game.cut(cut) }
  game
}

// With a normal of any other length, a flaw's distance from the saw would be measured wrongly.
fn is_to_scale(cut: Cut) -> Bool { cut.normal.length().is_near(1.0, 1e-9) }

pub type Move =
  | look(Compass)
  | trace(specks: List<SpeckId>, is_traced: Bool)
  | add_mark(Point)
  | move_mark(index: Size, place: Point)
  | remove_mark(index: Size)
  | cut(Cut)

pub data Entry { notes: Notes = Notes {}, stars: Int = 0, price: Int = 0 } where 0 <= stars <= 3
pub Entry is Json

pub type Ledger { pub readonly current: Design = :lozenge, entries: Map<Text, Entry> = Map() }
pub Ledger is Json

pub fn Ledger.new() -> Ledger { Ledger {} }

pub fn Ledger.entry(self, design: Design) -> Entry { @entries.get(design.name) else Entry {} }

pub fn Ledger.stars(self) -> Int { Design.all.sum(design => @entry(design).stars) }

// Makes a move on the stone that a tab is showing. The tab may be behind, so nothing happens if
// that stone has been cut since.
pub fn Ledger.play(edit self, lot: Lot, move: Move) {
  @current = lot.design
  edit entry = @entries.get_or_insert(lot.design.name, Entry {})
  if entry.notes.lot != lot.number or entry.notes.cut is not none { return }
  entry.notes.write(move, lot.replay(entry.notes))
  if entry.notes.cut is not none and lot.replay(entry.notes).appraisal is some(appraisal) {
    entry.stars = max(entry.stars, appraisal.stars())
    entry.price = max(entry.price, appraisal.price())
  }
}

// Writes down a move, if the game allows it.
fn Notes.write(edit self, move: Move, take game: Game) {
  match move {
    :look(view) => if game.views().has(view) and not @looks.has(view) { @looks.push(view) }
    :trace(specks, is_traced) => {
      @traced.retain(speck => not specks.has(speck))
      if is_traced { @traced.extend(specks) }
    }
    :add_mark(place) => _ = game.add_mark(place)
    :move_mark(index, place) => game.move_mark(index, place)
    :remove_mark(index) => game.remove_mark(index)
    :cut(cut) => if is_to_scale(cut) and game.is_split_by(cut) { @cut = cut }
  }

  @marks = game.marks
}

// Takes the stone that's waiting in the tray: the unfinished one, or else the next lot.
pub fn Ledger.take_out(edit self, design: Design) {
  @current = design
  edit entry = @entries.get_or_insert(design.name, Entry {})
  if entry.notes.cut is not none and entry.notes.lot.checked_add(1) is some(lot) {
    entry.notes = Notes { lot }
  }
}
