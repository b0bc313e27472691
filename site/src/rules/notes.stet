// The player's moves on one stone, whether it's the tray's or a season's. Moves are written down as
// notes, and notes are replayed on the stone to make a Game.
import json { Json }
import ./compass { Compass }
import ./dealer { deal }
import ./design { Design }
import ./game { Game }
import ./plane { Point }
import ./puzzle { Puzzle }
import ./saw { Cut, is_to_scale }
import ./specks { SpeckId }

pub type Move =
  | look(Compass)
  | trace(specks: List<SpeckId>, is_traced: Bool)
  | add_mark(Point)
  | move_mark(index: Size, place: Point)
  | remove_mark(index: Size)
  | plan(Cut)
  | cut(Cut)

// Only the player's own moves are saved. The stone is dealt again from its lot number.
pub data Notes {
  lot: u32 = 1,
  looks: List<Compass> = [],
  traced: List<SpeckId> = [],
  marks: List<Point> = [],
  plan: Cut? = none,
  cut: Cut? = none,
}

pub Notes is Json

// Writes down a move, if the game allows it.
pub fn Notes.write(edit self, move: Move, take game: Game) {
  match move {
    :look(view) => if game.views().has(view) and not @looks.has(view) { @looks.push(view) }
    :trace(specks, is_traced) => {
      @traced.retain(speck => not specks.has(speck))
      if is_traced { @traced.extend(specks) }
    }
    :add_mark(place) => _ = game.add_mark(place)
    :move_mark(index, place) => game.move_mark(index, place)
    :remove_mark(index) => game.remove_mark(index)
    :plan(cut) => if is_to_scale(cut) and cut.offset.is_finite() { @plan = cut }
    :cut(cut) => if is_to_scale(cut) and game.is_split_by(cut) { @cut = cut }
  }

  @marks = game.marks
}

// The stone that a design and a lot number stand for. Dealing is slow and replaying is quick, so a
// tab keeps this.
pub type DealtStone { pub readonly design: Design, pub readonly lot: u32, puzzle: Puzzle }

pub fn DealtStone.new(design: Design, lot: u32) -> DealtStone {
  DealtStone { design, lot, puzzle: deal(design, lot) }
}

// The moves go through the game's own rules, so notes that were tampered with can't break those.
pub fn DealtStone.replay(self, notes: Notes) -> Game {
  // Every allowed look that was saved is counted, and no other. The only cut is the saved one.
  claim every view: Compass {
    result.looks.has(view) == (notes.looks.has(view) and @puzzle.views.has(view))
  }

  claim result.views() == @puzzle.views
  claim identical(result.stone(), @puzzle.stone) and result.design() == @puzzle.design
  claim result.forgone is none
  claim result.is_cut() == (notes.cut is some(cut) and is_to_scale(cut) and result.is_split_by(cut))
  claim if result.appraisal is some(it) {
    identical(it.puzzle, @puzzle) and identical(some(it.cut), notes.cut)
  }

  var game = Game(@puzzle)
  for view in notes.looks { game.look(view) }
  for mark in notes.marks { _ = game.add_mark(mark) }
  if notes.cut is some(cut) and is_to_scale(cut) { game.cut(cut) }
  game
}
