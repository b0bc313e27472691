// The stone on the bench, and what the player has done to it.
import ./rules/compass { Compass }
import ./rules/dealer { deal }
import ./rules/evidence { SpeckId, specks_seen }
import ./rules/game { Game }
import ./scene { Scene }

pub var game = Game(deal(:lozenge, 1))

var traced = Set<SpeckId>()

// The loupe, or the speck, that the pointer or the focus is on.
var considered: Compass? = none
pub var singled_out: SpeckId? = none

pub live specks = specks_seen(@game, @traced)

// Until the first look, one loupe's light shows what a stone does to it.
live beam = if @game.looks.is_empty() and @considered is none {
  @game.views().first()
} else {
  @considered
}

pub live scene = Scene {
  stone: @game.stone(),
  beam: @beam,
  specks: @specks,
  singled_out: @singled_out,
}

pub fn consider(view: Compass?) { @considered = view }

pub fn look(view: Compass) {
  @game.look(view)
  @considered = none
}

pub fn single_out(speck: SpeckId?) { @singled_out = speck }

pub fn toggle_trace(speck: SpeckId) {
  if @traced.has(speck) { _ = @traced.swap_remove(speck) } else { _ = @traced.add(speck) }
}

pub fn trace_view(view: Compass, is_traced: Bool) {
  for speck in @specks.filter(it => it.id.view == view and it.is_traced != is_traced) {
    toggle_trace(speck.id)
  }
}
