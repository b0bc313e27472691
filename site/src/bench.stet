// The stone on the bench, and what the player has done to it.
import ./rules/compass { Compass }
import ./rules/dealer { deal }
import ./rules/game { Game }
import ./scene { Scene }

pub var game = Game(deal(:lozenge, 1))

// The loupe that the pointer or the focus is on.
var considered: Compass? = none

pub live specks = @game.looks.flat_map(view => @game.seen_from(view))

// Until the first look, one loupe's light shows what a stone does to it.
live beam = if @game.looks.is_empty() and @considered is none {
  @game.views().first()
} else {
  @considered
}

pub live scene = Scene { stone: @game.stone(), beam: @beam, specks: @specks }

pub fn consider(view: Compass?) { @considered = view }

pub fn look(view: Compass) {
  @game.look(view)
  @considered = none
}
