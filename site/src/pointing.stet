// What the pointer or the focus is on. None of it is saved.
import ./rules/compass { Compass }
import ./rules/plane { Point }
import ./rules/specks { SpeckId }

// This loupe's light is shown, before its look is taken.
pub var considered: Compass? = none
pub var singled_out: SpeckId? = none

// This is where a mark would go.
pub var aim: Point? = none

pub fn consider(view: Compass?) { @considered = view }

pub fn single_out(speck: SpeckId?) { @singled_out = speck }

pub fn aim_at(place: Point?) { @aim = place }

pub fn clear() {
  @considered = none
  @singled_out = none
  @aim = none
}
