// The stone on the bench, and what the player has done to it.
import storage
import widgets/dialog
import widgets/toasts
import ./advice { doubt_about_cut }
import ./rules/compass { Compass }
import ./rules/design { Design }
import ./rules/evidence { SpeckId, missing_specks, specks_seen }
import ./rules/ledger { Ledger, Notes, replay }
import ./rules/plan { cut_at, expected_piece }
import ./rules/plane { Point }
import ./rules/saw { Cut }
import ./scene { Plan, Scene }

const first_cut = cut_at(20.0, 0.0)

pub live ledger = storage.slot("sapphire-ledger", Ledger {})

pub var lot = last_notes().lot
pub var game = replay(@ledger.value.current, last_notes())
var traced = Set.of(last_notes().traced)

pub var is_planning = false
pub var cut = first_cut

// The loupe, or the speck, that the pointer or the focus is on.
var considered: Compass? = none
pub var singled_out: SpeckId? = none
pub var aim: Point? = none

pub live is_examining = not @is_planning and not @game.is_cut()
pub live specks = specks_seen(@game, @traced)
pub live missing = missing_specks(@game)
pub live expected = expected_piece(@game.stone(), @cut, @game.marks)

// Until the first look, one loupe's light shows what a stone does to it.
live beam = if not @is_examining {
  none
} else if @game.looks.is_empty() and @considered is none {
  @game.views().first()
} else {
  @considered
}

pub live scene = Scene {
  stone: @game.stone(),
  beam: @beam,
  specks: @specks,
  singled_out: @singled_out,
  marks: @game.marks,
  missing: @missing,
  aim: @aim,
  plan: if @is_planning { Plan { cut: @cut, piece: @expected } } else { none },
  appraisal: @game.appraisal,
}

live notes = Notes {
  lot: @lot,
  looks: @game.looks,
  traced: @specks.filter(speck => speck.is_traced).map(speck => speck.id),
  marks: @game.marks,
  cut: @game.appraisal?.cut,
}

fn last_notes() -> Notes { @ledger.value.entry(@ledger.value.current).notes }

task keep_notes {
  restart on @game, @notes

  (latest_game, latest_notes) = (@game, @notes)
  @ledger.change(it => it.record(latest_game, latest_notes))
}

pub fn take_from_tray(design: Design) {
  waiting = @ledger.value.waiting(design)
  @lot = waiting.lot
  @game = replay(design, waiting)
  @traced = Set.of(waiting.traced)
  @cut = first_cut
  set_planning(false)
}

pub fn consider(view: Compass?) { @considered = view }

pub fn look(view: Compass) {
  @game.look(view)
  @considered = none
}

pub fn single_out(speck: SpeckId?) { @singled_out = speck }

pub fn toggle_trace(speck: SpeckId) {
  if @traced.has(speck) { _ = @traced.swap_remove(speck) } else { _ = @traced.add(speck) }
}

pub fn trace_view(view: Compass, is_traced: Bool) {
  for speck in @specks.filter(it => it.id.view == view and it.is_traced != is_traced) {
    toggle_trace(speck.id)
  }
}

pub fn aim_at(place: Point?) { @aim = place }

pub fn add_mark(place: Point) -> Bool {
  if @game.marks_left() == 0 {
    toasts.show("There's one mark for each flaw. Drag a mark to move it, or click it to lift it.")
  }

  @game.add_mark(place)
}

pub fn move_mark(index: Size, place: Point) { @game.move_mark(index, place) }

pub fn remove_mark(index: Size) { @game.remove_mark(index) }

pub fn set_planning(is_planning: Bool) {
  @is_planning = is_planning
  @considered = none
  @singled_out = none
  @aim = none

  // The button that was pressed is about to go, so the focus needs somewhere to be.
  if @is_examining { Window.focus("stone") }
}

pub fn set_cut(cut: Cut) { @cut = cut }

// The cut can't be undone, so this asks first if the marks give reason for doubt.
pub action make_cut() {
  skip if running

  planned = @cut
  if doubt_about_cut(@game, @specks, @missing.size, @expected) is some(doubt) {
    is_sure = await dialog.confirm(
      "Cut it anyway?",
      detail: doubt,
      accept: "Cut it",
      decline: "Not yet",
      is_destructive: true,
    )
    if not is_sure { return }
  }

  @game.cut(planned)
  set_planning(not @game.is_cut())
}
