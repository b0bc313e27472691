// The stone on the bench, and what the player has done to it. The game is replayed from the ledger
// or the season, so it shows every tab's moves.
import widgets/dialog
import widgets/toasts
import ./advice { doubt_about_cut }
import ./money { dollars, why_not_paid }
import ./rules/compass { Compass }
import ./rules/design { Design }
import ./rules/evidence { Check, check_marks }
import ./rules/history { LotRefusal }
import ./rules/images { exactly }
import ./rules/lot_number { Typed }
import ./rules/notes { DealtStone, Move }
import ./rules/plan { cut_at, expected_piece, tidied }
import ./rules/plane { Point, distance }
import ./rules/saw { Cut }
import ./rules/season { Season, Step, asking_price, check_fee }
import ./rules/specks { SpeckId, specks_seen }
import ./saves
import ./scene { Plan, Scene }

const first_cut = cut_at(20.0, 0.0)

// Tabs may be on different designs, or on the season.
var tray_design = saves.ledger.current
var is_trading = saves.ledger.is_trading

// This is none while one of the tray's stones is on the bench.
pub live season: Season? = if @is_trading { saves.season } else { none }

live design = @season?.design() else @tray_design
live notes = @season?.trade.notes else saves.ledger.entry(@design).notes
pub live lot = @notes.lot
live dealt = DealtStone(@design, @lot)

pub live game = if @season is some(season) {
  season.trade.game(@dealt)
} else {
  @dealt.replay(@notes)
}

// The prices that are shown. The tray's stones have none.
pub live asking = @season.map(_ => asking_price(@game))
pub live look_fee = @season?.trade.next_look_fee()

// Why the purse can't buy the stone on the bench, if it can't.
pub live shortfall = if @asking is some(price) { @season?.shortfall(price) } else { none }

// The saw is put away once its stone is cut, passed or replaced, whichever tab does that.
var stone_at_saw: (Design, u32)? = none
pub live is_planning = @stone_at_saw == some((@design, @lot)) and not @game.is_over()

// A lot that gave way may come back, and the saw mustn't come back with it.
task put_saw_away {
  run while @stone_at_saw is not none and not @is_planning

  @stone_at_saw = none
}

// A plan that was saved by hand may not be to scale until it's tidied.
pub live cut = tidied(@notes.plan else first_cut)

// The loupe, or the speck, that the pointer or the focus is on.
var considered: Compass? = none
pub var singled_out: SpeckId? = none
pub var aim: Point? = none

pub live is_examining = not @is_planning and not @game.is_over()
pub live specks = specks_seen(@game, Set.of(@notes.traced))

// A check is free on the tray's stones. Nothing else on the page judges a mark.
pub live check: Check? = if @season is some(season) {
  season.trade.check(@game)
} else {
  check_marks(@game)
}

pub live expected = expected_piece(@game.stone(), @cut, @game.marks)

// Until the first look, one loupe's light shows what a stone does to it.
live beam = if not @is_examining {
  none
} else if @game.looks.is_empty() and @considered is none {
  @game.views().first()
} else {
  @considered
}

pub live scene = Scene {
  stone: @game.stone(),
  beam: @beam,
  specks: @specks,
  singled_out: @singled_out,
  marks: @game.marks,
  check: @check else Check { missing: [], verdicts: [] },
  aim: @aim,
  plan: if @is_planning { Plan { cut: @cut, piece: @expected } } else { none },
  appraisal: @game.appraisal,
  forgone: @game.forgone,
}

fn play(dealt: DealtStone, move: Move, shown: Int? = none) {
  if @is_trading { trade(dealt, :move(move), shown else 0) } else { saves.play(dealt, move) }
}

// A season charges no more for a step than the price that was shown for it.
fn trade(dealt: DealtStone, step: Step, shown: Int) {
  refusal = saves.trade(dealt, step, shown) else return
  toasts.show(why_not_paid(refusal), kind: :warning)
}

pub fn take_from_tray(design: Design, typed: Typed = :blank) -> ignorable LotRefusal? {
  if saves.take_out(design, typed) is some(refusal) { return refusal }
  @tray_design = design
  @is_trading = false
  set_planning(false)
  none
}

// Puts the season's stone on the bench.
pub fn take_up_season() {
  saves.note_trading()
  @is_trading = true
  set_planning(false)
}

// Goes on to the season's next stone, or to the next season.
pub fn move_on() {
  saves.move_on()
  take_up_season()
}

// Notes that were written by hand may have a cut that can't be made, and no move can follow it. A
// tab from before lots could be typed may bring out one that has been cut already.
task pass_over_spoiled_lot {
  run while not @is_trading
    and saves.history_as_heard(@design).has_cut(@notes, @lot)
    and not @game.is_cut()

  take_from_tray(@design)
}

pub fn consider(view: Compass?) { @considered = view }

pub fn look(view: Compass) {
  play(@dealt, :look(view), shown: @look_fee)
  @considered = none
}

pub fn single_out(speck: SpeckId?) { @singled_out = speck }

pub fn toggle_trace(speck: SpeckId) { play(@dealt, :trace([speck], not @notes.traced.has(speck))) }

pub fn trace_view(view: Compass, is_traced: Bool) {
  play(@dealt, :trace(@specks.map(speck => speck.id).filter(id => id.view == view), is_traced))
}

pub fn aim_at(place: Point?) { @aim = place }

pub fn add_mark(place: Point) -> Bool {
  if @game.marks_left() == 0 {
    toasts.show("There's one mark for each flaw. Drag a mark to move it, or click it to lift it.")
  }

  marks_before = @game.marks.size
  play(@dealt, :add_mark(place))
  @game.marks.size > marks_before
}

// A mark that snaps back to its crossing may differ by rounding, which mustn't end a check.
pub fn move_mark(index: Size, place: Point) {
  if @game.marks.get(index) is some(mark) and distance(mark, place) <= exactly { return }
  play(@dealt, :move_mark(index, place))
}

pub fn remove_mark(index: Size) { play(@dealt, :remove_mark(index)) }

pub fn buy_check() {
  trade(@dealt, :check, check_fee)

  // The button is about to be disabled, and what was paid for is on the stone.
  Window.focus("stone")
}

pub fn set_planning(is_planning: Bool) {
  @stone_at_saw = if is_planning { (@design, @lot) } else { none }
  @considered = none
  @singled_out = none
  @aim = none

  // The button that was pressed is about to go, so the focus needs somewhere to be.
  if @is_examining { Window.focus("stone") }
}

pub fn set_cut(cut: Cut) { play(@dealt, :plan(cut)) }

// The cut can't be undone, so this asks first if the marks give reason for doubt.
pub action make_cut() {
  skip if running

  // Another tab may bring out the next stone while the question is open.
  (stone, planned, price) = (@dealt, @cut, @asking)
  if doubt_about_cut(@game, @specks, @check, @expected) is some(doubt) {
    is_sure = await dialog.confirm(
      "Cut it anyway?",
      detail: if price is some(it) {
        "{doubt} Cutting buys the stone for {dollars(it)}."
      } else {
        doubt
      },
      accept: "Cut it",
      decline: "Not yet",
      is_destructive: true,
    )
    if not is_sure { return }
  }

  play(stone, :cut(planned), shown: price)
}

pub action pass_stone() {
  skip if running

  // Another tab may bring out the next stone while the question is open.
  stone = @dealt
  is_sure = await dialog.confirm(
    "Pass on this {stone.design.title}?",
    detail: "Passing is free, but fees aren't refunded, and the stone won't come back.",
    accept: "Pass on it",
    decline: "Not yet",
    is_destructive: true,
  )
  if is_sure { trade(stone, :pass, 0) }
}
