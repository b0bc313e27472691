// Which stone is on this tab's bench, whether the saw is out, and all that follows from those. The
// game is replayed from the saved ledger or season, so it shows every tab's moves.
import ./pointing
import ./rules/design { Design }
import ./rules/evidence { Check, check_marks }
import ./rules/history { LotRefusal }
import ./rules/lot_number { Typed }
import ./rules/notes { DealtStone }
import ./rules/plan { cut_at, expected_piece, tidied }
import ./rules/season { Season, asking_price }
import ./rules/specks { specks_seen }
import ./saves
import ./scene { Plan, Scene }

const first_cut = cut_at(20.0, 0.0)

// Tabs may be on different designs, or on the season.
var tray_design = saves.ledger.current
var is_trading = saves.ledger.is_trading

// This is none while one of the tray's stones is on the bench.
pub live season: Season? = if @is_trading { saves.season } else { none }

live design = @season?.design() else @tray_design
pub live notes = @season?.trade.notes else saves.ledger.entry(@design).notes
pub live lot = @notes.lot
pub live dealt = DealtStone(@design, @lot)

pub live game = if @season is some(season) {
  season.trade.game(@dealt)
} else {
  @dealt.replay(@notes)
}

// The prices that are shown. The tray's stones have none.
pub live asking = @season.map(_ => asking_price(@game))
pub live look_fee = @season?.trade.next_look_fee()

// Why the purse can't buy the stone on the bench, if it can't.
pub live shortfall = if @asking is some(price) { @season?.shortfall(price) } else { none }

// The saw is put away once its stone is cut, passed or replaced, whichever tab does that.
var stone_at_saw: (Design, u32)? = none
pub live is_planning = @stone_at_saw == some((@design, @lot)) and not @game.is_over()

// A plan that was saved by hand may not be to scale until it's tidied.
pub live cut = tidied(@notes.plan else first_cut)

pub live is_examining = not @is_planning and not @game.is_over()
pub live specks = specks_seen(@game, Set.of(@notes.traced))

// A check is free on the tray's stones. Nothing else on the page judges a mark.
pub live check: Check? = if @season is some(season) {
  season.trade.check(@game)
} else {
  check_marks(@game)
}

pub live expected = expected_piece(@game.stone(), @cut, @game.marks)

// Until the first look, one loupe's light shows what a stone does to it.
live beam = if not @is_examining {
  none
} else if @game.looks.is_empty() and pointing.considered is none {
  @game.views().first()
} else {
  pointing.considered
}

pub live scene = Scene {
  stone: @game.stone(),
  beam: @beam,
  specks: @specks,
  singled_out: pointing.singled_out,
  marks: @game.marks,
  check: @check else Check { missing: [], verdicts: [] },
  aim: pointing.aim,
  plan: if @is_planning { Plan { cut: @cut, piece: @expected } } else { none },
  appraisal: @game.appraisal,
  forgone: @game.forgone,
}

// Takes the saw out, or puts it away.
pub fn set_planning(is_planning: Bool) {
  @stone_at_saw = if is_planning { (@design, @lot) } else { none }
  pointing.clear()

  // The button that was pressed is about to go, so the focus needs somewhere to be.
  if @is_examining { Window.focus("stone") }
}

// A lot that gave way may come back, and the saw mustn't come back with it.
task put_saw_away {
  run while @stone_at_saw is not none and not @is_planning

  @stone_at_saw = none
}

// Puts one of the tray's stones on the bench, unless its lot is refused.
pub fn take_from_tray(design: Design, typed: Typed = :blank) -> ignorable LotRefusal? {
  if saves.take_out(design, typed) is some(refusal) { return refusal }
  @tray_design = design
  @is_trading = false
  set_planning(false)
  none
}

// Puts the season's stone on the bench.
pub fn take_up_season() {
  saves.note_trading()
  @is_trading = true
  set_planning(false)
}

// Goes on to the season's next stone, or to the next season.
pub fn move_on() {
  saves.move_on()
  take_up_season()
}

// Notes that were written by hand may have a cut that can't be made, and no move can follow it. A
// tab from before lots could be typed may bring out one that has been cut already.
task pass_over_spoiled_lot {
  run while not @is_trading
    and saves.history_as_heard(@design).has_cut(@notes, @lot)
    and not @game.is_cut()

  take_from_tray(@design)
}
