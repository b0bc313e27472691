// All that the page saves: the ledger, the season, and the histories of cut lots. The last two have
// records of their own, since a tab that still has an older page would drop them from the ledger.
// A move is made on the newest saved value, so a tab that's behind can't undo another's.
import json
import storage
import ./rules/design { Design }
import ./rules/history { Histories, History, LotRefusal }
import ./rules/ledger { Ledger }
import ./rules/lot_number { Typed }
import ./rules/notes { DealtStone, Move }
import ./rules/season { Refusal, Season, Step }

live ledger_slot = storage.slot("sapphire-ledger", Ledger())
pub live ledger = @ledger_slot.value

live season_slot = storage.slot("sapphire-season", Season())
pub live season = @season_slot.value

// If this can't be saved there's nothing to tell the player, since the ledger still has it.
const history_key = "sapphire-history"
live history_slot = storage.slot(history_key, Histories(), shows_notice: false)

// Makes a move on one of the tray's stones.
pub fn play(dealt: DealtStone, move: Move) {
  @ledger_slot.change(it => it.play(dealt, move))
  file_histories()
}

// Taking out a lot can change a history, and full storage mustn't save one of those without the
// other. So both go into the ledger, in one write, and only then is the history filed in its own
// record. Whichever write fails, what's saved is a game that the player had.
pub fn take_out(design: Design, typed: Typed) -> LotRefusal? {
  filed = read_filed_histories()
  @ledger_slot.change(it => {
    if it.take_out(design, typed, filed) is some(refusal) { fail refusal }
  }) catch refusal {
    return refusal
  }

  file_histories()
  none
}

// What's filed must never be ahead of the ledger that's saved. If there's no room for it now, the
// next move tries again.
fn file_histories() {
  histories = @ledger.unfiled else return
  if @ledger_slot.has_failed { return }
  @history_slot.set(histories)
  if not @history_slot.has_failed { @ledger_slot.change(it => it.note_filed(histories)) }
}

// Giving out a lot goes by storage itself. The slot may not have heard of another tab's cuts, and
// goes on showing what it failed to save.
fn read_filed_histories() -> Histories {
  text = Storage.get(:local, history_key) else return Histories()
  json.try_decode<Histories>(text) else Histories()
}

// This goes by the slot, since a live value can follow that and can't read storage. It may be out
// of date, so it's only good for noticing when to call `take_out`.
pub fn history_as_heard(design: Design) -> History { @ledger.history(design, @history_slot.value) }

// Takes a step on the season's stone, for no more than the price that was `shown`.
pub fn trade(dealt: DealtStone, step: Step, shown: Int) -> Refusal? {
  note_trading()
  @season_slot.change(it => it.play(dealt, step, shown))
}

// Goes on from the season's stone that this tab is showing.
pub fn move_on() {
  (design, lot) = (@season.design(), @season.lot())
  @season_slot.change(it => it.move_on(design, lot))
}

// Has the page open on the season next time, and not on one of the tray's stones.
pub fn note_trading() {
  if not @ledger.is_trading { @ledger_slot.change(it => it.note_trading()) }
}
