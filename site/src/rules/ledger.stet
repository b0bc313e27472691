// What's saved of the tray's stones: the notes on each design's latest lot, and its best results.
// Tabs share one ledger, so none has a game of its own that could disagree. The season and the
// histories of cut lots are saved beside it.
import json { Json }
import ./design { Design }
import ./history { Histories, History, LotRefusal }
import ./lot_number { Typed }
import ./notes { DealtStone, Move, Notes }
import ./saw { is_to_scale }

pub data Entry { notes: Notes = Notes {}, stars: Int = 0, price: Int = 0 } where 0 <= stars <= 3
pub Entry is Json

// The page opens on the `current` design, or on the season if that was played more lately.
pub type Ledger {
  pub readonly current: Design = :lozenge,
  pub readonly is_trading: Bool = false,
  entries: Map<Text, Entry> = Map(),
  // The histories are filed in a record of their own. But a change to one is saved here first, with
  // the lot that made it, so that a full storage can't take one of those without the other.
  pub readonly unfiled: Histories? = none,
}
  // This holds for every change, from any tab, however far behind it is.
  claim every method {
    every design: Design { carries_on(old @entry(design), @entry(design)) }
  }
  // Only take_out replaces a stone, and its claims say that one which was cut never comes back.
  claim every method except [take_out] {
    every design: Design { @entry(design).notes.lot == old @entry(design).notes.lot }
  }
  claim every method except [take_out, note_filed] { identical(@unfiled, old @unfiled) }

pub Ledger is Json

// What must never happen to a player's saved work on one design.
spec fn carries_on(was: Entry, now: Entry) -> Bool {
  is_rewarded = now.stars != was.stars or now.price != was.price
  is_same_stone = now.notes.lot == was.notes.lot

  // A best result is never lost, and one is only gained as a stone that was whole is cut.
  now.stars >= was.stars
    and now.price >= was.price
    and (not is_rewarded or (is_same_stone and was.notes.cut is none and now.notes.cut is not none))
    // A look is never taken back, and nothing changes on a stone that has been cut.
    and (not is_same_stone or every view in was.notes.looks { now.notes.looks.has(view) })
    and (not is_same_stone or was.notes.cut is none or identical(now, was))
    // A stone that has had a look leaves the bench only once it's cut.
    and (is_same_stone or was.notes.looks.is_empty() or was.notes.cut is not none)
    // What takes its place is never a season's stone.
    and (is_same_stone or 1 <= now.notes.lot <= 1_000_000)
}

pub fn Ledger.new() -> Ledger { Ledger {} }

pub fn Ledger.entry(self, design: Design) -> Entry { @entries.get(design.name) else Entry {} }

// Here and below, `filed` is what the histories' own record holds.
pub fn Ledger.history(self, design: Design, filed: Histories) -> History {
  (@unfiled else filed).get(design.name) else History()
}

pub fn Ledger.stars(self) -> Int { Design.all.sum(design => @entry(design).stars) }

// Makes a move on the stone that a tab is showing.
pub fn Ledger.play(edit self, dealt: DealtStone, move: Move) {
  claim identical(@entry(dealt.design), (old @entry(dealt.design)).after(dealt, move))
  claim every other: Design {
    other == dealt.design or identical(@entry(other), old @entry(other))
  }

  // A stone counts as cut from the move that cuts it, and no other lot's standing changes.
  claim every history: History {
    every lot: Int {
      history.has_cut(@entry(dealt.design).notes, lot)
        == (history.has_cut(old @entry(dealt.design).notes, lot)
          or (lot == @entry(dealt.design).notes.lot and @entry(dealt.design).notes.cut is not none))
    }
  }

  @current = dealt.design
  @is_trading = false
  @entries[dealt.design.name] = @entry(dealt.design).after(dealt, move)
}

fn Entry.after(self, dealt: DealtStone, move: Move) -> Entry {
  // The tab may be behind, so nothing happens if its stone has been cut or replaced since.
  spec is_in_play = @notes.lot == dealt.lot and @notes.cut is none
  claim if not is_in_play { identical(result, self) }
  claim carries_on(self, result)

  // The tray gains just what the certificate for the saved notes shows.
  claim if is_in_play and dealt.replay(result.notes).appraisal is some(it) {
    result.stars == max(@stars, it.stars()) and result.price == max(@price, it.price())
  } else {
    result.stars == @stars and result.price == @price
  }

  // An allowed look is saved, and so is a cut that makes two pieces.
  claim if is_in_play and move is :look(view) and dealt.replay(@notes).views().has(view) {
    result.notes.looks.has(view)
  }

  claim if is_in_play
      and move is :cut(cut)
      and is_to_scale(cut)
      and dealt.replay(@notes).is_split_by(cut) {
    identical(result.notes.cut, some(cut))
  }

  if @notes.lot != dealt.lot or @notes.cut is not none { return self }
  var notes = @notes
  notes.write(move, dealt.replay(@notes))
  appraisal = dealt.replay(notes).appraisal else return Entry { ..self, notes }
  Entry { notes, stars: max(@stars, appraisal.stars()), price: max(@price, appraisal.price()) }
}

// Takes the lot that was typed. If none was, takes the unfinished stone, or else the next lot.
pub fn Ledger.take_out(edit self, design: Design, typed: Typed, filed: Histories) -> LotRefusal? {
  spec was = old @entry(design).notes
  spec past = old @history(design, filed)

  // A lot is refused for just these reasons, and then nothing changes.
  claim (result is not none) == match typed {
    :blank => false
    :unreadable => true
    :lot(number) => number > 1_000_000
      or past.has_cut(was, number)
      or (number != was.lot and was.cut is none and was.looks.size > 0)
  }

  claim if result is not none { identical(self, old self) }
  claim if result is none and typed is :lot(number) { @entry(design).notes.lot == number }
  claim every other: Design {
    other == design
      or (identical(@entry(other), old @entry(other))
        and identical(@history(other, filed), old @history(other, filed)))
  }

  // A lot that was cut is never forgotten, and never comes back, even if only the ledger is saved.
  claim every lot: Int {
    @history(design, filed).has_cut(@entry(design).notes, lot) == past.has_cut(was, lot)
  }

  claim if @entry(design).notes.lot == was.lot {
    identical(@entry(design), old @entry(design))
  } else {
    identical(@entry(design).notes, Notes { lot: @entry(design).notes.lot })
      and not past.has_cut(was, @entry(design).notes.lot)
  }

  // With nothing typed, an unfinished stone waits, and a cut one is followed by the next lot up.
  claim if typed == :blank and not past.has_cut(was, was.lot) {
    @entry(design).notes.lot == was.lot
  }

  claim if typed == :blank and was.cut is not none {
    every lot in Int(was.lot) + 1..=1_000_000 {
      past.has_cut(was, lot) or was.lot < @entry(design).notes.lot <= lot
    }
  }

  latest = @entry(design).notes
  var history = @history(design, filed)
  lot = match typed {
    :unreadable => return :unreadable
    :blank => history.next_lot(latest)
    :lot(number) => {
      if history.refusal(latest, number) is some(refusal) { return refusal }
      u32(number)
    }
  }

  @current = design
  @is_trading = false
  if lot != latest.lot {
    history.turn_to(latest, lot)
    if history != @history(design, filed) {
      var histories = @unfiled else filed
      histories[design.name] = history
      @unfiled = histories
    }

    @entries.get_or_insert(design.name, Entry {}).notes = Notes { lot }
  }

  none
}

// The ledger lets go of the histories once their own record has them.
pub fn Ledger.note_filed(edit self, filed: Histories) {
  // Letting go loses nothing, even if another tab has left newer histories here meanwhile.
  claim every design: Design { @history(design, filed) == old @history(design, filed) }

  // Filing changes no history. Whatever their record held `before`, the same lots count as cut now
  // that it holds what was waiting here.
  claim every design: Design {
    every before: Histories {
      old @unfiled != filed or @history(design, filed) == old @history(design, before)
    }
  }

  // No stone or result is touched.
  claim identical(self, Ledger { ..old self, unfiled: @unfiled })

  if @unfiled == filed { @unfiled = none }
}

// This is all that a season writes here.
pub fn Ledger.note_trading(edit self) {
  claim every design: Design { identical(@entry(design), old @entry(design)) }

  @is_trading = true
}
