// A season: eight stones that are traded from one purse. Every tab makes its moves on this one
// record. The purse isn't kept, but is added up from what was done, so nothing can count twice.
import json { Json }
import ./appraisal { price_of, weight_of }
import ./compass { Compass }
import ./design { Design }
import ./evidence { Check, check_marks }
import ./game { Game }
import ./lot_number { last_tray_lot }
import ./notes { DealtStone, Move, Notes }
import ./saw { is_to_scale }

// The claims in this file spell out README.md's numbers, so that a slip in a constant is caught.

pub const opening_purse = 30_000

// Each look at a stone costs this much more than the last.
pub const first_look_fee = 300

pub const check_fee = 250

// In dollars. It's found from the Game's public side, so it can't give a flaw away.
pub fn asking_price(game: Game) -> Int {
  spec whole = price_of(weight_of(game.stone()))
  claim result * (game.flaw_count() + 2) <= whole < (result + 1) * (game.flaw_count() + 2)

  price_of(weight_of(game.stone())) / (game.flaw_count() + 2)
}

// The work on one stone, and its money. The cost and the sale are written down as it's cut, so
// that the purse can be added up without dealing the stone again.
pub data Trade {
  notes: Notes,
  checks: u32 = 0,
  // Whether the last check still stands.
  is_checked: Bool = false,
  is_passed: Bool = false,
  cost: u32 = 0,
  sale: u32 = 0,
}

pub Trade is Json

pub fn Trade.is_settled(self) -> Bool { @is_passed or @notes.cut is not none }

pub fn Trade.next_look_fee(self) -> Int {
  claim result == 300 * (@notes.looks.size + 1)

  first_look_fee * (@notes.looks.size + 1)
}

pub fn Trade.fees(self) -> Int {
  claim result == fees_for(self)

  looks = @notes.looks.size
  first_look_fee / 2 * looks * (looks + 1) + check_fee * Int(@checks)
}

// A loss is negative.
pub fn Trade.gain(self) -> Int { Int(@sale) - @cost - @fees() }

// A saved cut that can't be made, as after an edit by hand, is shown as a pass.
pub fn Trade.game(self, dealt: DealtStone) -> Game {
  // The flaws are given out only once the stone is cut or passed, and specks only for paid looks.
  claim result.is_over() == @is_settled()
  claim every view: Compass { not result.looks.has(view) or @notes.looks.has(view) }

  var game = dealt.replay(@notes)
  if @is_settled() { game.pass() }
  game
}

pub fn Trade.can_check(self) -> Bool {
  not @is_checked and not @notes.looks.is_empty() and not @notes.marks.is_empty()
}

// The marks are judged only while a check stands.
pub fn Trade.check(self, game: Game) -> Check? {
  claim (result is not none) == @is_checked

  if @is_checked { check_marks(game) } else { none }
}

pub type Step = move(Move) | check | pass

// What a step costs. One that the game doesn't allow does nothing, and so is free.
spec fn price_for(step: Step, trade: Trade, dealt: DealtStone) -> Int {
  (notes, game) = (trade.notes, dealt.replay(trade.notes))
  match step {
    :move(:look(view)) if game.views().has(view) and not notes.looks.has(view) =>
      300 * (notes.looks.size + 1)
    :move(:cut(cut)) if is_to_scale(cut) and game.is_split_by(cut) => asking_price(game)
    :check if notes.looks.size > 0 and notes.marks.size > 0 and not trade.is_checked => 250
    else => 0
  }
}

// The player gets what the step is for, if it's allowed.
spec fn delivers(step: Step, was: Trade, now: Trade, dealt: DealtStone) -> Bool {
  game = dealt.replay(was.notes)
  match step {
    :move(:look(view)) => not game.views().has(view) or now.notes.looks.has(view)
    :move(:cut(cut)) =>
      not (is_to_scale(cut) and game.is_split_by(cut)) or identical(now.notes.cut, some(cut))
    :move(_) => not now.is_settled()
    :check =>
      now.is_checked == (was.is_checked or (was.notes.looks.size > 0 and was.notes.marks.size > 0))
    :pass => now.is_passed and now.notes.cut is none
  }
}

// What must never happen to the work on one stone. No look or fee is taken back, and a check stands
// only for the very looks and marks that it was bought for.
spec fn follows(was: Trade, now: Trade) -> Bool {
  is_same_evidence = now.notes.looks == was.notes.looks
    and (now.notes.marks == was.notes.marks or identical(now.notes.marks, was.notes.marks))
  now.notes.lot == was.notes.lot
    and (every view in was.notes.looks { now.notes.looks.has(view) })
    and fees_for(now) >= fees_for(was)
    and (not now.is_checked
      or now.checks == was.checks + 1
      or (was.is_checked and is_same_evidence))
}

// What a step would make of this trade, if the purse allowed it.
fn Trade.after(self, dealt: DealtStone, step: Step) -> Trade {
  proved require not @is_settled() and @cost == 0 and @sale == 0
  claim fees_for(result) + result.cost == fees_for(self) + price_for(step, self, dealt)
  claim result.notes.cut is not none or (result.cost == 0 and result.sale == 0)
  claim delivers(step, self, result, dealt)
  claim follows(self, result)
  claim if result.notes.cut is not none {
    dealt.replay(result.notes).appraisal is some(it) and result.sale == it.price()
  }

  match step {
    :move(move) => @after_move(dealt, move)
    :pass => Trade { ..self, is_passed: true }
    :check => if @can_check() {
      Trade { ..self, checks: @checks + 1, is_checked: true }
    } else {
      self
    }
  }
}

fn Trade.after_move(self, dealt: DealtStone, move: Move) -> Trade {
  proved require not @is_settled() and @cost == 0 and @sale == 0
  claim fees_for(result) + result.cost == fees_for(self) + price_for(:move(move), self, dealt)

  var trade = self
  trade.notes.write(move, dealt.replay(@notes))
  if trade.notes.looks != @notes.looks or trade.notes.marks != @notes.marks {
    trade.is_checked = false
  }

  game = dealt.replay(trade.notes)
  appraisal = game.appraisal else return trade
  Trade { ..trade, cost: u32(asking_price(game)), sale: u32(appraisal.price()) }
}

// `dearer` is for a tab that's behind, and showed less than the price.
pub type Refusal = dearer(price: Int) | too_poor(price: Int, purse: Int)

// `trade` is the stone on the bench, which stays there once it's settled until the player moves on.
pub type Season {
  pub readonly earlier: List<Trade> = [],
  pub readonly trade: Trade = Trade { notes: Notes { lot: last_tray_lot + 1 } },
  earlier_best: Int? = none,
}
  claim @earlier.size < 8 and @trade.notes.lot > 1_000_000
  claim @trade.notes.cut is not none or (@trade.cost == 0 and @trade.sale == 0)
  claim purse_after(@earlier, @trade) >= 0
  // These hold for every change, from any tab, however far behind it is.
  claim every method { carries_on(old self, self) }
  claim every method {
    if old @best() is some(was) { @best() is some(now) and now >= was }
  }
  claim every method {
    @best() == old @best() or (@is_finished() and @best() == @purse())
  }

pub Season is Json

// Nothing changes on a stone that's cut or passed. It leaves the bench only then, for a fresh one,
// and never comes back. Its money stays in the purse until the season is over.
spec fn carries_on(was: Season, now: Season) -> Bool {
  if now.lot() == was.lot() and now.earlier.size == was.earlier.size {
    return identical(now.earlier, was.earlier)
      and (identical(now.trade, was.trade)
        or (not was.trade.is_settled() and follows(was.trade, now.trade)))
  }

  was.trade.is_settled()
    and identical(now.trade, Trade { notes: Notes { lot: now.lot() } })
    and if was.earlier.size < 7 {
      now.lot() == was.lot() and identical(now.earlier, was.earlier + [was.trade])
    } else {
      now.lot() == was.lot() + 1 and now.earlier.is_empty()
    }
}

// The purse is $30,000 plus sales, less fees and stones bought.
spec fn purse_after(earlier: [Trade], trade: Trade) -> Int {
  30_000
    + earlier.sum(it => it.sale - it.cost - fees_for(it))
    + trade.sale
    - trade.cost
    - fees_for(trade)
}

// The looks come to $300 + $600 + $900 and so on, and each check is $250.
spec fn fees_for(trade: Trade) -> Int {
  150 * trade.notes.looks.size * (trade.notes.looks.size + 1) + 250 * trade.checks
}

pub fn Season.new() -> Season { Season {} }

pub fn Season.lot(self) -> u32 { @trade.notes.lot }

pub fn Season.number(self) -> Int { Int(@lot()) - last_tray_lot }

pub fn Season.design(self) -> Design { Design.all[@earlier.size] }

pub fn Season.purse(self) -> Int {
  claim result == purse_after(@earlier, @trade) and result >= 0

  opening_purse + @earlier.sum(trade => trade.gain()) + @trade.gain()
}

pub fn Season.is_finished(self) -> Bool {
  @earlier.size + 1 == Design.all.size and @trade.is_settled()
}

// The best final purse, of this season or an earlier one.
pub fn Season.best(self) -> Int? {
  claim if @is_finished() { result is some(best) and best >= @purse() }

  if not @is_finished() { return @earlier_best }
  max(@purse(), @earlier_best else 0)
}

pub fn Season.shortfall(self, price: Int) -> Refusal? {
  if price > @purse() { :too_poor(price, @purse()) } else { none }
}

// Takes a step on the stone that a tab is showing, where its price was given as `shown`.
pub fn Season.play(edit self, dealt: DealtStone, step: Step, shown: Int) -> Refusal? {
  spec was = old self

  // The tab may be behind, so nothing happens if its stone has been cut or passed since.
  spec is_in_play =
    dealt.design == was.design() and dealt.lot == was.lot() and not was.trade.is_settled()
  spec due = price_for(step, was.trade, dealt)
  claim (result is not none) == (is_in_play and (due > shown or due > was.purse()))
  claim if is_in_play and result is none {
    @purse() == was.purse() - due + @trade.sale and delivers(step, was.trade, @trade, dealt)
  } else {
    identical(self, was)
  }

  // The sale is just what the certificate shows.
  claim if is_in_play and @trade.notes.cut is not none {
    dealt.replay(@trade.notes).appraisal is some(it) and @trade.sale == it.price()
  }

  // The player is never charged more than they were told.
  claim was.purse() - @purse() <= max(shown, 0)

  if dealt.design != @design() or dealt.lot != @lot() or @trade.is_settled() { return none }
  trade = @trade.after(dealt, step)
  price = trade.fees() - @trade.fees() + trade.cost - @trade.cost
  if price > shown { return :dearer(price) }
  if @shortfall(price) is some(refusal) { return refusal }
  @trade = trade
  none
}

// Goes on from the stone that a tab is showing, if that's settled. After the eighth comes the next
// season.
pub fn Season.move_on(edit self, design: Design, lot: u32) {
  spec was = old self
  claim if design == was.design() and lot == was.lot() and was.trade.is_settled() {
    lot == u32.max_value() or not @trade.is_settled()
  } else {
    identical(self, was)
  }

  claim @purse() == if @lot() == was.lot() { was.purse() } else { 30_000 }
  claim @best() == was.best()

  if design != @design() or lot != @lot() or not @trade.is_settled() { return }
  if not @is_finished() {
    @earlier.push(replace(edit @trade, Trade { notes: Notes { lot } }))
  } else if lot.checked_add(1) is some(next) {
    @earlier_best = @best()
    @earlier = []
    @trade = Trade { notes: Notes { lot: next } }
  }
}
