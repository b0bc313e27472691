// Each move that the player can make on the stone that's on the bench. The rules decide whether
// it's allowed.
import widgets/toasts
import ./advice { doubt_about_cut }
import ./bench
import ./money { why_not_paid }
import ./pointing
import ./questions { confirm_cut, confirm_pass }
import ./rules/compass { Compass }
import ./rules/images { exactly }
import ./rules/notes { DealtStone, Move }
import ./rules/plane { Point, distance }
import ./rules/saw { Cut }
import ./rules/season { Step, check_fee }
import ./rules/specks { SpeckId }
import ./saves

fn play(dealt: DealtStone, move: Move, shown: Int? = none) {
  if bench.season is none { return saves.play(dealt, move) }
  trade(dealt, :move(move), shown else 0)
}

// A season charges no more for a step than the price that was shown for it.
fn trade(dealt: DealtStone, step: Step, shown: Int) {
  refusal = saves.trade(dealt, step, shown) else return
  toasts.show(why_not_paid(refusal), kind: :warning)
}

pub fn look(view: Compass) {
  play(bench.dealt, :look(view), shown: bench.look_fee)
  pointing.consider(none)
}

pub fn toggle_trace(speck: SpeckId) {
  play(bench.dealt, :trace([speck], not bench.notes.traced.has(speck)))
}

pub fn trace_view(view: Compass, is_traced: Bool) {
  in_view = bench.specks.map(speck => speck.id).filter(id => id.view == view)
  play(bench.dealt, :trace(in_view, is_traced))
}

pub fn add_mark(place: Point) -> Bool {
  if bench.game.marks_left() == 0 {
    toasts.show("There's one mark for each flaw. Drag a mark to move it, or click it to lift it.")
  }

  marks_before = bench.game.marks.size
  play(bench.dealt, :add_mark(place))
  bench.game.marks.size > marks_before
}

// A mark that snaps back to its crossing may differ by rounding, which mustn't end a check.
pub fn move_mark(index: Size, place: Point) {
  if bench.game.marks.get(index) is some(mark) and distance(mark, place) <= exactly { return }
  play(bench.dealt, :move_mark(index, place))
}

pub fn remove_mark(index: Size) { play(bench.dealt, :remove_mark(index)) }

pub fn buy_check() {
  trade(bench.dealt, :check, check_fee)

  // The button is about to be disabled, and what was paid for is on the stone.
  Window.focus("stone")
}

pub fn set_cut(cut: Cut) { play(bench.dealt, :plan(cut)) }

// The cut can't be undone, so this asks first if the marks give reason for doubt.
pub action make_cut() {
  skip if running

  // Another tab may bring out the next stone while the question is open.
  (dealt, planned, price) = (bench.dealt, bench.cut, bench.asking)
  if doubt_about_cut(bench.game, bench.specks, bench.check, bench.expected) is some(doubt) {
    if not await confirm_cut(doubt, price) { return }
  }

  play(dealt, :cut(planned), shown: price)
}

pub action pass_stone() {
  skip if running

  // Another tab may bring out the next stone while the question is open.
  dealt = bench.dealt
  if await confirm_pass(dealt.design) { trade(dealt, :pass, 0) }
}
