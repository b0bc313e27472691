import ./plane { point }
import ./saw { Cut }
import ./shapes { upright_cut }

// These earn three stars and $24,553 on the first stone.
const masterly: List<Move> = [:look(:east), :add_mark(point(-36.0, -4.0)), :cut(upright_cut(-34.0))]

// Makes the moves as a tab would that's showing this lot of the Lozenge.
fn play_all(edit ledger: Ledger, lot: u32, moves: [Move]) {
  dealt = DealtStone(:lozenge, lot)
  for move in moves { ledger.play(dealt, move) }
}

fn ledger_after(moves: [Move]) -> Ledger {
  var ledger = Ledger()
  play_all(edit ledger, 1, moves)
  ledger
}

// Lots that are taken in turn leave nothing in the history.
fn take_next(edit ledger: Ledger, design: Design) {
  expect ledger.take_out(design, :blank, Histories()) is none and ledger.unfiled is none
}

fn waiting(take ledger: Ledger, design: Design) -> Notes {
  take_next(edit ledger, design)
  ledger.entry(design).notes
}

test "the best result outlasts a worse one, and the next lot is waiting" {
  var ledger = ledger_after(masterly)
  take_next(edit ledger, :lozenge)
  play_all(edit ledger, 2, [:cut(upright_cut(0.0))])
  expect (ledger.stars(), ledger.entry(:lozenge).price) == (3, 24_553)
  expect waiting(ledger, :lozenge) == Notes { lot: 3 } and waiting(ledger, :pear) == Notes {}
}

test "an unfinished stone waits as it was left" {
  expect waiting(ledger_after([:look(:east)]), :lozenge) == Notes { looks: [:east] }
}

test "a tab that's behind can't undo a cut, or go back a lot" {
  var ledger = ledger_after(masterly)
  play_all(edit ledger, 1, [:remove_mark(0), :look(:north_west)])
  expect ledger == ledger_after(masterly)
  take_next(edit ledger, :lozenge)
  play_all(edit ledger, 1, masterly)
  expect waiting(ledger, :lozenge) == Notes { lot: 2 }
}

test "a ruined stone can't be cut again for stars, even after the next has been taken out" {
  var ledger = ledger_after(masterly[..2] + [Move.cut(upright_cut(-36.0))])
  play_all(edit ledger, 1, masterly)
  expect ledger.entry(:lozenge).notes.cut == upright_cut(-36.0)
  take_next(edit ledger, :lozenge)
  play_all(edit ledger, 1, masterly)
  expect ledger.entry(:lozenge) == Entry { notes: Notes { lot: 2 } }
}

test "every tab's looks count against par" {
  var ledger = ledger_after([:look(:north_east), :look(:north_west)])
  play_all(edit ledger, 1, masterly)
  expect ledger.entry(:lozenge).notes.looks == [:north_east, :north_west, :east]
  expect ledger.stars() == 2
}

test "a move that the game refuses isn't written down" {
  stretched = Cut { normal: point(9.0, 0.0), offset: 0.0 }
  refused: List<Move> = [
    :look(:south),
    :add_mark(point(99.0, 99.0)),
    :cut(upright_cut(99.0)),
    :cut(stretched),
    :plan(stretched),
    :plan(upright_cut(F64.infinity())),
  ]
  expect ledger_after(refused).entry(:lozenge) == Entry {}
}

test "a ledger reads back as it was saved" {
  ledger = ledger_after(masterly)
  expect json.decode<Ledger>(json.encode(ledger)) == ledger
}
