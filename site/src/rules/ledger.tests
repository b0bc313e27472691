import ./plane { point }
import ./shapes { upright_cut }

// These earn three stars and $24,553 on the first stone.
const masterly = Notes { looks: [:east], marks: [point(-36.0, -4.0)], cut: upright_cut(-34.0) }

fn ledger_after(games: [Notes]) -> Ledger {
  var ledger = Ledger {}
  for notes in games { ledger.record(replay(:lozenge, notes), notes) }
  ledger
}

test "the best result outlasts a worse one, and the next lot is waiting" {
  ledger = ledger_after([masterly, Notes { lot: 2, cut: upright_cut(0.0) }])
  expect (ledger.stars(), ledger.entry(:lozenge).price) == (3, 24_553)
  expect ledger.waiting(:lozenge) == Notes { lot: 3 } and ledger.waiting(:pear) == Notes {}
}

test "an unfinished stone waits as it was left" {
  unfinished = Notes { lot: 2, looks: [:north] }
  expect ledger_after([masterly, unfinished]).waiting(:lozenge) == unfinished
}

test "a tab that's behind can't undo a cut, or go back a lot" {
  expect ledger_after([masterly, Notes {}]).entry(:lozenge).notes == masterly
  expect ledger_after([Notes { lot: 4 }, masterly]).waiting(:lozenge).lot == 4
}

test "a ledger reads back as it was saved" {
  ledger = ledger_after([masterly])
  expect json.decode<Ledger>(json.encode(ledger)) == ledger
}

test "any notes at all can be replayed" (design: Design, notes: Notes) {
  game = replay(design, notes)
  expect game.marks.size <= design.flaw_count and game.looks.size <= design.loupes
}
