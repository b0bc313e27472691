import ./ledger { Ledger }
import ./lot_number { Typed }
import ./notes { DealtStone, Move }
import ./shapes { upright_cut }

const halving: Move = :cut(upright_cut(0.0))

// All that a browser has saved of the Lozenge.
type Saved { ledger: Ledger = Ledger(), filed: Histories = Histories() }

fn Saved.notes(self) -> Notes { @ledger.entry(:lozenge).notes }

fn Saved.history(self) -> History { @ledger.history(:lozenge, @filed) }

fn Saved.take_out(edit self, typed: Typed) -> LotRefusal? {
  @ledger.take_out(:lozenge, typed, @filed)
}

fn Saved.file(edit self) {
  @filed = @ledger.unfiled else return
  @ledger.note_filed(@filed)
  expect @ledger.unfiled is none
}

fn after_cutting(lots: [Int]) -> Saved {
  var saved = Saved {}
  for lot in lots {
    expect saved.take_out(:lot(lot)) is none
    saved.file()
    saved.ledger.play(DealtStone(:lozenge, u32(lot)), halving)
  }

  saved
}

fn next_after(lots: List<Int>) -> Int {
  var saved = after_cutting(lots)
  expect saved.take_out(:blank) is none and saved.notes().cut is none
  saved.notes().lot
}

test next_after {
  []                   => 1
  [6]                  => 7
  [3, 2]               => 4
  [5, 3, 4, 7, 2]      => 6
  [999_999]            => 1_000_000
  [1, 2, 4, 1_000_000] => 3
  [1_000_000, 999_999] => 1
}

test "the seasons' lots are refused, and the one before them isn't" {
  var saved = Saved {}
  for lot in [1_000_001, 1_000_002, 4_294_967_295, 4_294_967_297, Int.max_value()] {
    expect saved.take_out(:lot(lot)) == :kept_for_seasons and saved == Saved {}
  }

  expect saved.take_out(:lot(1_000_000)) is none
}

test "once every lot has been cut, the last stays on the bench" {
  set_time_limit(120s)
  var saved = Saved { ledger: after_cutting([1_000_000]).ledger }
  before = copy saved
  expect saved.take_out(:blank) is none and saved == before
}

test "cuts are still remembered if the ledger has started afresh" {
  var saved = Saved { filed: after_cutting([2, 250]).filed }
  saved.ledger.play(DealtStone(:lozenge, 1), halving)
  expect saved.take_out(:blank) is none and saved.notes().lot == 3
  expect saved.take_out(:lot(1)) == :already_cut(1)
}

// A tab may be showing any lot when it makes a move.
type Near = Int where 1 <= it <= 5
type Deed = name(Near) | take_next | look(Near) | cut(Near) | cut_latest | file

// The rules for lots as README.md tells them, with every cut lot in a plain set.
type Model { lot: Int, cut: Set<Int>, has_looked: Bool = false }

fn Model.name(edit self, lot: Int) -> LotRefusal? {
  if @cut.has(lot) { return :already_cut(lot) }
  if lot == @lot { return none }
  if @has_looked and not @cut.has(@lot) { return :must_cut_first(u32(@lot)) }
  @lot = lot
  @has_looked = false
  none
}

test "from any old save, lots are given as a plain set says" (old_lot: Near, deeds: List<Deed>) {
  set_time_limit(120s)
  var saved = Saved {
    ledger: json.decode<Ledger>(`{"entries":{"lozenge":{"notes":{"lot":` + "{old_lot}}}}}"),
  }

  var model = Model { lot: old_lot, cut: Set.of(List.filled_by(old_lot - 1, i => i + 1)) }
  for deed in deeds {
    match deed {
      :name(lot) => expect saved.take_out(:lot(lot)) == model.name(lot)
      :take_next => {
        expect saved.take_out(:blank) is none
        var lot = model.lot
        while model.name(lot) is not none { lot += 1 }
      }
      :look(lot) => {
        stone = DealtStone(:lozenge, u32(lot))
        saved.ledger.play(stone, :look(stone.replay(Notes {}).views()[0]))
        if lot == model.lot and not model.cut.has(lot) { model.has_looked = true }
      }
      :cut(lot) => {
        saved.ledger.play(DealtStone(:lozenge, u32(lot)), halving)
        if lot == model.lot { model.cut.add(lot) }
      }
      :cut_latest => {
        saved.ledger.play(DealtStone(:lozenge, u32(model.lot)), halving)
        model.cut.add(model.lot)
      }
      :file => saved.file()
    }

    notes = saved.notes()
    expect notes.lot == model.lot and notes.looks.is_empty() != model.has_looked
    for lot in 1..=model.lot + 9 {
      expect saved.history().has_cut(notes, lot) == model.cut.has(lot)
    }
  }

  expect json.decode<History>(json.encode(saved.history())) == saved.history()
  expect json.decode<Ledger>(json.encode(saved.ledger)) == saved.ledger
}
