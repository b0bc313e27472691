// The figures here were set before seasons were written, so they owe nothing to this code.
import ./compass { Compass }
import ./plan { cut_at }
import ./plane { point }
import ./specks { SpeckId }

fn on_bench(season: Season) -> DealtStone { DealtStone(season.design(), season.lot()) }

// Makes moves from a tab that never shows too low a price.
fn play_all(edit season: Season, moves: [Move]) {
  dealt = on_bench(season)
  for move in moves { expect season.play(dealt, :move(move), 99_999) is none }
}

fn go_on(edit season: Season) { season.move_on(season.design(), season.lot()) }

const ruinous = Move.cut(cut_at(33.5, 32.0))

test "each look costs $300 more than the last, and the rest of the work is free" {
  var season = Season()
  for (view, purse) in [(Compass.north, 29_700), (:north_east, 29_100), (:north, 29_100)] {
    play_all(edit season, [:look(view)])
    expect season.purse() == purse
  }

  // This stone has no loupe in the south, and the saw would miss it.
  play_all(edit season, [:look(:south), :cut(cut_at(0.0, 100.0)), :add_mark(point(1.0, 2.0))])
  expect season.purse() == 29_100 and not season.trade.is_settled()
  play_all(edit season, [:look(:north_west)])
  expect season.purse() == 28_200
}

test "a season of one look at each stone ends on $76,172, and the next begins afresh" {
  var season = Season()
  for (asking, angle, position, sale, purse) in [
    (14_960, 33.5, 30.5, 27_378, 42_118),
    (14_586, -87.0, -12.75, 24_376, 51_608),
    (16_164, 74.0, 10.25, 22_302, 57_446),
    (11_587, -37.0, 10.0, 16_854, 62_413),
    (9_535, 5.0, -17.75, 15_417, 67_995),
    (6_147, -5.0, -11.25, 6_316, 67_864),
    (13_094, -19.0, -1.0, 19_129, 73_599),
    (9_799, -38.0, 9.25, 12_672, 76_172),
  ] {
    game = season.trade.game(on_bench(season))
    expect asking_price(game) == asking and season.lot() == 1_000_001
    play_all(edit season, [:look(game.views()[0]), :cut(cut_at(angle, position))])
    expect (Int(season.trade.cost), Int(season.trade.sale), season.purse()) == (asking, sale, purse)
    expect season.is_finished() == (game.design() == :rough)
    expect season.best() == if season.is_finished() { purse } else { none }
    go_on(edit season)
  }

  expect (season.number(), season.design(), season.purse()) == (2, Design.lozenge, 30_000)
  expect season.lot() == 1_000_002 and season.best() == 76_172
}

test "a stone has to be paid for before its piece is sold" {
  var season = Season()
  play_all(edit season, [ruinous])
  expect season.purse() == 15_040
  go_on(edit season)
  play_all(edit season, [:look(:north), :look(:east)])
  before = copy season
  refusal = season.play(on_bench(season), :move(:cut(cut_at(-87.0, -12.75))), 14_586)
  expect refusal == Refusal.too_poor(14_586, 14_140) and season == before
}

test "a look is dropped if its price was shown too low, and never costs more than its price" {
  var season = Season()
  dealt = on_bench(season)
  expect season.play(dealt, :move(:look(:north)), 900) is none
  expect season.play(dealt, :move(:look(:north)), 300) is none
  expect season.play(dealt, :move(:look(:north_east)), 300) == Refusal.dearer(600)
  expect season.purse() == 29_700 and season.trade.notes.looks == [:north]
}

fn check(edit season: Season) { expect season.play(on_bench(season), :check, 250) is none }

test "a check needs a look and a mark, and can't be bought while it stands" {
  var season = Season()
  (first, second) = each(
    (Move.look(:north), Move.add_mark(point(0.0, 0.0))),
    (Move.add_mark(point(0.0, 0.0)), Move.look(:north)),
  )
  play_all(edit season, [first])
  check(edit season)
  expect season.trade.checks == 0
  play_all(edit season, [second])
  for _ in 0..2 {
    check(edit season)
    expect season.purse() == 29_450 and season.trade.is_checked
  }
}

test "a check lasts until the marks change, or there's another look" {
  mark = point(0.0, 0.0)
  for (move, lasts) in [
    (Move.look(:north), true),
    (Move.look(:south), true),
    (Move.plan(cut_at(5.0, 5.0)), true),
    (Move.trace([SpeckId { view: :north, number: 1 }], true), true),
    (Move.add_mark(point(9.0, 9.0)), true),
    (Move.move_mark(0, mark), true),
    (Move.look(:north_east), false),
    (Move.move_mark(0, point(0.0, 0.01)), false),
    (Move.remove_mark(0), false),
  ] {
    var season = Season()
    play_all(edit season, [:look(:north), :add_mark(mark)])
    check(edit season)
    play_all(edit season, [move])
    expect season.trade.is_checked == lasts
    play_all(edit season, [:move_mark(0, mark), :add_mark(mark)])
    expect season.trade.is_checked == lasts
  }
}

test "a tab that's behind can't cut a stone twice, or skip the next" {
  var season = Season()
  lozenge = on_bench(season)
  go_on(edit season)
  expect season == Season()
  play_all(edit season, [ruinous])
  for _ in 0..2 {
    expect season.play(lozenge, :move(:cut(cut_at(33.5, 30.5))), 14_960) is none
    expect season.purse() == 15_040
    season.move_on(:lozenge, lozenge.lot)
  }

  play_all(edit season, [:cut(cut_at(0.0, 0.0))])
  season.move_on(:lozenge, lozenge.lot)
  expect season.design() == :shield
}

test "a pass is free, refunds nothing, and is final" {
  var season = Season()
  play_all(edit season, [:look(:north)])
  expect season.play(on_bench(season), :pass, 0) is none
  before = copy season
  play_all(edit season, [:look(:north_east), :cut(cut_at(33.5, 30.5))])
  expect season == before and season.purse() == 29_700
  go_on(edit season)
  expect season.design() == :shield and season.purse() == 29_700
}

test "a saved cut that can't be made is shown as a pass" {
  trade = Trade { notes: Notes { cut: cut_at(0.0, 100.0) } }
  expect trade.game(on_bench(Season())).forgone is not none
}

test "a season reads back as it was saved, unless its purse would be below zero" {
  var season = Season()
  play_all(edit season, [:look(:north), ruinous])
  go_on(edit season)
  saved = json.encode(season)
  expect json.decode<Season>(saved) == season
  expect json.try_decode<Season>(saved.replace("14960", "29701")) is none
}

type Tab = first | second | third
type Deed = catch_up | look(u8) | mark | lift | check | cut(position: i8) | pass | go_on

// A season as README.md tells it, with a purse that's kept and not added up. Stones are counted
// from 0, through every season.
data Model {
  stone: Int = 0,
  purse: Int = 30_000,
  best: Int? = none,
  looks: List<Compass> = [],
  marks: Int = 0,
  is_checked: Bool = false,
  is_over: Bool = false,
}

fn Model.pay(edit self, price: Int, shown: Int) -> Bool {
  if price > shown or price > @purse { return false }
  @purse -= price
  true
}

fn Model.end_stone(edit self) {
  @is_over = true
  if @stone % 8 == 7 { @best = max(@best else 0, @purse) }
}

// Does a deed both to the season and to its model, from a tab that last saw `seen`.
fn do_both(edit season: Season, edit model: Model, seen: Model, dealt: DealtStone, deed: Deed) {
  (design, lot) = (dealt.design, dealt.lot)
  fresh = dealt.replay(Notes {})
  is_in_play = seen.stone == model.stone and not model.is_over
  match deed {
    :catch_up => {}
    :look(choice) => {
      (view, shown) = (fresh.views()[Int(choice) % design.loupes], 300 + 300 * seen.looks.size)
      _ = season.play(dealt, :move(:look(view)), shown)
      if is_in_play
          and not model.looks.has(view)
          and model.pay(300 + 300 * model.looks.size, shown) {
        model.looks.push(view)
        model.is_checked = false
      }
    }
    :mark | :lift => {
      is_marking = deed == :mark
      _ = season.play(
        dealt,
        :move(if is_marking { :add_mark(point(1.0, 1.0)) } else { :remove_mark(0) }),
        0,
      )
      marks = model.marks + if is_marking { 1 } else { -1 }
      if is_in_play and 0 <= marks <= design.flaw_count {
        model = Model { ..model, marks, is_checked: false }
      }
    }
    :check => {
      _ = season.play(dealt, :check, 250)
      if is_in_play and not model.is_checked and model.marks > 0 and model.looks.size > 0 {
        model.is_checked = model.pay(250, 250)
      }
    }
    :cut(position) => {
      cut = cut_at(0.0, F64(position))
      points = (fresh.stone().area() / 25.0).floor().to_int_clamped(0, 9999)
      asking = points * points * 8 / 100 / (design.flaw_count + 2)
      _ = season.play(dealt, :move(:cut(cut)), asking)
      appraisal = dealt.replay(Notes { cut }).appraisal else return
      if is_in_play and model.pay(asking, asking) {
        model.purse += appraisal.price()
        model.end_stone()
      }
    }
    :pass => {
      _ = season.play(dealt, :pass, 0)
      if is_in_play { model.end_stone() }
    }
    :go_on => {
      season.move_on(design, lot)
      if seen.stone == model.stone and model.is_over {
        purse = if model.stone % 8 == 7 { 30_000 } else { model.purse }
        model = Model { stone: model.stone + 1, purse, best: model.best }
      }
    }
  }
}

fn deal_stone(stone: Int) -> DealtStone {
  DealtStone(Design.all[stone % 8], u32(1_000_001 + stone / 8))
}

type Deeds = List<(Tab, Deed)> where it.size <= 40

test "three tabs, each as far behind as it likes, agree with a plain purse" (
  passes: u8,
  deeds: Deeds,
) {
  set_time_limit(120s)
  var season = Season(), model = Model {}, stones: List<DealtStone> = [deal_stone(0)]

  // Passing some stones first lets the deeds reach the end of a season.
  for _ in 0..Int(passes) % 8 {
    for deed in [Deed.pass, :go_on] {
      do_both(edit season, edit model, copy model, stones[model.stone], deed)
    }

    stones.push(deal_stone(model.stone))
  }

  var seen = List.filled(3, model)
  for (tab, deed) in deeds {
    do_both(edit season, edit model, seen[Int(tab)], stones[seen[Int(tab)].stone], deed)
    if model.stone == stones.size { stones.push(deal_stone(model.stone)) }
    seen[Int(tab)] = model
    season = json.decode<Season>(json.encode(season))
    expect (season.purse(), season.best()) == (model.purse, model.best)
    expect (season.number() - 1) * 8 + Int(season.design()) == model.stone
    expect (season.trade.is_checked, season.trade.is_settled()) == (model.is_checked, model.is_over)
  }
}

test "the best final purse rises with a better season, and outlasts a worse one" {
  var season = Season()
  for (looks, best) in [(2, 29_100), (1, 29_700), (3, 29_700)] {
    views = season.trade.game(on_bench(season)).views()[..looks].map(view => Move.look(view))
    play_all(edit season, views)
    for _ in 0..8 {
      expect season.play(on_bench(season), :pass, 0) is none
      if season.is_finished() { expect season.best() == best }
      go_on(edit season)
    }

    expect season.best() == best and season.purse() == 30_000
  }
}
