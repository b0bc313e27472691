// A saved game is a lot number and moves, so a lot has to stay the stone that it was. These are the
// stones that players already have. If a test here fails, their marks and cuts would land on other
// stones: undo the change, and don't record the new answers.
import ./dealer { deal }
import ./design { Design }
import ./plane { Point }

const last_lot: u32 = 4_294_967_295

fn places(points: [Point]) -> Text {
  points.map(it => "({it.x.round_to(1)}, {it.y.round_to(1)})").join(" ")
}

fn loupes_and_flaws(design: Design, lot: u32) -> Text {
  puzzle = deal(design, lot)
  "{puzzle.views.map(view => view.letters).join(" ")} {places(puzzle.flaws)}"
}

test loupes_and_flaws {
  :lozenge, 1  => "NE E NW (-36.2, -3.6)"
  :shield, 1   => "N SE SW W (16.8, 26.2) (-8, 5.5)"
  :emerald, 1  => "N SE SW W (14, -1.3) (-20.5, -27.5)"
  :trillion, 1 => "NE E SW W NW (15.8, -13.5) (-29, 68.5) (-4, 24.7)"
  :pear, 1     => "N SE SW W NW (-44.3, 56.7) (-10.3, -2.5) (12.4, -21.2)"
  :marquise, 1 => "N E SE S W (6, 62.8) (-51.7, 17.6) (28.1, 12) (-26.2, -44.8)"
  :cushion, 1  => "NE E SE S W NW (-64.2, -25.1) (-30.6, -7) (70.8, 26.5) (13.5, -10.8)"
  :rough, 1    => "NE E SE S W NW (27.2, -3.6) (-0.9, -49.7) (0.7, 71) (32.4, -34.2) (-6.4, 18.2)"
}

// Sums up the first 20 lots and a few far ones. The specks are in it because a traced one is saved
// by its number. Figures go to a thousandth, so that a change in rounding alone passes.
fn fingerprint(design: Design) -> Int {
  var figures = List<F64>()
  for lot in List.filled_by(20, i => u32(i + 1)) + [100, 1000, 70_000, last_lot] {
    puzzle = deal(design, lot)
    for place in puzzle.stone.corners() + puzzle.flaws { figures.extend([place.x, place.y]) }
    for view in puzzle.views { figures.extend([view.x, view.y]) }
    for speck in puzzle.specks { figures.push(speck.offset) }
  }

  var sum = 0
  for figure in figures {
    thousandths = (figure * 1000.0).round().to_int() else panic("a figure isn't finite")
    sum = (sum * 1_000_003 + thousandths).floor_mod(999_999_937)
  }

  sum
}

test "later lots are the stones that they were" {
  set_time_limit(120s)
  expect Design.all.map(design => "{design.name} {fingerprint(design)}") == [
    "lozenge 510779773", "shield 72838962", "emerald 720912239", "trillion 285688141",
    "pear 65375491", "marquise 229695229", "cushion 258803076", "rough 968852637",
  ]
}
