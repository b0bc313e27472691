import ./aim { Target, target_near }
import ./dealer { deal }
import ./design { Design }
import ./shapes { game_after }

test "specks are numbered within their view, and know whether they're traced" {
  second = SpeckId { view: :east, number: 2 }
  specks = specks_seen(game_after([:east]), Set.of([second]))
  expect specks.map(speck => (speck.id.number, speck.is_traced)) == [(1, false), (2, true)]
}

test "no speck touches another, or goes inside the stone, or moves for a later look" (
  design: Design,
  lot: u32,
  is_backward: Bool,
) {
  puzzle = deal(design, lot)
  var game = Game(puzzle), before = List<Speck>()
  for view in if is_backward { puzzle.views.reversed() } else { puzzle.views } {
    game.look(view)
    specks = specks_seen(game, Set())
    expect specks[..before.size] == before
    before = specks
  }

  // The loupes leave room for this much. A speck is drawn 5.2 across.
  expect puzzle.stone.corners().all(corner => corner.length() <= 100.000001)
  for i, speck in before {
    expect before[..i].all(other => distance(other.place, speck.place) > 5.2)
    expect not puzzle.stone.holds(speck.place, margin: 0.001)
    expect speck.place.length() <= 108.0
    expect target_near(speck.place, puzzle.flaws, before, 10.0) == Target.speck(speck.id)
  }
}
