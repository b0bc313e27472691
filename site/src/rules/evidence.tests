import ./plane { point }
import ./shapes { square_puzzle }

fn game_after(looks: [Compass]) -> Game {
  var game = Game(square_puzzle())
  for view in looks { game.look(view) }
  game
}

test "specks are numbered within their view, and are found by their place on the edge" {
  second = SpeckId { view: :east, number: 2 }
  specks = specks_seen(game_after([:east]), Set.of([second]))
  expect specks.map(speck => (speck.id.number, speck.is_traced)) == [(1, false), (2, true)]

  // Someone in the east has the north on their right.
  expect speck_near(point(53.0, -27.0), specks, 5.0) == second
  expect speck_near(point(53.0, -25.0), specks, 5.0) is none
}
