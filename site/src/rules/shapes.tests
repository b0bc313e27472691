// Plain shapes, puzzles and games, for tests whose answers are worked out by hand.
import ./compass { Compass }
import ./game { Game }
import ./outline { Outline }
import ./plane { Point, distance, point }
import ./puzzle { Puzzle }
import ./saw { Cut }
import ./specks { Speck, specks_seen }

// A square of 100 by 100, centered on the origin.
pub fn square() -> Outline {
  Outline([point(-50.0, -50.0), point(50.0, -50.0), point(50.0, 50.0), point(-50.0, 50.0)])
}

// A right-angled prism, with its long side to the west and its point to the east.
pub fn prism() -> Outline {
  Outline([point(0.0, -60.0), point(60.0, 0.0), point(0.0, 60.0)])
}

pub fn is_at(place: Point, x: F64, y: F64) -> Bool { distance(place, point(x, y)) < 0.01 }

// The square with flaws at (20, -30) and (20, 30). Its best cut is at x = 18, and keeps 6,800.
pub fn square_puzzle() -> Puzzle {
  flaws = [point(20.0, -30.0), point(20.0, 30.0)]
  Puzzle.of(:shield, square(), [:north_west, :east, :south], flaws) else panic("this one is fair")
}

// A cut that runs down the screen.
pub fn upright_cut(x: F64) -> Cut { Cut { normal: point(1.0, 0.0), offset: x } }

// The square's game, after these looks.
pub fn game_after(looks: [Compass]) -> Game {
  var game = Game(square_puzzle())
  for view in looks { game.look(view) }
  game
}

pub fn all_traced(game: Game) -> List<Speck> {
  specks_seen(game, Set()).map(speck => Speck { ..speck, is_traced: true })
}
