// Makes up puzzles. It only proposes them, and Puzzle.of decides whether they're fair.
import random { Rng }
import ./compass { Compass }
import ./design { Design }
import ./outline { Outline }
import ./plane { Point, point }
import ./puzzle { Puzzle, has_room_for, is_revealed, is_seen_twice, specks_of }
import ./saw { best_piece }
import ./sight_line { SightLine }

// Two specks that are nearer than this in one view would look like one.
const speck_spacing = 1.5

// With this, the very first stone has a flaw that appears in five places from one loupe.
const first_seed = 8

// A design and a lot number always give the same stone, on any device.
pub fn deal(design: Design, lot: Int) -> Puzzle {
  claim result.design == design
  claim can_be_seen_within_par(result)

  var rng = random.stream(i128(lot) + first_seed, Int(design))
  for _ in 0..1000 {
    stone = design.outline(edit rng)
    views = rng.sample(Compass.all, design.loupes).sorted_by(view => Int(view))
    flaws = scatter_flaws(design.flaw_count, stone, views, edit rng)
    puzzle = Puzzle.of(design, stone, views, flaws) else continue
    if is_worth_cutting(puzzle) and two_looks_can_do(puzzle) { return puzzle }
  }

  panic("no fair stone was found")
}

// Par allows two looks, and some two of the allowed loupes show every flaw clearly between them.
spec fn can_be_seen_within_par(puzzle: Puzzle) -> Bool {
  puzzle.design.par >= 2 and any first in puzzle.views {
    any second in puzzle.views {
      every flaw in puzzle.flaws {
        is_seen_twice(
          flaw,
          puzzle.specks.filter(speck => speck.view == first or speck.view == second),
        )
      }
    }
  }
}

// This may come back with too few, if the first ones leave no room.
fn scatter_flaws(count: Int, stone: Outline, views: [Compass], edit rng: Rng) -> List<Point> {
  var flaws = List<Point>(), specks = List<SightLine>()
  for _ in 0..300 {
    if flaws.size == count { break }
    flaw = point(rng.float() * 200.0 - 100.0, rng.float() * 200.0 - 100.0)
    if not has_room_for(flaw, stone, flaws) { continue }
    images = specks_of([flaw], stone, views)
    if is_revealed(flaw, images) and are_distinct(images, specks) {
      flaws.push(flaw)
      specks.append(images)
    }
  }

  flaws
}

// Whether a new flaw's images can be told from each other, and from the specks that are there
// already.
fn are_distinct(images: [SightLine], specks: [SightLine]) -> Bool {
  images.all(image => {
    images.count(other => overlap(image, other)) == 1 and not specks.any(it => overlap(image, it))
  })
}

fn overlap(a: SightLine, b: SightLine) -> Bool {
  a.view == b.view and (a.offset - b.offset).abs() < speck_spacing
}

// A good puzzle has reflections to see through, and its best cut is neither a chip nor a trim.
fn is_worth_cutting(puzzle: Puzzle) -> Bool {
  best = best_piece(puzzle.stone, puzzle.flaws) else return false
  0.35 <= best.outline.area() / puzzle.stone.area() <= 0.8
    and puzzle.specks.size >= 2 * puzzle.views.size * puzzle.flaws.size
}

// Whether some pair of loupes reveals every flaw, so that par can be made.
fn two_looks_can_do(puzzle: Puzzle) -> Bool {
  for i, first in puzzle.views {
    for second in puzzle.views[..i] {
      seen = puzzle.specks.filter(speck => speck.view == first or speck.view == second)
      if puzzle.flaws.all(flaw => is_revealed(flaw, seen)) { return true }
    }
  }

  false
}
