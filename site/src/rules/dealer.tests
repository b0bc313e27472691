import ./images { images_of }
import ./plane { distance }

test "each lot is dealt, with its design's flaws and loupes" (design: Design, lot: u32) {
  puzzle = deal(design, lot)
  expect puzzle.flaws.size == design.flaw_count
  expect Set.of(puzzle.views).size == design.loupes

  // Each image of each flaw is among the specks, and can be told from its neighbors.
  for view in puzzle.views {
    images = puzzle.flaws.flat_map(flaw => images_of(flaw, puzzle.stone, view))
    offsets = puzzle.specks.filter(speck => speck.view == view).map(speck => speck.offset)
    expect offsets == images.map(image => image.offset).sorted()
    for i in 1..offsets.size { expect offsets[i] - offsets[i - 1] >= 1.5 }
  }
}

test "a lot is the same each time, and differs from the next" {
  expect deal(:pear, 7) == deal(:pear, 7)
  expect deal(:pear, 7).flaws != deal(:pear, 8).flaws
}

test "the first stone's one flaw appears in five places from the east" {
  expect deal(:lozenge, 1).specks.count(speck => speck.view == :east) == 5
}

// Where sight lines from two different views cross.
fn crossings(specks: [SightLine]) -> List<Point> {
  var found = List<Point>()
  for a in specks {
    for b in specks.filter(other => Int(other.view) > Int(a.view)) {
      for leg in a.legs {
        found.extend(b.legs.filter_map(other => leg.path.crossing(other.path)))
      }
    }
  }

  found
}

// A solver that never sees the flaws. It keeps each crossing whose images are all among the specks.
fn solve(stone: Outline, views: [Compass], specks: [SightLine]) -> List<Point> {
  var found = List<Point>()
  for place in crossings(specks) {
    if not stone.holds(place, margin: 1.0) or found.any(it => distance(it, place) < 1e-3) {
      continue
    }

    is_consistent = views.all(view => {
      images_of(place, stone, view).all(image => {
        specks.any(speck => speck.view == view and speck.offset.is_near(image.offset, 1e-4))
      })
    })

    if is_consistent { found.push(place) }
  }

  found
}

test "the specks alone lead to the flaws, and to nothing else" {
  set_time_limit(120s)
  for design in Design.all {
    for lot in 1..=3 {
      puzzle = deal(design, lot)
      found = solve(puzzle.stone, puzzle.views, puzzle.specks)
      expect found.size == puzzle.flaws.size
      expect puzzle.flaws.all(flaw => found.any(place => distance(place, flaw) < 1e-3))
    }
  }
}

test "par can be made: some two loupes are enough to lead to the flaws" {
  set_time_limit(120s)
  for design in Design.all {
    puzzle = deal(design, 1)
    pairs = puzzle.views.flat_map(first => puzzle.views.map(second => [first, second]))
    expect design.par >= 2 and pairs.any(pair => {
      found = solve(puzzle.stone, pair, puzzle.specks.filter(speck => pair.has(speck.view)))
      puzzle.flaws.all(flaw => found.any(place => distance(place, flaw) < 1e-3))
    })
  }
}

// What a player can be sure of from these loupes. A crossing can fit the specks by chance, but if
// it's the only one that fits some speck, it has to be a flaw.
fn deduce(puzzle: Puzzle, views: [Compass]) -> List<Point> {
  specks = puzzle.specks.filter(speck => views.has(speck.view))
  fitting = solve(puzzle.stone, views, specks)
  fitting.filter(place => {
    specks.any(
      speck => speck.passes(place, 1e-4) and fitting.count(it => speck.passes(it, 1e-4)) == 1
    )
  })
}

fn settles_the_flaws(puzzle: Puzzle, views: [Compass]) -> Bool {
  sure = deduce(puzzle, views)
  sure.size == puzzle.flaws.size
    and puzzle.flaws.all(flaw => sure.any(place => distance(place, flaw) < 1e-3))
}

fn needs_no_guess_within_par(puzzle: Puzzle) -> Bool {
  puzzle.views.any(first => {
    puzzle.views.any(
      second => Int(first) < Int(second) and settles_the_flaws(puzzle, [first, second])
    )
  })
}

test "on any lot, the specks settle the flaws, and so do those of some two loupes" (
  design: Design,
  lot: u32,
) {
  set_time_limit(120s)
  puzzle = deal(design, lot)
  expect settles_the_flaws(puzzle, puzzle.views) and needs_no_guess_within_par(puzzle)
}

test "par can be made with no guess on the first 12 lots of every design" {
  set_time_limit(120s)
  for design in Design.all {
    expect List
      .filled_by(12, i => u32(i + 1))
      .all(lot => needs_no_guess_within_par(deal(design, lot)))
  }
}

test "a crossing that fits every view by chance is ruled out by the number of flaws" {
  for puzzle in [deal(:emerald, 6), deal(:shield, 185)] {
    expect solve(puzzle.stone, puzzle.views, puzzle.specks).size == puzzle.flaws.size + 1
    expect settles_the_flaws(puzzle, puzzle.views)
  }
}
