test "every stone is convex, has many sides and fits the bench" (design: Design, seed: u32) {
  var rng = random.new(seed)
  stone = design.outline(edit rng)
  expect stone.facets.size >= 6 and stone.area() > 15_000.0
  for corner in stone.corners() {
    expect corner.length() <= 100.001
    expect stone.holds(corner, margin: -1e-9)
  }
}

test "each design's flaws, loupes and par" {
  expect Design.all.map(it => "{it.title} {it.flaw_count} {it.loupes} {it.par}") == [
    "Lozenge 1 3 2", "Shield 2 4 3", "Emerald 2 4 2", "Trillion 3 5 3", "Pear 3 5 2",
    "Marquise 4 5 2", "Cushion 4 6 2", "Rough 5 6 2",
  ]
}
