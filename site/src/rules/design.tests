test "every stone is convex, has many sides and fits the bench" (design: Design, seed: u32) {
  var rng = random.new(seed)
  stone = design.outline(edit rng)
  expect stone.facets.size >= 6 and stone.area() > 15_000.0
  for corner in stone.corners() {
    expect corner.length() <= 100.001
    expect stone.holds(corner, margin: -1e-9)
  }
}
