test "any notes at all can be replayed" (design: Design, notes: Notes) {
  game = DealtStone(design, notes.lot).replay(notes)
  expect game.marks.size <= design.flaw_count and game.looks.size <= design.loupes
}
