// What the player is told about their marks before the cut: the advice, a check's findings, and any
// doubt about cutting. Each gives the same warning where it would trust just one look.
import ./rules/evidence { Check, Verdict }
import ./rules/game { Game }
import ./rules/saw { Piece }
import ./rules/specks { Speck }
import ./scene { Plan }

// A check goes only by the looks taken, and one look can fit a whole set of false crossings. This
// can't tell true marks from false, or it would give a season's flaws away.
fn rests_on_one_look(game: Game) -> Bool { game.looks.size == 1 and game.flaw_count() > 1 }

const one_look_warning = "another look could prove the marks false"

// Where the player stands, and what to try next. With no check, this goes by the specks alone.
pub fn advice(game: Game, specks: [Speck], check: Check?) -> Text {
  // The page never says that all is well after just one look at several flaws.
  claim if game.looks.size == 1 and game.flaw_count() > 1 { not result.ends_with("Plan the cut.") }

  if game.looks.is_empty() {
    return "This sapphire is flawed, and its facets bend and mirror whatever you see in it. Click one of the glowing loupes round the stone to look inside."
  }

  if has_found(check, :wrong) {
    return "A mark is wrong. A flaw there would also show at each red ×, and no speck is there. Drag it to where lines meet."
  }

  if specks.is_empty() { return "Nothing shows from there. Try another loupe." }
  if game.marks_left() == 0 { return advice_with_every_mark(game, specks, check) }
  if not game.marks.is_empty() { return advice_with_some_marks(game, specks) }
  if not specks.any(speck => speck.is_traced) {
    return "Each speck on the edge is a flaw, or a reflection of one. Click a speck to trace its sight line into the stone."
  }

  "A flaw lies somewhere on every line. Two lines can cross by chance, so trace more, and click where many meet to mark it."
}

fn has_found(check: Check?, verdict: Verdict) -> Bool {
  check is some(it) and it.verdicts.has(verdict)
}

fn are_explained(specks: [Speck]) -> Bool { specks.all(speck => speck.is_explained()) }

fn advice_with_some_marks(game: Game, specks: [Speck]) -> Text {
  flaws_left = game.marks_left().with_noun("flaw", "flaws")
  if are_explained(specks) {
    "Every speck so far is explained, with {flaws_left} still to mark. Try another loupe."
  } else {
    "That leaves {flaws_left} to mark. Follow the lines from the hollow specks."
  }
}

fn advice_with_every_mark(game: Game, specks: [Speck], check: Check?) -> Text {
  if check is none { return advice_with_no_check(specks) }
  if not are_explained(specks) {
    return "Every mark is placed, but a hollow speck is still unexplained. One mark must be wrong."
  }

  if has_found(check, :guess) {
    return "A mark is only a guess until it's just where two of its own lines cross. Trace them and drag it there, or try another loupe."
  }

  // No fault has been found, so the warning takes the place of saying that all is well.
  if rests_on_one_look(game) {
    "Every speck that you've seen is explained, but {one_look_warning}."
  } else {
    "Your marks explain every speck that you've seen. Plan the cut."
  }
}

// Every mark is placed, and nothing may be said of whether any is right.
fn advice_with_no_check(specks: [Speck]) -> Str {
  if are_explained(specks) {
    "Your marks fill in every speck that you've seen, but they haven't been checked."
  } else {
    "Every mark is placed, and a hollow speck is still unexplained."
  }
}

// What a season's check has found.
pub fn findings(game: Game, check: Check) -> Text {
  wrong = check.verdicts.count(it => it == :wrong).with_noun("wrong mark", "wrong marks")
  guesses = check.verdicts.count(it => it == :guess).with_noun("guess", "guesses")
  counts = "The check found {wrong} and {guesses}"
  is_clear = check.verdicts.all(it => it == :sound)
  if is_clear and rests_on_one_look(game) {
    "{counts}, but {one_look_warning}."
  } else {
    "{counts}."
  }
}

// The advice while the saw is out.
pub fn advice_for_cut(game: Game, plan: Plan) -> Str {
  if not game.is_split_by(plan.cut) {
    return "The saw would miss the stone. Drag a line across it."
  }

  if plan.piece is none {
    return "Every mark has to be on one side of the saw. Drag a new line across the stone, or move this one by its middle or its ends."
  }

  "Drag the line, or its ends, to make the bright piece as large as you can. Try other sides too, since you get just one cut."
}

// A reason to think again before cutting, if the player's own evidence gives one.
pub fn doubt_about_cut(game: Game, specks: [Speck], check: Check?, expected: Piece?) -> Text? {
  // A cut is made with no question only if every flaw has a mark that was checked and found sound,
  // and never after just one look at several flaws, wherever those really are.
  claim if result is none {
    game.marks.size == game.flaw_count()
      and (check is some(it) and it.verdicts.all(verdict => verdict == :sound))
  }

  claim if game.looks.size == 1 and game.flaw_count() > 1 { result is not none }

  if expected is none { return "By your own marks, neither piece will be clean." }
  if game.marks_left() > 0 {
    return "You still have {game.marks_left().with_noun("flaw", "flaws")} to mark."
  }

  if has_found(check, :wrong) { return "A red × shows that one of your marks is wrong." }
  if not are_explained(specks) { return "Your marks don't explain every speck." }
  if check is none { return "Your marks haven't been checked." }
  if has_found(check, :guess) {
    return "One of your marks isn't just where two of its own lines cross."
  }

  if rests_on_one_look(game) { "You've looked only once, and {one_look_warning}." } else { none }
}
