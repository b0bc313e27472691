// One stone, from the first look to the cut. The puzzle is private, so nothing outside this file
// can learn where the flaws are until it's cut or passed.
import ./appraisal { Appraisal, Forgone, appraise, forgo, is_found }
import ./compass { Compass }
import ./design { Design }
import ./outline { Outline }
import ./plane { Point }
import ./puzzle { Puzzle }
import ./saw { Cut }
import ./sight_line { SightLine }

pub type Game {
  puzzle: Puzzle,
  pub readonly looks: List<Compass> = [],
  pub readonly marks: List<Point> = [],
  pub readonly appraisal: Appraisal? = none,
  pub readonly forgone: Forgone? = none,
}
  // Only the allowed views are looked through, and none is counted twice.
  claim every view in @looks { @puzzle.views.has(view) }
  claim every i in 0..@looks.size {
    every j in 0..i { @looks[i] != @looks[j] }
  }
  // There are never more marks than flaws, and they're all on the stone.
  claim @marks.size <= @puzzle.flaws.size
  claim every mark in @marks { @puzzle.stone.holds(mark) }
  // What's appraised is this stone, with the looks that were taken and the marks that were made.
  claim if @appraisal is some(it) {
    identical(it.puzzle, @puzzle)
      and it.looks == @looks.size
      and it.flaws_found == @puzzle.flaws.count(flaw => is_found(flaw, @marks))
  }
  // What's shown after a pass is this stone too, and one that's passed isn't cut.
  claim if @forgone is some(it) { identical(it.puzzle, @puzzle) and @appraisal is none }
  // No move, even one that's added later, changes the stone, takes back a look, or follows the cut
  // or a pass.
  claim every method { identical(@puzzle, old @puzzle) }
  claim every method {
    every view in old @looks { @looks.has(view) }
  }
  claim every method {
    if old @is_over() { identical(self, old self) }
  }

pub fn Game.new(puzzle: Puzzle) -> Game { Game { puzzle } }

pub fn Game.design(self) -> Design { @puzzle.design }

pub fn Game.stone(self) -> read Outline { @puzzle.stone }

pub fn Game.views(self) -> [Compass] { @puzzle.views }

pub fn Game.is_cut(self) -> Bool { @appraisal is not none }

pub fn Game.is_over(self) -> Bool { @is_cut() or @forgone is not none }

// This is the number that the player is told.
pub fn Game.flaw_count(self) -> Int {
  claim result == @puzzle.flaws.size

  @puzzle.design.flaw_count
}

pub fn Game.marks_left(self) -> Int { @flaw_count() - @marks.size }

// The sight lines of the specks that a loupe has shown, from left to right.
pub fn Game.seen_from(self, view: Compass) -> List<SightLine> {
  claim every line in result {
    @looks.has(line.view) and @puzzle.specks.any(it => identical(it, line))
  }

  claim if @looks.has(view) {
    result.size == @puzzle.specks.count(line => line.view == view)
  }

  if @looks.has(view) { @puzzle.specks.filter(line => line.view == view) } else { [] }
}

pub fn Game.look(edit self, view: Compass) {
  claim if not old @is_over() and @puzzle.views.has(view) { @looks.has(view) }
  claim identical(self, Game { ..old self, looks: @looks })

  if @is_over() or not @puzzle.views.has(view) or @looks.has(view) { return }
  @looks.push(view)
}

// Returns false if there's no mark left, or nowhere to put it.
pub fn Game.add_mark(edit self, place: Point) -> Bool {
  claim result
    == (not old @is_over() and old @marks.size < @puzzle.flaws.size and @puzzle.stone.holds(place))
  claim if result {
    identical(self, Game { ..old self, marks: old @marks + [place] })
  } else {
    identical(self, old self)
  }

  if @is_over() or @marks_left() == 0 or not @puzzle.stone.holds(place) { return false }
  @marks.push(place)
  true
}

pub fn Game.move_mark(edit self, index: Size, place: Point) {
  claim identical(self, Game { ..old self, marks: @marks })

  if @is_over() or index >= @marks.size or not @puzzle.stone.holds(place) { return }
  @marks[index] = place
}

pub fn Game.remove_mark(edit self, index: Size) {
  claim identical(self, Game { ..old self, marks: @marks })

  if @is_over() or index >= @marks.size { return }
  _ = @marks.remove(index)
}

// Whether a cut would make two pieces. One that misses the stone doesn't use up the player's turn.
pub fn Game.is_split_by(self, cut: Cut) -> Bool {
  // Each piece has a corner that's more than 1 from the saw.
  spec heights = @puzzle.stone.corners().map(corner => corner.dot(cut.normal) - cut.offset)
  claim result == (heights.any(height => height > 1.0) and heights.any(height => height < -1.0))

  corners = @puzzle.stone.corners()
  corners.any(it => cut.height_of(it) > 1.0) and corners.any(it => cut.height_of(it) < -1.0)
}

// There's only one cut, and nothing can change after it.
pub fn Game.cut(edit self, cut: Cut) {
  claim if old @is_over() or not old @is_split_by(cut) {
    identical(self, old self)
  } else {
    @appraisal is some(it) and identical(it.cut, cut)
  }

  claim identical(self, Game { ..old self, appraisal: @appraisal })

  if @is_over() or not @is_split_by(cut) { return }
  @appraisal = appraise(@puzzle, cut, @marks, @looks.size)
}

// Gives the stone up whole, for a sight of its flaws.
pub fn Game.pass(edit self) {
  claim @is_over()
  claim identical(self, Game { ..old self, forgone: @forgone })

  if not @is_over() { @forgone = forgo(@puzzle) }
}
