// What a cut has earned.
import ./outline { Outline }
import ./plane { Point, distance }
import ./puzzle { Puzzle }
import ./saw { Cut, Piece, best_piece, clean_piece }

// The claims in this file spell out README.md's numbers, so that a slip in a constant is caught.

// A mark that's this near a flaw has found it. Flaws are too far apart for one mark to find two.
const finding_distance = 4.0

// A piece that weighs this percentage of the best one earns a star.
pub const fine_percent = 97

// Gems are weighed in points, which are hundredths of a carat.
pub type Weight = Int where 0 <= it <= 100_000

pub fn weight_of(outline: Outline) -> Weight { (outline.area() / 25.0).to_int_clamped(0, 100_000) }

pub fn carats(weight: Weight) -> Text { "{weight / 100}.{(weight % 100).zero_pad(2)} ct" }

// In dollars. A large stone is rarer, so the price of each carat grows with the weight.
pub fn price_of(weight: Weight) -> Int { weight * weight * 8 / 100 }

pub proof fn more_is_never_worth_less(lighter: Weight, heavier: Weight) {
  require lighter <= heavier
  claim 0 <= price_of(lighter) <= price_of(heavier)
}

pub type Appraisal {
  pub readonly puzzle: Puzzle,
  pub readonly cut: Cut,
  pub readonly kept: Piece?,
  pub readonly best: Piece?,
  pub readonly weight: Weight,
  pub readonly best_weight: Weight,
  pub readonly flaws_found: Int,
  pub readonly looks: Int,
}
  // Only a clean piece is ever paid for.
  claim identical(@kept, clean_piece(@puzzle.stone, @cut, @puzzle.flaws))
  claim @weight == if @kept is some(piece) { weight_of(piece.outline) } else { 0 }
  claim @weight <= @best_weight

pub fn appraise(puzzle: Puzzle, cut: Cut, marks: [Point], looks: Int) -> Appraisal {
  claim identical(result.puzzle, puzzle) and identical(result.cut, cut) and result.looks == looks
  claim result.flaws_found == puzzle.flaws.count(flaw => is_found(flaw, marks))
  claim result.best_weight == max(result.weight, weigh(best_piece(puzzle.stone, puzzle.flaws)))

  kept = clean_piece(puzzle.stone, cut, puzzle.flaws)
  searched = best_piece(puzzle.stone, puzzle.flaws)

  // The search goes by half degrees, so a player can beat it by a hair.
  best = if weigh(kept) > weigh(searched) { kept } else { searched }
  flaws_found = puzzle.flaws.count(flaw => is_found(flaw, marks))
  Appraisal {
    puzzle,
    cut,
    kept,
    best,
    weight: weigh(kept),
    best_weight: weigh(best),
    flaws_found,
    looks,
  }
}

// What a stone that was passed could have given.
pub type Forgone { pub readonly puzzle: Puzzle, pub readonly best: Piece? }

pub fn forgo(puzzle: Puzzle) -> Forgone {
  claim identical(result.puzzle, puzzle)

  Forgone { puzzle, best: best_piece(puzzle.stone, puzzle.flaws) }
}

pub fn Forgone.weight(self) -> Weight { weigh(@best) }

fn weigh(piece: Piece?) -> Weight {
  if piece is some(it) { weight_of(it.outline) } else { 0 }
}

pub fn is_found(flaw: Point, marks: [Point]) -> Bool {
  claim result == any mark in marks { distance(mark, flaw) <= 4.0 }

  marks.any(mark => distance(mark, flaw) <= finding_distance)
}

pub fn Appraisal.price(self) -> Int {
  claim if @kept is none { result == 0 }

  price_of(@weight)
}

pub proof fn a_heavier_piece_is_never_paid_less(lighter: Appraisal, heavier: Appraisal) {
  require lighter.weight <= heavier.weight
  claim 0 <= lighter.price() <= heavier.price()
}

// The weight as a percentage of the best, to the nearest whole one. A half goes up.
pub fn Appraisal.percent(self) -> Int {
  claim 0 <= result <= 100
  claim if @best_weight > 0 {
    (2 * result - 1) * @best_weight <= 200 * @weight < (2 * result + 1) * @best_weight
  }

  if @best_weight == 0 { return 0 }
  (200 * @weight + @best_weight) / (2 * @best_weight)
}

// The three things for which a star is given.
pub type Merit = fine_cut | all_found | few_looks

pub fn Appraisal.has(self, merit: Merit) -> Bool {
  claim if result { @kept is not none }

  // The share is rounded before it's compared with 97%, so the star begins at 96.5%.
  claim if merit == :fine_cut {
    result == (@weight > 0 and 1000 * @weight >= 965 * @best_weight)
  }

  claim if merit != :fine_cut and @kept is not none {
    result
      == (@flaws_found == @puzzle.flaws.size
        and (merit == :all_found or @looks <= @puzzle.design.par))
  }

  found_all = @flaws_found == @puzzle.flaws.size
  @kept is not none and match merit {
    :fine_cut => @percent() >= fine_percent
    :all_found => found_all
    :few_looks => found_all and @looks <= @puzzle.design.par
  }
}

pub fn Appraisal.stars(self) -> Int {
  claim if @kept is none { result == 0 }
  claim result == [Merit.fine_cut, :all_found, :few_looks].count(merit => @has(merit))

  Merit.all.count(merit => @has(merit))
}
