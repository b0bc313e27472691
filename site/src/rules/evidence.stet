// What the specks say about whether the marks are right. It's all found from a Game's public side,
// so none of it can give a flaw away.
import ./game { Game }
import ./images { exactly, images_of }
import ./plane { Point }
import ./sight_line { SightLine }
import ./specks { explaining_distance }

// Lines count as parallel if the sine of the angle between them is no more than this.
const least_sine = 1e-3

// A wrong mark would have shown a speck that isn't there. A sound one is just where two lines of
// its own cross. Being near enough to explain their specks is only a guess, since the saw comes to
// rest far closer to a mark than that.
pub type Verdict = sound | guess | wrong

// A speck that would have been seen if the mark at this index were a flaw.
pub data MissingSpeck { line: SightLine, mark: Size }

// All that the specks say about whether the marks are right. There's a verdict for each mark.
pub data Check { missing: List<MissingSpeck>, verdicts: List<Verdict> }

// What the specks say of one mark, taken alone. `lacking` is its images that weren't seen, and
// `own_lines` is the lines that fix it in place, so only a sound mark has any.
data Fit { verdict: Verdict, lacking: List<SightLine> = [], own_lines: List<SightLine> = [] }

// Judges each mark alone, and then takes away the trust in any that the others put in doubt.
pub fn check_marks(game: Game) -> Check {
  seen = game.looks.flat_map(view => game.seen_from(view))
  fits = game.marks.map(mark => fit_of(mark, game, seen))
  owned = fits.flat_map(fit => fit.own_lines)
  var verdicts = fits.map(fit => if shares_a_line(fit, owned, seen) { :guess } else { fit.verdict })

  // If every flaw seems found and a speck is left over, any of the marks may be a false crossing.
  if game.marks_left() == 0 and verdicts.all(it => it == :sound) and owned.size != seen.size {
    verdicts.fill(:guess)
  }

  Check { missing: missing_specks(fits), verdicts }
}

fn fit_of(mark: Point, game: Game, seen: [SightLine]) -> Fit {
  images = game.looks.flat_map(view => images_of(mark, game.stone(), view))
  lacking = images.filter(image => count_near(image, seen, explaining_distance) == 0)
  if not lacking.is_empty() { return Fit { verdict: :wrong, lacking } }
  lines = seen.filter(line => line.passes(mark, exactly))
  is_fixed = images.all(image => count_near(image, seen, exactly) > 0)
    and lines.any(a => lines.any(b => cross_at(mark, a, b)))
  if is_fixed { Fit { verdict: :sound, own_lines: images } } else { Fit { verdict: :guess } }
}

// A mark can't lean on a line that belongs to another. `owned` is every mark's own lines.
fn shares_a_line(fit: Fit, owned: [SightLine], seen: [SightLine]) -> Bool {
  fit.own_lines.any(line => count_near(line, owned, exactly) > count_near(line, seen, exactly))
}

fn missing_specks(fits: [Fit]) -> List<MissingSpeck> {
  var missing = List<MissingSpeck>()
  for mark, fit in fits {
    missing.extend(fit.lacking.map(line => MissingSpeck { line, mark }))
  }

  missing
}

// How many of the lines are at this one's place in its eyepiece.
fn count_near(line: SightLine, lines: [SightLine], tolerance: F64) -> Int {
  lines.count(other => other.view == line.view and other.offset.is_near(line.offset, tolerance))
}

// Two loupes can see one path from its two ends, and that's no crossing.
fn cross_at(place: Point, a: SightLine, b: SightLine) -> Bool {
  (ones, others) = (headings_at(place, a), headings_at(place, b))
  not ones.is_empty()
    and not others.is_empty()
    and ones.all(one => others.all(other => one.cross(other).abs() > least_sine))
}

fn headings_at(place: Point, line: SightLine) -> List<Point> {
  line.legs.filter(leg => leg.path.distance_to(place) <= exactly).map(leg => leg.heading)
}
