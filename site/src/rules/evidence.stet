// What the specks say about whether the marks are right. It's all found from a Game's public side,
// so none of it can give a flaw away.
import ./game { Game }
import ./images { exactly, images_of }
import ./plane { Point }
import ./sight_line { SightLine }
import ./specks { explaining_distance }

// Lines count as parallel if the sine of the angle between them is no more than this.
const least_sine = 1e-3

// A wrong mark would have shown a speck that isn't there. A sound one is just where two lines of
// its own cross. Being near enough to explain their specks is only a guess, since the saw comes to
// rest far closer to a mark than that.
pub type Verdict = sound | guess | wrong

// A speck that would have been seen if the mark at this index were a flaw.
pub data MissingSpeck { line: SightLine, mark: Size }

// All that the specks say about whether the marks are right. There's a verdict for each mark.
pub data Check { missing: List<MissingSpeck>, verdicts: List<Verdict> }

pub fn check_marks(game: Game) -> Check {
  seen = game.looks.flat_map(view => game.seen_from(view))
  var missing = List<MissingSpeck>(), verdicts = List<Verdict>(), claims = List<List<SightLine>>()
  for index, mark in game.marks {
    images = game.looks.flat_map(view => images_of(mark, game.stone(), view))
    lacking = images.filter(image => count_near(image, seen, explaining_distance) == 0)
    lines = seen.filter(line => line.passes(mark, exactly))
    is_fixed = images.all(image => count_near(image, seen, exactly) > 0)
      and lines.any(a => lines.any(b => cross_at(mark, a, b)))
    missing.extend(lacking.map(line => MissingSpeck { line, mark: index }))
    verdicts.push(if not lacking.is_empty() { :wrong } else if is_fixed { :sound } else { :guess })
    claims.push(if is_fixed { images } else { [] })
  }

  // A mark can't lean on a line that belongs to another.
  claimed = claims.flat_map(lines => lines)
  for index, lines in claims {
    if lines.any(line => count_near(line, claimed, exactly) > count_near(line, seen, exactly)) {
      verdicts[index] = :guess
    }
  }

  // If every flaw seems found and a speck is left over, any of the marks may be a false crossing.
  if game.marks_left() == 0 and verdicts.all(it => it == :sound) and claimed.size != seen.size {
    verdicts.fill(:guess)
  }

  Check { missing, verdicts }
}

// How many of the lines are at this one's place in its eyepiece.
fn count_near(line: SightLine, lines: [SightLine], tolerance: F64) -> Int {
  lines.count(other => other.view == line.view and other.offset.is_near(line.offset, tolerance))
}

// Two loupes can see one path from its two ends, and that's no crossing.
fn cross_at(place: Point, a: SightLine, b: SightLine) -> Bool {
  (ones, others) = (headings_at(place, a), headings_at(place, b))
  not ones.is_empty()
    and not others.is_empty()
    and ones.all(one => others.all(other => one.cross(other).abs() > least_sine))
}

fn headings_at(place: Point, line: SightLine) -> List<Point> {
  line.legs.filter(leg => leg.path.distance_to(place) <= exactly).map(leg => leg.heading)
}
