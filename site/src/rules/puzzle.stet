// A stone with its hidden flaws, and all that can be seen of them. The claims on Puzzle are the
// game's promises to the player. They spell out their own limits, so that a slip in one of the
// code's constants can't move a promise with it.
import ./compass { Compass }
import ./design { Design }
import ./images { exactly, images_of }
import ./outline { Outline }
import ./plane { Point, distance }
import ./sight_line { Leg, SightLine }

// No flaw is nearer than this to the edge, or to another flaw.
pub const edge_margin = 12.0
pub const flaw_spacing = 20.0

// A speck is known by the sight line on which it's seen. That doesn't say how far along the line
// its flaw is, or which flaw that is.
pub type Puzzle {
  pub readonly design: Design,
  pub readonly stone: Outline,
  pub readonly views: List<Compass>,
  pub readonly flaws: List<Point>,
  pub readonly specks: List<SightLine>,
}
  // There are exactly as many flaws as the design states, all inside the stone and well apart.
  claim @flaws.size == @design.flaw_count
  claim are_well_placed(@flaws, @stone)
  // Every speck is the image of a real flaw, along a line that's traced from an allowed view.
  claim every speck in @specks { is_true_image(speck, @stone, @views, @flaws) }
  // Two of the allowed views show each flaw, along lines that cross there at 30° or more.
  claim every flaw in @flaws { is_seen_twice(flaw, @specks) }

spec fn are_well_placed(flaws: [Point], stone: Outline) -> Bool {
  every i, flaw in flaws {
    (every facet in stone.facets { facet.depth_of(flaw) >= 12.0 })
      and every j in 0..i { distance(flaw, flaws[j]) >= 20.0 }
  }
}

pub spec fn is_seen_twice(flaw: Point, specks: [SightLine]) -> Bool {
  any a in specks {
    any b in specks { a.view != b.view and cross_clearly_at(flaw, a, b) }
  }
}

spec fn is_true_image(speck: SightLine, stone: Outline, views: [Compass], flaws: [Point]) -> Bool {
  views.has(speck.view) and speck.is_traced_in(stone) and any flaw in flaws {
    any leg in speck.legs { leg.path.distance_to(flaw) <= 1e-6 }
  }
}

spec fn cross_clearly_at(flaw: Point, a: SightLine, b: SightLine) -> Bool {
  any one in a.legs {
    any other in b.legs {
      one.path.distance_to(flaw) <= 1e-6
        and other.path.distance_to(flaw) <= 1e-6
        and one.heading.cross(other.heading).abs() >= 0.5
    }
  }
}

// This is the only way to make a Puzzle. It's none unless the flaws are fairly placed.
pub fn Puzzle.of(design: Design, stone: Outline, views: [Compass], flaws: [Point]) -> Puzzle? {
  claim if result is some(puzzle) {
    puzzle.design == design and identical(puzzle.stone, stone) and identical(puzzle.flaws, flaws)
  }

  // A fair puzzle is never refused.
  claim if flaws.size == design.flaw_count and are_well_placed(flaws, stone) {
    (result is not none)
      == every flaw in flaws { is_seen_twice(flaw, specks_of(flaws, stone, views)) }
  }

  if flaws.size != design.flaw_count { return none }
  for i, flaw in flaws {
    if not has_room_for(flaw, stone, flaws[..i]) { return none }
  }

  specks = specks_of(flaws, stone, views)
  if not flaws.all(flaw => is_revealed(flaw, specks)) { return none }
  Puzzle { design, stone, views, flaws, specks }
}

pub fn has_room_for(flaw: Point, stone: Outline, others: [Point]) -> Bool {
  stone.holds(flaw, margin: edge_margin)
    and others.all(other => distance(flaw, other) >= flaw_spacing)
}

// The specks come in order across each view, so that their order gives nothing away.
pub fn specks_of(flaws: [Point], stone: Outline, views: [Compass]) -> List<SightLine> {
  claim every speck in result { is_true_image(speck, stone, views, flaws) }

  var specks = List<SightLine>()
  for view in views {
    for flaw in flaws { specks.extend(images_of(flaw, stone, view)) }
  }

  specks.sorted_by(speck => (Int(speck.view), speck.offset))
}

// Whether these specks are enough to fix where a flaw is.
pub fn is_revealed(flaw: Point, specks: [SightLine]) -> Bool {
  claim result == is_seen_twice(flaw, specks)

  specks.any(a => specks.any(b => a.view != b.view and meet_squarely(flaw, a, b)))
}

fn meet_squarely(flaw: Point, a: SightLine, b: SightLine) -> Bool {
  a.legs.any(one => {
    runs_through(one, flaw)
      and b.legs.any(other => runs_through(other, flaw) and are_apart(one, other))
  })
}

fn runs_through(leg: Leg, flaw: Point) -> Bool { leg.path.distance_to(flaw) <= exactly }

// The sine of 30° is a half. Legs that run in opposite directions are no better than parallel ones.
fn are_apart(one: Leg, other: Leg) -> Bool { one.heading.cross(other.heading).abs() >= 0.5 }
