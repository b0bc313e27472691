// Finds everywhere that one point inside a stone appears from a loupe.
import ./compass { Compass }
import ./optics { refract }
import ./outline { Facet, Outline }
import ./plane { Point, Segment }
import ./sight_line { SightLine, most_reflections, trace }

// A sight line that comes this near a point goes through it, but for rounding.
pub const exactly = 1e-6

// The sight lines from a loupe that go through a place, from the left of the view to the right.
pub fn images_of(place: Point, stone: Outline, view: Compass) -> List<SightLine> {
  claim every line in result { line.view == view and line.passes(place, exactly) }
  claim every line in result { line.is_traced_in(stone) }

  var lines = List<SightLine>()
  for offset in likely_offsets(place, stone, view) {
    if lines.any(found => (found.offset - offset).abs() <= exactly) { continue }
    line = trace(stone, view, offset) else continue
    if line.passes(place, exactly) { lines.push(line) }
  }

  lines
}

// A line that's reflected on its way to a place starts out toward one of that place's mirror
// images. This aims at each of those through each facet. Most of the guesses are wrong, and tracing
// them shows which.
fn likely_offsets(place: Point, stone: Outline, view: Compass) -> List<F64> {
  targets = mirror_images(place, stone)
  var offsets = List<F64>()
  for facet in stone.facets {
    if not facet.faces(view) { continue }
    heading = refract(view.gaze(), facet.outward)
    for target in targets {
      entry = entry_toward(target, heading, facet.edge) else continue
      offsets.push(entry.dot(view.right()))
    }
  }

  offsets.sorted()
}

// The place itself, its images in each facet, their images, and so on.
fn mirror_images(place: Point, stone: Outline) -> List<Point> {
  var images: List<Point> = [place], newest: List<Point> = [place]
  for _ in 0..most_reflections {
    newest = newest.flat_map(image => {
      stone.facets.filter(facet => facet.depth_of(image) > 0.0).map(facet => facet.mirror(image))
    })

    images.extend(newest)
  }

  images
}

// The point of an edge from which this heading leads to the target.
fn entry_toward(target: Point, heading: Point, edge: Segment) -> Point? {
  share = (target - edge.from).cross(heading) / (edge.to - edge.from).cross(heading)
  if 0.0 <= share <= 1.0 { edge.at(share) } else { none }
}
