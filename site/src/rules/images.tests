import random
import ./design { Design }
import ./plane { distance, point }
import ./shapes { is_at, prism, square }

test "a point in a prism is seen directly, after one reflection in each side, and after two" {
  lines = images_of(point(10.0, 20.0), prism(), :west)
  expect lines.map(line => line.entry().y.round()) == [-50.0, -20.0, 20.0, 50.0]
  expect lines.map(line => line.leg_through(point(10.0, 20.0), exactly)) == [1, 2, 0, 1]
}

test "a point near a square's corner is seen through two facets, and mirrored in the other two" {
  // Through the top, the lines go 0.4358 across for each 1 down.
  lines = images_of(point(30.0, 30.0), square(), :north_west)
  expect lines.size == 4
  expect is_at(lines[0].entry(), 35.138, -50.0) and is_at(lines[1].entry(), -4.862, -50.0)
  expect is_at(lines[2].entry(), -50.0, -4.862) and is_at(lines[3].entry(), -50.0, 35.138)
}

// The angle from a facet's normal to a path, worked out from the path's ends alone.
fn angle_to(normal: Point, path: Segment) -> F64 {
  normal.cross(path.to - path.from).atan2(normal.dot(path.to - path.from))
}

fn is_on_edge(stone: Outline, facet: Facet, place: Point) -> Bool {
  stone.facets.has(facet) and facet.edge.distance_to(place) < 1e-6
}

test "a line obeys the laws of optics, measured as angles" (
  design: Design,
  view: Compass,
  seed: u32,
) {
  var rng = random.new(seed)
  stone = design.outline(edit rng)
  offset = rng.float() * 110.0 - 55.0
  line = trace(stone, view, offset) else panic("every stone is wider than this")
  expect line.entry().dot(view.right()).is_near(offset, 1e-6)

  inward = -line.legs[0].behind.outward
  outside = angle_to(inward, Segment { from: line.entry() - view.gaze(), to: line.entry() })
  expect (outside.sin() / 1.77).asin().is_near(angle_to(inward, line.legs[0].path), 1e-6)

  for i, leg in line.legs {
    expect is_on_edge(stone, leg.behind, leg.path.from)
      and is_on_edge(stone, leg.ahead, leg.path.to)
    arriving = angle_to(leg.ahead.outward, leg.path)
    is_mirror = arriving.abs() > (1.0 / 1.77).asin()
    if line.legs.get(i + 1) is some(next) {
      expect is_mirror and angle_to(-leg.ahead.outward, next.path).is_near(-arriving, 1e-6)
    } else {
      expect i == 2 or not is_mirror
    }
  }
}

test "no image is missed: any point of any line is seen on it" (
  design: Design,
  view: Compass,
  seed: u32,
) {
  var rng = random.new(seed)
  stone = design.outline(edit rng)
  line = trace(stone, view, rng.float() * 200.0 - 100.0) else return
  for leg in line.legs {
    images = images_of(leg.path.at(0.01 + 0.98 * rng.float()), stone, view)
    expect images.count(image => distance(image.entry(), line.entry()) < 1e-4) == 1
    expect images.map(image => image.offset) == images.map(image => image.offset).sorted()
  }
}
