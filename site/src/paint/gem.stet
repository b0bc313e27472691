// The sapphire itself. The pattern on its face is only decoration, since just its edges turn light.
import browser
import ../rules/outline { Outline }
import ../rules/plane { Point, Segment, point }
import ./drawing { Pen, fill, layer, polygon, stroke }

const toward_lamp = point(-0.6, -0.8)

// `luster` runs from 0, for a dark stone on which lines are easy to follow, to 1 for a blazing one.
pub fn paint_gem(pen: Pen, outline: Outline, luster: F64) {
  paint_halo(pen, outline, luster)
  paint_body(pen, outline)
  layer(pen, 0.18 + 0.82 * luster, () => paint_face(pen, outline))
  for facet in outline.facets {
    polygon(pen, [facet.edge.from, facet.edge.to])
    stroke(pen, "hsl(214 100% {74.0 + 18.0 * facet.outward.dot(toward_lamp)}%)", 0.9)
  }
}

fn paint_halo(pen: Pen, outline: Outline, luster: F64) {
  layer(pen, 0.35 + 0.5 * luster, () => {
    // A shadow is measured in pixels, whatever the pen's scale.
    pen.shadow_blur = F64(pen.canvas.width) / 14.0
    pen.shadow_color = "#2456ff"
    polygon(pen, outline.corners())
    fill(pen, "#0a1a5c")
  })
}

fn paint_body(pen: Pen, outline: Outline) {
  glow = outline.center() + toward_lamp * 25.0
  shade = pen.create_radial_gradient(glow.x, glow.y, 0, glow.x, glow.y, 130)
  shade.add_color_stop(0, "#15328f")
  shade.add_color_stop(1, "#081344")
  polygon(pen, outline.corners())
  pen.fill_style = shade
  pen.fill()
}

// Rings of triangles, as in a brilliant cut. Each ring's corners lie within the last one's sides.
fn paint_face(pen: Pen, outline: Outline) {
  center = outline.center()
  var outer = outline.corners()
  for ring, shrink in [0.8, 0.74, 0.0] {
    inner = List.filled_by(outer.size, i => {
      center.mix(outer[i].mix(outer[(i + 1) % outer.size], 0.5), shrink)
    })

    for i in 0..outer.size {
      next = (i + 1) % outer.size
      paint_triangle(pen, [outer[i], outer[next], inner[i]], center, ring * 31 + i * 2)
      paint_triangle(pen, [outer[next], inner[next], inner[i]], center, ring * 31 + i * 2 + 1)
    }

    outer = inner
  }
}

// A triangle is brighter if it leans toward the lamp, and each has some brightness of its own.
fn paint_triangle(pen: Pen, corners: [Point], center: Point, number: Int) {
  lean = ((corners[0] + corners[1] + corners[2]) / 3.0 - center).normalize_or_zero()
  glint = (F64(number) * 0.618).floor_mod(1.0)
  lightness = 27.0 + 11.0 * lean.dot(toward_lamp) + 27.0 * glint * glint
  polygon(pen, corners)
  fill(pen, "hsl({234.0 - lightness * 0.3} 88% {lightness}%)")
  stroke(pen, "rgb(170 205 255 / 0.3)", 0.25)
}
