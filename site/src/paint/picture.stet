// Puts the whole picture together, from the back to the front.
import browser
import ../rules/compass { Compass }
import ../rules/plane { direction_at, point }
import ../scene { Scene, bench_size, brass, color_of_mark, dial_radius, number_of_wrong }
import ./blade { paint_blade, paint_expected_piece, paint_shade }
import ./gem { paint_gem }
import ./light { paint_beam, paint_sight_line, paint_speck, paint_stalk }
import ./marks { paint_aim, paint_mark, paint_missing }
import ./motion { Motion }
import ./pieces { paint_forgone, paint_pieces }
import ./drawing { Pen, circle, layer, path_through, stroke }

pub fn paint(pen: Pen, scene: Scene, motion: Motion) {
  pixels = F64(pen.canvas.width)
  pen.reset_transform()
  pen.clear_rect(0, 0, pixels, pixels)
  pen.translate(pixels / 2.0, pixels / 2.0)
  pen.scale(pixels / bench_size, pixels / bench_size)
  pen.line_cap = :round
  pen.line_join = :round

  layer(pen, 0.4, () => paint_dial(pen))
  if scene.appraisal is some(appraisal) {
    paint_pieces(pen, appraisal, scene.marks, motion.cutting)
  } else if scene.forgone is some(forgone) {
    paint_forgone(pen, forgone, scene.marks)
  } else {
    paint_whole_stone(pen, scene, motion)
  }
}

fn paint_whole_stone(pen: Pen, scene: Scene, motion: Motion) {
  paint_gem(pen, scene.stone, motion.luster)
  for view in Compass.all {
    layer(pen, motion.beams[Int(view)], () => paint_beam(pen, scene.stone, view))
  }

  layer(pen, motion.evidence, () => paint_specks(pen, scene, motion))
  layer(pen, 1.0 - motion.evidence, () => paint_shade(pen, scene.stone))
  if scene.plan?.piece is some(piece) { paint_expected_piece(pen, scene.stone, piece.outline) }
  for missing in scene.check.missing {
    paint_missing(pen, missing.line.entry(), number_of_wrong(missing.mark, scene.check))
  }

  for i, mark in scene.marks {
    paint_mark(pen, mark, color_of_mark(scene.check.verdicts.get(i)))
  }

  if scene.aim is some(aim) { paint_aim(pen, aim) }
  if scene.plan is some(plan) { paint_blade(pen, plan) }
}

fn paint_specks(pen: Pen, scene: Scene, motion: Motion) {
  is_following = scene.specks.any(speck => speck.is_traced and scene.singled_out == speck.id)
  for speck in scene.specks {
    share = motion.lines.get(speck.id) else 0.0
    if scene.singled_out == speck.id {
      paint_sight_line(pen, speck, share, 1.0)
    } else {
      // The lines that are still to be explained are the ones that matter.
      opacity = if is_following { 0.35 } else if speck.is_explained() { 0.5 } else { 0.95 }
      layer(pen, opacity, () => paint_sight_line(pen, speck, share, 0.55))
    }
  }

  for speck in scene.specks { paint_stalk(pen, speck) }
  for speck in scene.specks {
    paint_speck(pen, speck, if scene.singled_out == speck.id { 3.0 } else { 2.1 })
  }
}

fn paint_dial(pen: Pen) {
  circle(pen, point(0.0, 0.0), dial_radius)
  stroke(pen, brass, 0.4)
  for degrees in 0..360 by 5 {
    toward = direction_at(F64(degrees))
    length = if degrees % 45 == 0 { 5.0 } else { 2.0 }
    path_through(pen, [toward * dial_radius, toward * (dial_radius + length)])
    stroke(pen, brass, 0.35)
  }
}
