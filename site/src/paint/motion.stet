// The parts of the picture that ease toward a scene, so that nothing appears all at once.
import ../rules/compass { Compass }
import ../rules/specks { SpeckId }
import ../scene { Scene }

// Each number runs from 0 to 1.
pub data Motion {
  luster: F64 = 1.0,
  // The sight lines and specks fade while a cut is planned.
  evidence: F64 = 1.0,
  cutting: F64 = 0.0,
  // There's one for each point of the compass.
  beams: [F64; 8] = [0.0; 8],
  // How much of each speck's sight line has been drawn.
  lines: Map<SpeckId, F64> = Map(),
}

// Returns whether anything moved.
pub fn Motion.advance(edit self, scene: Scene, seconds: F64) -> Bool {
  before = copy self
  approach(edit @luster, scene.specks.is_empty() and scene.plan is none, seconds / 0.7)
  approach(edit @evidence, scene.plan is none, seconds / 0.3)
  if scene.appraisal is none {
    @cutting = 0.0
  } else {
    approach(edit @cutting, true, seconds / 2.6)
  }

  for view in Compass.all {
    approach(edit @beams[Int(view)], scene.beam == view, seconds / 0.45)
  }

  @lines.retain((id, _) => scene.specks.any(speck => speck.id == id))
  for speck in scene.specks {
    approach(edit @lines.get_or_insert(speck.id, 0.0), speck.is_traced, seconds / 0.6)
  }

  self != before
}

fn approach(edit level: F64, is_rising: Bool, step: F64) {
  level = (if is_rising { level + step } else { level - step }).clamp(0.0, 1.0)
}
