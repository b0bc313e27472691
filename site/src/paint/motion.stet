// The parts of the picture that ease toward a scene, so that nothing appears all at once.
import ../rules/compass { Compass }
import ../scene { Scene }

// Each number runs from 0 to 1.
pub data Motion {
  luster: F64 = 1.0,
  // There's one for each point of the compass.
  beams: [F64; 8] = [0.0; 8],
}

// Returns whether anything moved.
pub fn Motion.advance(edit self, scene: Scene, seconds: F64) -> Bool {
  before = copy self
  approach(edit @luster, scene.specks.is_empty(), seconds / 0.7)
  for view in Compass.all {
    approach(edit @beams[Int(view)], scene.beam == view, seconds / 0.45)
  }

  self != before
}

fn approach(edit level: F64, is_rising: Bool, step: F64) {
  level = (if is_rising { level + step } else { level - step }).clamp(0.0, 1.0)
}
