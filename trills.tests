// Trills, and the calls around them. Each scene is heard live and from a file.

import ./listening { clips_in, expect_calls, expect_clips }
import ./src/scenes { Scene }

fn hedge(rate: Int, seed: Int) -> Scene {
  var scene = Scene(rate, 20.0)
  scene.add_hiss(seed, _ => 0.001)
  scene
}

test "a faint call is heard after a fast trill" {
  var scene = hedge(48_000, each(1..=3))
  for note in 0..105 { scene.add_note(1.0 + 0.019 * F64(note), 0.013, 4_000.0, 0.3) }
  (at, amplitude) = each((3.35, 0.008), (3.55, 0.006))
  scene.add_note(at, 0.15, 4_500.0, amplitude)
  expect_calls(scene, [1.0, at])
  expect_clips(clips_in(scene), scene.rate, [(0.75, at + 0.65, 2, 0.3)])
}
