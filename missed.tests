// The calls after one whose start wasn't heard. Each scene is heard live and from a file.

import math { pi }
import ./listening { clips_in, detect, warbler }
import ./src/scenes { Scene }

// A hiss with one gust, from 4 to 10 s.
fn hedge_with_gust(rate: Int, seconds: F64, strength: F64, seed: Int) -> Scene {
  var scene = Scene(rate, seconds)
  scene.add_hiss(seed, time => {
    0.001 + if 4.0 < time < 10.0 { strength * (pi * (time - 4.0) / 6.0).sin().powi(2) } else { 0.0 }
  })

  scene
}

fn has_onset(found: [F64], at: F64) -> Bool { found.any(onset => (onset - at).abs() <= 0.02) }

test "a bird that repeats a whistle is heard again after a gust" {
  set_time_limit(120s)

  (gust, count, length, period, attack) =
    each((0.05, 11, 3.0, 3.4, 0.02), (0.1, 11, 3.0, 3.4, 0.003), (0.2, 30, 0.5, 1.25, 0.02))
  var scene = hedge_with_gust(48_000, 40.0, gust, each(1, 2))
  times = List.filled_by(count, i => 1.0 + period * F64(i))
  for at in times { scene.add_note(at, length, 3_800.0, 0.1, attack: attack) }

  // The gust may hide those from 4.75 to 9.75 s.
  found = detect(scene, warbler)
  expect times.all(at => 4.5 < at < 10.0 or has_onset(found, at))
  expect found.all(onset => has_onset(times, onset))
}

test "wind alone gives no onset and no clip" {
  gust = each(0.0, 0.05, 0.1, 0.2)
  var scene = hedge_with_gust(48_000, 20.0, gust, each(1..=3))
  if gust == 0.0 { scene.add_hiss(4, _ => 0.05) }
  expect detect(scene, warbler) == [] and clips_in(scene) == []
}
