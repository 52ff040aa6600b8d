// Trills, and the calls around them. Each scene is heard live and from a file.

import random
import ./listening { expect_calls, expect_clips, pick, rates, scene_clips }
import ./src/scenes { Scene, evenly, quiet_hedge, warbler }
import ./src/tuning { ClipSettings, Settings }

test "a faint call is heard after a fast trill" {
  var scene = quiet_hedge(48_000, seed: each(1..=3))
  scene.add_notes(evenly(105, 0.019), 0.013, 4_000.0, 0.3)
  (at, amplitude) = each((3.35, 0.008), (3.55, 0.006))
  scene.add_note(at, 0.15, 4_500.0, amplitude)
  expect_calls(scene, [1.0, at])
  expect_clips(scene_clips(scene), scene.rate, [(0.75, at + 0.65, 2, 0.3)])
}

test "no trill hides a call that's heard after a whistle of its length and loudness" {
  set_time_limit(120s)

  // Half of them have about one note in each 22 ms, so that a note is compared with the last one.
  var rng = random.new(each(0..150))
  period = if rng.chance(0.5) {
    0.016 + 0.008 * rng.float()
  } else {
    0.008 * F64(23).pow(rng.float())
  }

  (length, amplitude) = (0.3 + 2.5 * rng.float(), 0.02 * F64(30).pow(rng.float()))
  var trill = quiet_hedge(pick(edit rng, rates), length + 1.2), whistle = copy trill
  end = trill.add_even_trill(0.5, length, period, 0.3 + 0.68 * rng.float(), amplitude)
  whistle.add_note(0.5, end - 0.5, 4_000.0, amplitude)
  var scenes = [whistle, trill]
  for edit scene in scenes {
    scene.add_note(end + 0.3, 0.15, 4_500.0, 0.005)
    expect_calls(scene, [0.5, end + 0.3])
  }
}

fn whistle_and_trill(rate: Int, seed: Int) -> Scene {
  var scene = quiet_hedge(rate, seed: seed)
  scene.add_song(1.0)
  scene
}

test "a whistle that leads into a trill is one call, and its clip holds the trill" {
  scene = whistle_and_trill(each(48_000, 44_100, 16_000), each(1, 2))
  expect_calls(scene, [1.0])
  expect_clips(scene_clips(scene), scene.rate, [(0.75, 3.62, 1, 0.3)])
}

test "a whistle and its trill are lengthened as one clip" {
  var scene = quiet_hedge(48_000, 10.0)
  scene.add_song(1.0)
  expect_calls(scene, [1.0])
  clips = scene_clips(scene, ClipSettings { shortest_ms: 5_000 })
  expect_clips(clips, scene.rate, [(0.75, 5.75, 1, 0.3)])
  expect clips[0].end - clips[0].start == 240_000
}

test "a far louder note is heard over the trill that follows a whistle" {
  var scene = whistle_and_trill(48_000, each(1..=3))
  scene.add_note(2.3, 0.15, 3_500.0, 0.6)
  expect_calls(scene, [1.0, 2.3])
  expect_clips(scene_clips(scene), scene.rate, [(0.75, 3.62, 2, 0.6)])
}

test "no trill is counted again partway through, whatever note leads into it" {
  set_time_limit(120s)

  var rng = random.new(each(0..150))
  (length, amplitude) = (0.05 * F64(120).pow(rng.float()), 0.03 * F64(15).pow(rng.float()))
  var scene = quiet_hedge(pick(edit rng, rates), length + 3.5)
  scene.add_note(0.5, length, 3_500.0, amplitude, glide_hz: F64(pick(edit rng, [0, 0, 600])))

  // The trill is anything from faint to as loud as that note.
  (at, period) = (0.5 + length + 0.11 * rng.float(), 0.012 * F64(15).pow(rng.float()))
  trill_amplitude = 0.006 * (amplitude / 0.006).pow(rng.float())
  end = scene.add_even_trill(at, 2.0, period, 0.35 + 0.55 * rng.float(), trill_amplitude)

  // A sound of over 5 s may hide the next call.
  next: List<F64> = if end <= 5.5 { [end + 0.3] } else { [] }
  for time in next { scene.add_note(time, 0.15, 4_500.0, 0.01) }
  expect_calls(scene, [0.5] + next)
}

test "a trill after a whistle isn't counted again if its notes keep step with the hops" {
  var scene = quiet_hedge(25_600, 4.0)
  scene.add_note(0.5, 0.5, 3_500.0, 0.1)
  _ = scene.add_even_trill(1.02 + 0.001 * F64(each(0..5)), 2.0, 0.025, each(0.4, 0.6, 0.8), 0.02)
  expect_calls(scene, [0.5])
}

test "a call just over a trill gap after a chirp isn't taken for more of that one" {
  var scene = quiet_hedge(each(rates), 1.5)
  scene.add_note(0.5, 0.03, 3_800.0, 0.1)
  at = 0.755 + 0.002 * F64(each(0..5))
  scene.add_note(at, 0.1, 4_500.0, each(0.01, 0.1), attack: each(0.003, 0.02))
  expect_calls(scene, [0.5, at], Settings { ..warbler, min_gap_ms: 0 })
}
