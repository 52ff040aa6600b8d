// The call that comes after a held one. Each scene is heard live and from a file.

import ./listening { expect_calls, quiet_hedge, warbler }
import ./src/scenes { Scene }
import ./src/tuning { Settings }

const no_gaps = Settings { ..warbler, min_gap_ms: 0, trill_gap_ms: 0 }

// Returns `count` times, one each `period` from 1 s.
fn evenly(count: Size, period: F64) -> List<F64> {
  List.filled_by(count, i => 1.0 + period * F64(i))
}

fn add_whistles(
  edit scene: Scene,
  times: [F64],
  length: F64 = 0.5,
  amplitude: F64 = 0.1,
  glide_hz: F64 = 0.0,
) {
  for at in times {
    scene.add_note(at, length, 3_800.0, amplitude, glide_hz, attack: 0.02)
  }
}

fn add_second_bird(edit scene: Scene, at: F64, amplitude: F64) {
  scene.add_note(at, 0.15, 4_500.0, amplitude, attack: 0.02)
}

test "each of ten whistles is heard" {
  var scene = quiet_hedge(48_000)
  add_whistles(edit scene, evenly(10, 1.25))
  expect_calls(scene, evenly(10, 1.25), each(warbler, no_gaps))
}

test "whistles with 0.4 s between them are each heard" {
  var scene = quiet_hedge(each(48_000, 44_100, 16_000))
  add_whistles(edit scene, evenly(10, 0.9))
  expect_calls(scene, evenly(10, 0.9))
}

test "whistles of 3 s are each heard, even if they glide" {
  var scene = quiet_hedge(48_000)
  add_whistles(edit scene, evenly(5, 3.4), length: 3.0, glide_hz: each(0.0, 600.0))
  expect_calls(scene, evenly(5, 3.4))
}

test "a faint bird is heard half a second after a loud whistle" {
  var scene = quiet_hedge(48_000)
  add_whistles(edit scene, [1.0], length: 1.0, amplitude: 0.3)
  add_second_bird(edit scene, 2.5, 0.02)
  expect_calls(scene, [1.0, 2.5])
}

test "whistles that die away in an echo are each heard" {
  var scene = quiet_hedge(48_000)
  for at in evenly(10, 1.25) {
    scene.add_swell(at, 1.0, hz: 3_800.0, amplitude: time => {
      0.1 * min(time / 0.02, 1.0) * F64(0.5).pow(max(time - 0.5, 0.0) / 0.03)
    })
  }

  expect_calls(scene, evenly(10, 1.25))
}

test "whistles in gusts are each heard" {
  var scene = Scene(48_000, 20.0)
  scene.add_hiss(1, time => 0.001 + 0.004 * time.sin().powi(2))
  add_whistles(edit scene, evenly(10, 1.25))
  expect_calls(scene, evenly(10, 1.25))
}

test "a whistle that the minimum gap drops doesn't hide the next" {
  var scene = quiet_hedge(48_000)
  add_whistles(edit scene, evenly(10, 1.25))
  expect_calls(scene, [1.0, 3.5, 6.0, 8.5, 11.0], Settings { ..warbler, min_gap_ms: 2_000 })
}

test "a whistle of 15 s is one onset" {
  var scene = quiet_hedge(48_000)
  add_whistles(edit scene, [1.0], length: 15.0)
  expect_calls(scene, [1.0], each(warbler, no_gaps))
}

test "a loud bird is heard during a long faint whistle" {
  var scene = quiet_hedge(48_000)
  add_whistles(edit scene, [1.0], length: 15.0, amplitude: 0.01)
  add_second_bird(edit scene, 8.0, 0.3)
  expect_calls(scene, [1.0, 8.0])
}
