// The call that comes after a held one. Each scene is heard live and from a file.

import math { tau }
import random
import ./listening { detect, expect_calls, has_onset, pick, rates }
import ./onsets { Detector }
import ./src/scenes { Scene, evenly, gusts, quiet_hedge, warbler }
import ./src/tuning { Band, Settings }

const no_gaps = Settings { ..warbler, min_gap_ms: 0, trill_gap_ms: 0 }

fn add_whistles(
  edit scene: Scene,
  times: [F64],
  length: F64 = 0.5,
  amplitude: F64 = 0.1,
  glide_hz: F64 = 0.0,
) {
  scene.add_notes(times, length, 3_800.0, amplitude, glide_hz, attack: 0.02)
}

fn add_second_bird(edit scene: Scene, at: F64, amplitude: F64) {
  scene.add_note(at, 0.15, 4_500.0, amplitude, attack: 0.02)
}

test "each of ten whistles is heard" {
  var scene = quiet_hedge(48_000)
  add_whistles(edit scene, evenly(10, 1.25))
  expect_calls(scene, evenly(10, 1.25), each(warbler, no_gaps))
}

test "whistles with 0.4 s between them are each heard" {
  var scene = quiet_hedge(each(48_000, 44_100, 16_000))
  add_whistles(edit scene, evenly(10, 0.9))
  expect_calls(scene, evenly(10, 0.9))
}

test "whistles of 3 s are each heard, even if they glide" {
  var scene = quiet_hedge(48_000)
  add_whistles(edit scene, evenly(5, 3.4), length: 3.0, glide_hz: each(0.0, 600.0))
  expect_calls(scene, evenly(5, 3.4))
}

test "a faint bird is heard half a second after a loud whistle" {
  var scene = quiet_hedge(48_000)
  add_whistles(edit scene, [1.0], length: 1.0, amplitude: 0.3)
  add_second_bird(edit scene, 2.5, 0.02)
  expect_calls(scene, [1.0, 2.5])
}

test "whistles that die away in an echo are each heard" {
  var scene = quiet_hedge(48_000)
  for at in evenly(10, 1.25) {
    scene.add_swell(at, 1.0, hz: 3_800.0, amplitude: time => {
      0.1 * min(time / 0.02, 1.0) * F64(0.5).pow(max(time - 0.5, 0.0) / 0.03)
    })
  }

  expect_calls(scene, evenly(10, 1.25))
}

test "whistles in gusts are each heard" {
  var scene = Scene(48_000, 20.0)
  scene.add_hiss(1, time => 0.001 + 0.004 * time.sin().powi(2))
  add_whistles(edit scene, evenly(10, 1.25))
  expect_calls(scene, evenly(10, 1.25))
}

test "a whistle that the minimum gap drops doesn't hide the next" {
  var scene = quiet_hedge(48_000)
  add_whistles(edit scene, evenly(10, 1.25))
  expect_calls(scene, [1.0, 3.5, 6.0, 8.5, 11.0], Settings { ..warbler, min_gap_ms: 2_000 })
}

test "a whistle of 15 s is one onset" {
  var scene = quiet_hedge(48_000)
  add_whistles(edit scene, [1.0], length: 15.0)
  expect_calls(scene, [1.0], each(warbler, no_gaps))
}

test "a loud bird is heard during a long faint whistle" {
  var scene = quiet_hedge(48_000)
  add_whistles(edit scene, [1.0], length: 15.0, amplitude: 0.01)
  add_second_bird(edit scene, 8.0, 0.3)
  expect_calls(scene, [1.0, 8.0])
}

// Returns the amplitude that a second bird needs at a time, to within 5%.
fn amplitude_needed(scene: Scene, at: F64, settings: Settings) -> F64 {
  (samples, start) = (scene.samples(), scene.index(at))
  var detector = Detector(scene.rate, settings)
  var onsets = List.filled(detector.room_for(start), Size(0)), amplitude = 0.001
  _ = detector.feed(samples[..start], edit onsets)
  loop {
    var bird = Scene(scene.rate, 0.16), trial = copy detector
    add_second_bird(edit bird, 0.0, amplitude)
    call = bird.samples()
    block = List.filled_by(scene.index(0.04), i => samples[start + i] + call[i])
    if trial.feed(block, edit onsets) > 0 { return amplitude }
    amplitude *= 1.05
  }
}

test "no held call hides one that has twice the amplitude that it would have needed" {
  set_time_limit(120s)

  var rng = random.new(each(0..200))
  trill_gap_ms = pick(edit rng, [0, 50, 200, 200, 500, 1_500])
  settings = Settings {
    ..warbler,
    min_gap_ms: 100,
    trill_gap_ms: u32(trill_gap_ms),
    floor: if rng.chance(0.5) { 0.002 } else { 0.0 },
  }

  // It stops at once, or it's over when its echo has sunk under the hiss.
  (at, length) = (3.0, min(0.05 + 4.0 * rng.float(), 3.0))
  (amplitude, attack) = (0.03 * F64(20).pow(rng.float()), min(0.001 + 0.03 * rng.float(), 0.02))
  half_life = if rng.chance(0.5) { 0.0001 } else { 0.01 + 0.1 * rng.float() }
  over = at + length + half_life * (amplitude / 0.0002).log2()
  next = over + F64(trill_gap_ms) / 1_000.0 + 0.1 + rng.float().powi(4)

  // The wind is steady, or a gust dies down as the held call begins.
  var scene = Scene(pick(edit rng, rates), next + 0.2)
  gust = if rng.chance(0.3) { 0.003 } else { 0.0 }
  scene.add_hiss(1, time => 0.001 + gust * ((at - time) / 0.3).clamp(0.0, 1.0))

  needed_in_gust = if gust > 0.0 { amplitude_needed(scene, at - 0.5, settings) } else { 0.0 }

  // A note or a whole trill may come just before it, so that a gap drops it.
  for note in 0..pick(edit rng, [0, 0, 1, 40]) {
    scene.add_note(at - 0.07 * F64(note + 1), 0.03, 4_000.0, 0.5 * amplitude)
  }

  needed = amplitude_needed(scene, next, settings)
  (depth, waver_hz) = (0.2 * rng.float(), 3.0 + 20.0 * rng.float())
  waver = if gust > 0.0 { each(0.0, depth) } else { depth }
  scene.add_swell(at, over - at + 0.003, time => {
    fade = min(time / attack, 1.0) * F64(0.5).pow(max(time - length, 0.0) / half_life)
    amplitude * fade * (1.0 + waver * (tau * waver_hz * time).sin())
  })

  // A slight waver has the same flux as a gust that goes on under the call, so it can pass for one.
  may_seem_gusty = gust > 0.0 and waver > 0.0
  add_second_bird(edit scene, next, 2.0 * if may_seem_gusty { needed_in_gust } else { needed })
  expect has_onset(detect(scene, settings), next, tolerance: 0.025)
}

test "a warbling or a harsh call doesn't hide the next" {
  (rate, is_harsh) = (each(16_000, 48_000), each(true, false))
  var scene = if is_harsh { Scene(rate, 6.0) } else { quiet_hedge(rate, 6.0) }
  times = evenly(3, 1.4)
  if is_harsh {
    scene.add_hiss(1, time => if times.any(at => 0.0 <= time - at < 1.0) { 0.1 } else { 0.001 })
  } else {
    for at in times { scene.add_warble(at, 1.0, 0.1) }
  }

  add_second_bird(edit scene, 5.2, 0.01)
  expect_calls(scene, times + [5.2])
}

test "two whistles that overlap hide nothing once both are over" {
  var scene = quiet_hedge(seconds: 5.0)
  add_whistles(edit scene, [1.0], length: 2.0, amplitude: 0.05)
  (length, amplitude) = (each(0.5, 2.0), each(0.02, 0.05, 0.1, 0.12, 0.14, 0.2, 0.6))
  scene.add_note(2.0, length, 4_300.0, amplitude, attack: each(0.003, 0.02))
  next = max(3.0, 2.0 + length) + 0.3
  add_second_bird(edit scene, next, 0.01)
  expect has_onset(detect(scene), next)
}

test "a whistle in a narrow band doesn't hide the next" {
  var scene = quiet_hedge(each(rates), 5.0)
  add_whistles(edit scene, evenly(4, 0.9))
  band = Band { low_hz: 3_800, high_hz: u32(each(3_800, 3_900, 4_200)) }
  expect_calls(scene, evenly(4, 0.9), Settings { band })
}

test "a whistle that lasts about as long as a hold, or longer, is one onset" {
  var scene = quiet_hedge(seconds: 8.0)
  add_whistles(edit scene, [1.0], length: 4.7 + 0.05 * F64(each(0..14)), amplitude: each(0.01, 0.5))
  expect_calls(scene, [1.0], each(warbler, no_gaps))
}

test "whistles over a cricket are each heard, and the cricket isn't counted again" {
  var scene = quiet_hedge(seconds: 12.0)
  chirps_per_second = each(8, 25)
  scene.add_cricket(evenly(11 * chirps_per_second, 1.0 / F64(chirps_per_second), from: 0.3))
  length = each(0.5, 1.5, 3.0)
  times = evenly(3, length + each(0.4, 0.75))
  add_whistles(edit scene, times, length, amplitude: each(0.1, 0.5))
  expect_calls(scene, [0.3] + times)
}

// Each gust swells over 100 ms or more, out of a calm.
fn clips_in_rough_gusts(low_hz: u32, high_hz: u32, trill_gap_ms: u32) -> Int {
  settings = Settings { band: Band { low_hz, high_hz }, min_gap_ms: 0, trill_gap_ms }
  [0.4, 0.5, 0.7, 1.0].sum(period => {
    var scene = Scene(16_000, 20.0)
    scene.add_wind(1, time => 0.001 + 0.06 * gusts(time, period))
    var sharper = Scene(16_000, 20.0)
    sharper.add_wind(2, time => {
      phase = time % (2.0 * period)
      0.001 + 0.03 * (min(phase - 0.5 * period, 1.5 * period - phase) / 0.1).clamp(0.0, 1.0)
    })

    detect(scene, settings).size + detect(sharper, settings).size
  })
}

// These are the counts with a threshold that only ever comes down slowly.
test "rough gusts cost no more clips than if no call were ever held" {
  set_time_limit(120s)

  (low_hz, high_hz, trill_gap_ms, clips) = each(
    (3_000, 5_000, 200, 129),
    (3_000, 5_000, 0, 50),
    (100, 1_500, 200, 129),
    (3_800, 4_000, 200, 106),
  )

  expect clips_in_rough_gusts(u32(low_hz), u32(high_hz), u32(trill_gap_ms)) <= clips
}

test "a choppy wind that goes on under whistles costs no clips after them" {
  var scene = Scene(16_000, 12.0)
  period = each(0.3, 0.5, 0.8)
  scene.add_wind(each(1, 2), time => 0.002 + 0.01 * gusts(time + 0.5 * period, period))
  length = each(0.5, 3.0)
  times = evenly(3, length + 0.7)
  add_whistles(edit scene, times, length, amplitude: 0.3)
  expect_calls(scene, times)
}
