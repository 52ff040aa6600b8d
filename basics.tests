// Single notes, trills and wind. Each scene is heard live and from a file.

import math { pi }
import random
import ./listening { detect, expect_calls }
import ./src/scenes { Scene, Trill, evenly, gusts, warbler }
import ./src/tuning { Band, Settings }

// Allows 15 ms, where the other scenes get 20.
fn expect_calls_closely(scene: Scene, times: [F64], settings: Settings = warbler) {
  expect_calls(scene, times, settings, tolerance: 0.015)
}

test "each call is found where it begins, at any common sample rate" {
  var scene = Scene(each(11_025, 16_000, 44_100, 48_000, 96_000, 192_000, 384_000), 1.0)
  scene.add_notes([0.1, 0.703], 0.08, 4_000.0, 0.1)
  expect_calls_closely(scene, [0.1, 0.703])
}

test "a call outside the band, or under the floor, isn't reported" {
  (hz, amplitude) = each((1_500.0, 0.3), (7_000.0, 0.3), (4_000.0, 0.0015))
  var scene = Scene(16_000, 0.5)
  scene.add_note(0.1, 0.08, hz, amplitude)
  expect_calls_closely(scene, [])
}

test "one note is one onset, even with no gaps set" {
  var scene = Scene(16_000, 0.5)
  scene.add_note(0.1, 0.3, 4_000.0, 0.3)
  expect_calls_closely(scene, [0.1], Settings { ..warbler, min_gap_ms: 0, trill_gap_ms: 0 })
}

test "the end of a short note isn't an onset" {
  var scene = Scene(48_000, 0.5)
  scene.add_note(0.1, 0.05, 4_000.0, 0.3)
  expect_calls_closely(scene, [0.1], Settings { ..warbler, min_gap_ms: 0, trill_gap_ms: 0 })
}

test "the end of a trill's long last note isn't an onset" {
  var scene = Scene(48_000, 1.5)
  scene.add_trill(Trill { at: 0.1, notes: 10, period: 0.06, note_length: 0.03, amplitude: 0.3 })
  scene.add_note(0.7, 0.22, 4_000.0, 0.3)
  expect_calls_closely(scene, [0.1])
}

test "a note of any length is one onset, whatever the trill gap" {
  set_time_limit(120s)

  var scene = Scene(each(16_000, 48_000), 0.7)
  scene.add_wind(1, _ => 0.001)
  scene.add_note(0.1, F64(each(2..110)) * 0.005, 4_000.0, each(0.05, 0.7))
  for trill_gap_ms in [0, 20, 50, 200, 500] {
    expect_calls_closely(scene, [0.1], Settings {
      ..warbler,
      min_gap_ms: 0,
      trill_gap_ms: u32(trill_gap_ms),
    })
  }
}

test "a call within the minimum gap of the last onset is left out" {
  var scene = Scene(16_000, 1.0)
  scene.add_notes([0.1, 0.45, 0.8], 0.05, 4_000.0, 0.1)
  expect_calls_closely(scene, [0.1, 0.8])
  expect_calls_closely(scene, [0.1, 0.45, 0.8], Settings { ..warbler, min_gap_ms: 300 })
}

test "a trill that outlasts the minimum gap is one call, and the next trill is another" {
  var scene = Scene(16_000, 4.0)
  scene.add_wind(1, _ => 0.003)
  (notes, period) = each((100, 0.02), (40, 0.05), (11, 0.19))
  note_length = period * each(0.35, 0.9)
  amplitude = each(0.05, 0.5)
  scene.add_trill(Trill { at: 0.3, notes, period, note_length, amplitude })
  scene.add_trill(Trill { at: 3.5, notes: 2, period, note_length, amplitude })
  expect_calls_closely(scene, [0.3, 3.5])
}

test "a trill that swells out of the wind is one call" {
  var scene = Scene(16_000, 2.5)
  scene.add_wind(1, _ => 0.003)
  for note in 0..40 {
    time = 0.05 * F64(note)
    scene.add_note(0.3 + time, 0.025, 4_000.0, 0.002 * F64(10).pow(time))
  }

  expect detect(scene).size == 1
}

test "a long trill is one call, though it grows louder and softer as the bird turns its head" {
  var scene = Scene(16_000, 12.0)
  scene.add_wind(1, _ => 0.001)
  for note in 0..500 {
    time = 1.0 + 0.02 * F64(note)
    scene.add_note(time, 0.01, 4_000.0, 0.1 * F64(2).pow((pi * time).sin()))
  }

  expect detect(scene).size == 1
}

test "long trills of many kinds are each one call, whatever their pace, swell and echo" {
  set_time_limit(120s)

  var rng = random.new(each(0..100))
  period = 0.02 * F64(9.5).pow(rng.float())
  length = period * (0.3 + 0.6 * rng.float())
  (amplitude, glide_hz) = (0.02 + 0.18 * rng.float(), -1_500.0 * rng.float())
  (swing_decibels, half_swing_seconds) = (8.0 * rng.float(), 0.5 + 1.5 * rng.float())
  var scene = Scene(12_000, 10.0), time = 0.3
  while time < 9.5 {
    decibels = swing_decibels * (pi * time / half_swing_seconds).sin() + 2.0 * rng.float()
    scene.add_note(time, length, 4_750.0, amplitude * F64(10).pow(decibels / 20.0), glide_hz)
    time += period
  }

  for _ in 0..rng.below(6) {
    scene.add_echo(0.005 + 0.15 * rng.float(), 0.3 * rng.float())
  }

  scene.add_wind(1, _ => 0.002)
  expect_calls_closely(scene, [0.3])
}

test "gusts that would flood a fixed threshold aren't reported" {
  var scene = Scene(16_000, 8.0)
  period = each(0.8, 2.0)
  scene.add_wind(each(1, 2), time => 0.002 + 0.06 * gusts(time, period))
  expect_calls_closely(scene, [])
  expect detect(scene, Settings { ..warbler, floor: 0.004, ceiling: 0.004 }).size >= 4
}

test "a gale that makes the recorder clip isn't reported" {
  var scene = Scene(16_000, 8.0)
  scene.add_wind(1, time => 0.005 + gusts(time, 4.0))
  expect_calls_closely(scene, [], Settings { band: Band { low_hz: 300, high_hz: 1_500 } })
}

test "the default ceiling lets in no gust, however strong, in any band" {
  set_time_limit(120s)

  var scene = Scene(each(16_000, 48_000), 6.0)
  strength = each(0.1, 0.3, 1.0, 3.0, 10.0)
  scene.add_wind(1, time => strength * (0.01 + gusts(time, 3.0)))
  for (low_hz, high_hz) in [(0, 1_000), (0, 8_000), (300, 1_500), (1_000, 3_000), (3_000, 8_000)] {
    usual = Settings { band: Band { low_hz: u32(low_hz), high_hz: u32(high_hz) } }
    expect detect(scene, usual) == detect(scene, Settings { ..usual, ceiling: 1_000.0 })
  }
}

test "a loud call is heard in a gust, and a faint one in the lull after it" {
  var scene = Scene(16_000, 5.0)
  scene.add_wind(1, time => 0.001 + if time < 2.0 { 0.04 * gusts(time, 2.0) } else { 0.0 })
  scene.add_note(1.0, 0.08, 4_000.0, 0.3)
  scene.add_note(4.5, 0.08, 4_000.0, 0.01)
  expect_calls_closely(scene, [1.0, 4.5])
}

test "a wind that's blowing when the stream begins isn't a call" {
  var scene = Scene(16_000, 0.5)
  scene.add_wind(each(0..5), _ => 0.05)
  expect_calls_closely(scene, [])
}

test "a wind that sets in all at once costs one onset, and later calls are still heard" {
  var scene = Scene(16_000, 4.0)
  scene.add_wind(1, time => if time < 0.5 { 0.0 } else { 0.03 })
  scene.add_note(3.5, 0.08, 4_000.0, 0.3)
  expect_calls_closely(scene, [0.5, 3.5])
}

test "a margin of 1 still hears loud calls in a steady wind" {
  var scene = Scene(16_000, 5.0)
  scene.add_wind(1, _ => 0.01)
  scene.add_notes([1.0, 2.0, 3.0, 4.0], 0.08, 4_000.0, 0.3)
  expect_calls_closely(scene, [1.0, 2.0, 3.0, 4.0], Settings { ..warbler, margin: 1.0 })
}

test "a wind that's too weak to begin a call never hides a loud one" {
  set_time_limit(120s)

  var rng = random.new(each(0..200))
  (low_hz, width) = (rng.between(0, 2) * rng.below(1_500), rng.between(1_000, 4_000))
  band = Band { low_hz: u32(low_hz), high_hz: u32(low_hz + width) }
  strength = 0.002 + 0.01 * rng.float()
  var scene = Scene(16_000, 5.0)
  scene.add_wind(rng.below(1_000), _ => strength)

  // Either the margin or the ceiling holds the threshold near the wind.
  closeness = 0.8 * F64(3).pow(rng.float())
  settings = if rng.chance(0.5) {
    Settings { band, margin: closeness }
  } else {
    Settings { band, ceiling: closeness * strength }
  }

  if not detect(scene, settings).is_empty() { return }

  scene.add_notes([1.0, 2.0, 3.0, 4.0], 0.05, F64(low_hz + width / 2), 0.5)
  expect_calls_closely(scene, [1.0, 2.0, 3.0, 4.0], settings)
}

test "a call gets past a steady hum that would put the threshold over its ceiling" {
  var scene = Scene(16_000, 1.0)
  scene.add_note(0.0, 1.0, 3_300.0, 0.3)
  scene.add_note(0.6, 0.08, 4_500.0, 0.2)
  expect_calls_closely(scene, [])
  expect_calls_closely(scene, [0.6], Settings { ..warbler, ceiling: 0.1 })
}

test "a low ceiling lets in faint calls beside a loud hum, though its level wavers" {
  var scene = Scene(16_000, 2.0)
  scene.add_wind(each(0..20), _ => 0.005)
  scene.add_note(0.0, 2.0, 3_300.0, 0.8)
  scene.add_notes([0.3, 0.9, 1.5], 0.08, 4_500.0, 0.03)
  expect_calls_closely(scene, [0.3, 0.9, 1.5], Settings { ..warbler, ceiling: 0.02 })
}

test "gusts are ignored and a trill is one call, in other bands and at other rates" {
  set_time_limit(120s)

  (rate, low_hz) =
    each((8_000, 500), (11_025, 3_000), (48_000, 1_000), (48_000, 8_000), (250_000, 40_000))
  band = Band { low_hz: u32(low_hz), high_hz: u32(low_hz + 2_000) }
  var scene = Scene(rate, 6.0)
  scene.add_wind(rate, time => 0.002 + 0.06 * gusts(time, 1.5))
  expect_calls_closely(scene, [], Settings { band })
  expect detect(scene, Settings { band, floor: 0.002, ceiling: 0.002, trill_gap_ms: 0 }).size >= 4

  scene.add_notes(evenly(20, 0.06, from: 3.0), 0.03, F64(low_hz + 1_000), 0.3)
  expect_calls_closely(scene, [3.0], Settings { band })
}
