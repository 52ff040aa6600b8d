// A loud bird over a fainter sound that goes on and on. Each scene is heard live and from a file.

import random
import ./listening { detect, expect_calls, has_onset, pick, rates }
import ./src/scenes { Scene, evenly, gusts, quiet_hedge, warbler }
import ./src/tuning { Band, Settings }

const no_min_gap = Settings { ..warbler, min_gap_ms: 0 }

// The cricket chirps from 0.5 s to 19.5 s.
fn hedge_with_cricket(chirps_per_second: Int = 8) -> Scene {
  var scene = quiet_hedge()
  scene.add_cricket(evenly(19 * chirps_per_second, 1.0 / F64(chirps_per_second), from: 0.5))
  scene
}

fn add_calls(edit scene: Scene, times: [F64], amplitude: F64 = 0.3) {
  scene.add_notes(times, 0.15, 3_600.0, amplitude)
}

test "a faint cricket doesn't hide a loud bird" {
  var scene = hedge_with_cricket(each(8, 25))
  add_calls(edit scene, [2.0, 8.0, 14.0], each(0.3, 0.12))
  expect_calls(scene, [0.5, 2.0, 8.0, 14.0])
}

test "a loud trill over a cricket is one call" {
  var scene = hedge_with_cricket()
  scene.add_notes(evenly(20, 0.06, from: 2.0), 0.03, 4_000.0, 0.3)
  add_calls(edit scene, [6.0])
  expect_calls(scene, [0.5, 2.0, 6.0], each(warbler, no_min_gap))
}

test "a loud call within the minimum gap of a cricket's onset is dropped" {
  var scene = hedge_with_cricket()
  add_calls(edit scene, [0.9, 3.0])
  expect_calls(scene, [0.5, 3.0])
  expect_calls(scene, [0.5, 0.9, 3.0], no_min_gap)
}

test "a loud call within the trill gap of a cricket's onset is dropped" {
  var scene = hedge_with_cricket()
  add_calls(edit scene, [0.6, 3.0])
  expect_calls(scene, [0.5, 3.0], no_min_gap)
}

test "a wind that rises during a call doesn't hide the calls after it" {
  set_time_limit(120s)

  var scene = Scene(16_000, 64.0)
  scene.add_rumble(each(1..=4), time => if time < 1.05 { 0.005 } else { 0.05 })
  times = evenly(21, 3.0)
  scene.add_notes(times, 0.15, 700.0, 0.7)
  expect_calls(scene, times, Settings {
    band: Band { low_hz: 100, high_hz: 1_500 },
    trill_gap_ms: 500,
  })
}

test "no faint sound hides a sudden call that's ten times as loud" {
  set_time_limit(120s)

  var rng = random.new(each(0..150))
  trill_gap_ms = pick(edit rng, [50, 200, 200, 500, 800])
  trill_gap = F64(trill_gap_ms) / 1_000.0
  reach = max(1.0, 2.0 * trill_gap)
  at = 0.5 + reach + rng.float()
  var scene = Scene(pick(edit rng, rates), at + 0.2)

  // An earlier loud call ends as late as it may. The faint sound is a choppy wind or a trill.
  scene.add_note(at - reach - 0.05, 0.05, 4_000.0, 0.8)
  strength = 0.005 + 0.02 * rng.float()
  if rng.chance(0.3) {
    period = 0.02 + 0.03 * rng.float()
    scene.add_wind(rng.below(1_000), time => 0.1 * strength * gusts(time, period))
  } else {
    period = 0.02 + (trill_gap - 0.04) * rng.float()
    (length, hz) = (period * (0.3 + 0.6 * rng.float()), 3_200.0 + 1_600.0 * rng.float())
    var time = 0.21
    while time + length < at + 0.2 {
      scene.add_note(time, length, hz, strength)
      time += period
    }

    scene.add_note(time, at + 0.199 - time, hz, strength)
  }

  (hz, attack) = (3_200.0 + 1_600.0 * rng.float(), 0.001 + 0.019 * rng.float())
  scene.add_note(at, 0.1, hz, 10.0 * scene.peak(at - reach + 0.001, at), attack: attack)
  settings = Settings { ..warbler, trill_gap_ms: u32(trill_gap_ms), min_gap_ms: 100 }
  earlier = detect(scene, settings).filter(time => time < at - 0.02)
  expect_calls(scene, earlier + [at], settings)
}

test "a faint steady tone doesn't hide a call ten times as loud, with a margin of 4 or 5" {
  var scene = quiet_hedge(48_000, seed: each(1..=3))
  scene.add_note(1.0, 19.0, 4_500.0, 0.01)
  scene.add_note(15.0, 0.15, 3_600.0, 0.1, attack: 0.02)
  expect_calls(scene, [1.0, 15.0], Settings { ..warbler, margin: each(2.5, 4.0, 5.0) })
}

test "no faint tone hides a sudden call ten times as loud, with any margin up to 5" {
  set_time_limit(120s)

  var rng = random.new(each(0..150))
  at = 2.0 + 5.0 * rng.float()
  var scene = quiet_hedge(pick(edit rng, rates), at + 0.3)

  // The tone may be sounding when the stream starts, and then it has no onset.
  (start, amplitude) = (0.5 * F64(rng.below(2)), 0.004 * F64(15).pow(rng.float()))
  scene.add_note(start, at + 0.25 - start, 3_200.0 + 1_600.0 * rng.float(), amplitude)
  (hz, attack) = (3_200.0 + 1_600.0 * rng.float(), min(0.001 + 0.04 * rng.float(), 0.02))
  scene.add_note(at, 0.15, hz, 10.0 * amplitude, attack: attack)
  settings = Settings { ..warbler, margin: min(2.0 + 4.0 * rng.float(), 5.0) }

  // A high margin can take the faintest tones' own start for part of the hiss.
  is_clear = start > 0.0 and amplitude > 0.002 * settings.margin
  is_reported = is_clear or (start > 0.0 and detect(scene, settings).size > 1)
  expect_calls(scene, if is_reported { [start, at].list() } else { [at].list() }, settings)
}

test "a call that's only twice as loud as a cricket is part of its trill" {
  var scene = hedge_with_cricket()
  add_calls(edit scene, [2.0, 8.0, 14.0], 0.02)
  expect_calls(scene, [0.5])
}

test "a trill that gains a decibel with each note is one call" {
  var scene = quiet_hedge()
  for note in 0..35 {
    scene.add_note(1.0 + 0.06 * F64(note), 0.03, 4_000.0, 0.01 * F64(10).pow(F64(note) / 20.0))
  }

  expect_calls(scene, [1.0])
}

test "a slow trill is one call, if the trill gap is long enough" {
  var scene = quiet_hedge()
  scene.add_notes(evenly(10, 1.2), 0.03, 4_000.0, 0.3)
  expect_calls(scene, [1.0], Settings { ..warbler, trill_gap_ms: 1_500 })
}

test "no note begins a call if it's under three times as loud as one in the trill gap before it" {
  set_time_limit(120s)

  var rng = random.new(each(0..150))
  trill_gap_ms = pick(edit rng, [100, 200, 200, 500, 1_500])
  trill_gap = F64(trill_gap_ms) / 1_000.0
  var scene = quiet_hedge(pick(edit rng, rates), 0.5 + 6.0 * trill_gap)

  // A cricket keeps the call going between the notes, which come as close together as 30 ms.
  scene.add_cricket(evenly(6 * trill_gap_ms / 50, 0.05, from: 0.2))

  var time = 0.25 + trill_gap * rng.float()
  for note in 1..=4 {
    attack = 0.003 + 0.007 * rng.float()
    scene.add_note(time, 0.025, 3_600.0, 0.01 * F64(2.95).powi(note), attack: attack)
    time += [0.03, trill_gap + 0.015, 0.03 + (trill_gap - 0.03) * rng.float()][rng.below(3)]
  }

  expect_calls(scene, [0.2], Settings { ..no_min_gap, trill_gap_ms: u32(trill_gap_ms) })
}

test "two notes 30 ms apart aren't one far louder note, wherever they fall among the hops" {
  var scene = quiet_hedge(each(rates), 1.0)
  scene.add_cricket(evenly(14, 0.05, from: 0.2))

  at = 0.6 + 0.001 * F64(each(0..10))
  scene.add_note(at, 0.025, 3_600.0, 0.0295, attack: 0.01)
  scene.add_note(at + 0.03, 0.025, 3_600.0, 0.087)
  expect_calls(scene, [0.2], no_min_gap)
}

test "one note is one onset, however it swells" {
  set_time_limit(120s)

  var rng = random.new(each(0..300))
  var scene = quiet_hedge(pick(edit rng, rates), 0.7)
  (amplitude, seconds) = (0.03 * F64(30).pow(rng.float()), 0.003 * F64(30).pow(rng.float()))
  (at, shape) = (0.2 + 0.01 * rng.float(), rng.below(4))
  scene.add_swell(at, 0.3, time => {
    part = min(time / seconds, 1.0)
    amplitude * match shape {
      0 => part
      1 => part * part
      2 => F64(1_000).pow(part - 1.0)
      else => if time < min(seconds, 0.02) { 0.3 } else { 1.0 }
    }
  })

  // A step that's held is a note of its own, unless the trill gap bridges it.
  trill_gap_ms = if shape == 3 { 15 } else { 0 }
  expect detect(scene, Settings { ..no_min_gap, trill_gap_ms: u32(trill_gap_ms) }).size == 1
}

test "gusts over a cricket cost no clips" {
  set_time_limit(120s)

  // With this ceiling, the cricket keeps its call going however strong the wind is.
  var scene = hedge_with_cricket()
  period = each(0.5, 0.8, 2.0)
  scene.add_wind(each(1, 2), time => {
    if 1.0 < time < 1.0 + 8.0 * period { 0.2 * gusts(time - 1.0, period) } else { 0.0 }
  })

  band = each(warbler.band, Band { low_hz: 4_650, high_hz: 4_750 })
  expect_calls(scene, [0.5], Settings { band, min_gap_ms: 0, ceiling: 0.004 })
}

test "a song that leaps far louder is two calls" {
  var scene = quiet_hedge(seconds: 3.0)
  for note in 0..30 {
    scene.add_note(0.5 + 0.06 * F64(note), 0.03, 4_000.0, if note < 15 { 0.02 } else { 0.3 })
  }

  expect_calls(scene, [0.5, 1.4])
}

test "a slow chirper hides calls, until the floor is raised above it" {
  var scene = hedge_with_cricket(3)
  times = [2.0, 6.0, 10.0, 14.0]
  add_calls(edit scene, times)
  found = detect(scene)
  expect not times.any(at => has_onset(found, at))
  expect_calls(scene, times, Settings { ..warbler, floor: 0.02 })
}
