// Where a call ends. With no lead-in and no tail, a clip is just its call.

import random
import sim
import ./listening { clip_live, detect, expect_clips, pick, rates, scene_clips }
import ./src/odd
import ./src/plain
import ./src/repertoire { Kind, add_call, any_call }
import ./src/scenes { Scene, chirp_length, evenly, evenly_until, gusts, quiet_hedge, warbler }
import ./src/tuning { Band, ClipSettings, Settings }

const bare = ClipSettings { lead_in_ms: 0, tail_ms: 0 }

// These stop at once.
const clear_kinds: List<Kind> = [:gliding, :pulsing, :warble, :uneven_trill]

fn expect_spans(scene: Scene, expected: [(F64, F64)], lengths: ClipSettings, settings: Settings) {
  rate = F64(scene.rate)
  found = scene_clips(scene, lengths, settings)
    .map(clip => (F64(clip.start) / rate, F64(clip.end) / rate))
  expect found.size == expected.size
  for i, (start, end) in expected {
    expect (found[i].0 - start).abs() <= 0.05 and (found[i].1 - end).abs() <= 0.05
  }
}

test "a clear call ends within 50 ms of its sound, though a gust rises or falls meanwhile" {
  set_time_limit(120s)

  var rng = random.new(each(0..150))
  var scene = Scene(pick(edit rng, rates), 5.0)
  (gust, period, phase) = (0.004 * F64(rng.below(2)), 2.0 + 6.0 * rng.float(), 8.0 * rng.float())
  scene.add_hiss(rng.below(1_000), time => 0.001 + gust * gusts(time + phase, period))
  at = 1.0 + 0.01 * rng.float()
  call = any_call(edit rng, clear_kinds, shortest: 0.03, softest: 0.05, loudest: 0.5)
  end = add_call(edit scene, at, call)
  settings = Settings {
    ..warbler,
    trill_gap_ms: u32(pick(edit rng, [200, 200, 500])),
    floor: if rng.chance(0.5) { 0.002 } else { 0.0 },
  }

  expect_spans(scene, [(at, end)], bare, settings)
}

test "any loud call over a faint cricket ends when it does" {
  set_time_limit(120s)

  var rng = random.new(each(0..100))
  var scene = quiet_hedge(pick(edit rng, rates), 9.0)
  chirps = evenly_until(8.9, 0.03 + 0.15 * rng.float(), from: 0.2)
  scene.add_cricket(chirps)
  at = 4.0 + rng.float()
  call = any_call(edit rng, clear_kinds, shortest: 0.03, softest: 0.1, loudest: 0.5)
  end = add_call(edit scene, at, call)

  // The detector can count the cricket again after a warble, and that onset has a span too.
  again = detect(scene).filter(onset => onset > end)
  cricket_end = chirps[chirps.size - 1] + chirp_length
  expected = [(0.2, 3.7), (at, end)] + again.map(onset => (onset, min(onset + 3.5, cricket_end)))
  expect_spans(scene, expected, ClipSettings { ..bare, longest_ms: 3_500 }, warbler)
}

test "a cricket or a faint whistle has its whole span, though a loud call comes and goes" {
  var scene = quiet_hedge(each(rates), 6.0)
  if each(true, false) {
    scene.add_cricket(evenly(33, 0.125))
  } else {
    scene.add_note(1.0, 4.02, 4_700.0, 0.01)
  }

  scene.add_note(2.06, each(0.15, 1.0), 3_800.0, 0.3, attack: each(0.003, 0.02))
  expect_clips(scene_clips(scene, bare), scene.rate, [(1.0, 5.02, 2, 0.3)])
}

test "a cricket that's too faint to be a call doesn't lengthen one" {
  var scene = quiet_hedge(seconds: 4.0)
  scene.add_cricket(evenly(30, 0.125, from: 0.1))
  scene.add_note(2.0, 0.15, 3_800.0, each(0.03, 0.3))
  expect_spans(scene, [(2.0, 2.15)], bare, Settings { ..warbler, floor: 0.015 })
}

test "a trill lasts until its last note, though it grows far softer" {
  var scene = quiet_hedge(each(rates), 4.0)
  (is_sudden, loudest) = (each(true, false), 0.3)
  for note in 0..30 {
    softening = if is_sudden { F64(min(note, 1)) } else { F64(note) / 29.0 }
    scene.add_note(1.0 + 0.06 * F64(note), 0.03, 4_000.0, loudest / F64(30).pow(softening))
  }

  expect_clips(scene_clips(scene, bare), scene.rate, [(1.0, 2.77, 1, loudest)])
}

test "a whistle that the one before it hides is still kept" {
  var scene = quiet_hedge(each(rates), 6.0)
  pause = 0.02 * F64(each(1..=15))
  scene.add_notes(evenly(5, 0.5 + pause), 0.5, 3_800.0, 0.1)
  expect_spans(scene, [(0.75, 4.0 + 4.0 * pause)], ClipSettings {}, warbler)
}

test "a dropped call just outside a span isn't kept, however it falls among the hops" {
  set_time_limit(120s)

  var scene = quiet_hedge(each(rates), 2.0)
  scene.add_note(1.0, 0.1, 3_800.0, 0.1)
  at = 1.34 + 0.002 * F64(each(0..5))
  scene.add_note(at, 0.3, 3_800.0, each(0.01, 0.1, 0.9), attack: each(0.003, 0.02))
  expect_clips(scene_clips(scene, bare), scene.rate, [(1.0, 1.1, 1, 0.1)])
}

test "a call that dies away in an echo is kept until that's faint" {
  var scene = quiet_hedge(seconds: 4.0)
  half_life = each(0.03, 0.1, 0.3)
  scene.add_swell(1.0, 3.0, time => {
    0.1 * min(time / 0.003, 1.0) * F64(0.5).pow(max(time - 0.5, 0.0) / half_life)
  })

  [clip] = scene_clips(scene, bare)[..] else panic("not one clip")
  halvings = (F64(clip.end) / F64(scene.rate) - 1.5) / half_life
  expect 2.0 <= halvings <= 7.0
}

test "a whistle in a narrow band ends when it does" {
  set_time_limit(120s)

  var scene = Scene(each(rates), 3.0)
  scene.add_hiss(each(0..10), _ => 0.01)
  scene.add_note(1.0, 0.5, 3_800.0, 0.2)
  band = Band { low_hz: 3_800, high_hz: u32(each(3_800, 3_900, 4_200)) }
  expect_spans(scene, [(1.0, 1.5)], bare, Settings { band, margin: 4.0 })
}

test "a whistle that drops to a far softer note lasts until that stops" {
  var scene = quiet_hedge(each(rates), 4.0)
  (loud_seconds, soft) = (each(0.03, 1.0), each(0.01, 0.05))
  scene.add_swell(1.0, 2.0, time => if time < loud_seconds {
    0.3 * min(time / 0.003, 1.0)
  } else {
    soft
  })

  expect_clips(scene_clips(scene, bare), scene.rate, [(1.0, 3.0, 1, 0.3)])
}

test "any sound and settings get exactly the plain clips" (length: u8) {
  rate = sim.one_of([1_000, 3_000, 4_000, 22_050])
  samples = odd.any_sound(rate * length / 250, rate / 15)
  (settings, lengths) = (odd.any_settings(rate), odd.any_clip_settings())
  (_, clips) = clip_live(samples, rate, settings, lengths, 1 + Sim.below(rate / 20))
  expect clips == plain.clips(samples, rate, settings, lengths)
}

test "a shortest clip changes no onset, and loses no sample and no strength" (length: u8) {
  rate = sim.one_of([1_000, 3_000, 4_000, 22_050])
  samples = odd.any_sound(rate * length / 100, rate / 15)
  settings = odd.any_settings(rate)
  without = ClipSettings { ..odd.any_clip_settings(), shortest_ms: 0 }
  lengths = ClipSettings { ..without, shortest_ms: u32(1 + Sim.below(1_000)) }
  (onsets_before, clips_before) = clip_live(samples, rate, settings, without, 100)
  (onsets, clips) = clip_live(samples, rate, settings, lengths, 100)
  expect onsets == onsets_before and clips.size == clips_before.size
  for i, before in clips_before {
    expect clips[i].start == before.start and clips[i].end >= before.end
    expect clips[i].onset_count == before.onset_count and clips[i].strength >= before.strength
  }
}

test "calls that overlap in every way get exactly the plain clips" {
  set_time_limit(120s)

  var rng = random.new(each(0..30)), scene = Scene(each(1_000, 3_000), 30.0), time = 0.5
  scene.add_hiss(1, at => 0.001 + 0.01 * gusts(at, 7.0))
  scene.add_notes(evenly(100, 0.1, from: 10.0), 0.03, 450.0, 0.01)
  while time < 27.0 {
    length = 0.02 * F64(100).pow(rng.float())
    scene.add_note(time, length, 250.0 + 100.0 * rng.float(), 0.005 * F64(150).pow(rng.float()))
    time += length * rng.float() + rng.float().powi(2)
  }

  settings = Settings {
    band: Band { low_hz: 150, high_hz: 500 },
    min_gap_ms: u32(pick(edit rng, [0, 500, 2_000])),
    trill_gap_ms: u32(pick(edit rng, [0, 200, 600])),
  }

  (lead_in_ms, tail_ms) = (u32(pick(edit rng, [0, 250, 1_000])), u32(pick(edit rng, [0, 100, 500])))
  longest_ms = lead_in_ms + tail_ms + u32(pick(edit rng, [1, 100, 1_000, 9_000]))
  shortest_ms = each(0, u32(pick(edit rng, [300, 1_500, 3_000])))
  lengths = ClipSettings { lead_in_ms, tail_ms, longest_ms, shortest_ms }
  expected = plain.clips(scene.samples(), scene.rate, settings, lengths)
  expect not expected.is_empty() and scene_clips(scene, lengths, settings) == expected
}
