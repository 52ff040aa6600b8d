// The calls after one whose start wasn't heard. Each scene is heard live and from a file.

import math { pi, tau }
import random
import ./listening { detect, expect_calls, expect_clips, has_onset, pick, rates, scene_clips }
import ./onsets { Detector }
import ./src/repertoire { Kind, add_call, any_call }
import ./src/scenes { Scene, evenly, gusts, quiet_hedge, warbler }
import ./src/tuning { Band, Settings }

// A hiss with one gust, from 4 to 10 s.
fn hedge_with_gust(rate: Int, seconds: F64, strength: F64, seed: Int) -> Scene {
  var scene = Scene(rate, seconds)
  scene.add_hiss(seed, time => {
    0.001 + if 4.0 < time < 10.0 { strength * (pi * (time - 4.0) / 6.0).sin().powi(2) } else { 0.0 }
  })

  scene
}

test "a bird that repeats a whistle is heard again after a gust" {
  set_time_limit(120s)

  (gust, count, length, period, attack) =
    each((0.05, 11, 3.0, 3.4, 0.02), (0.1, 11, 3.0, 3.4, 0.003), (0.2, 30, 0.5, 1.25, 0.02))
  var scene = hedge_with_gust(48_000, 40.0, gust, each(1, 2))
  times = evenly(count, period)
  scene.add_notes(times, length, 3_800.0, 0.1, attack: attack)

  // The gust may hide those from 4.75 to 9.75 s.
  found = detect(scene)
  expect times.all(at => 4.5 < at < 10.0 or has_onset(found, at))
  expect found.all(onset => has_onset(times, onset))
}

test "wind alone gives no onset and no clip" {
  gust = each(0.0, 0.05, 0.1, 0.2)
  var scene = hedge_with_gust(48_000, 20.0, gust, each(1..=3))
  if gust == 0.0 { scene.add_hiss(4, _ => 0.05) }
  expect detect(scene) == [] and scene_clips(scene) == []
}

test "a stream that starts during a whistle loses only that one" {
  var scene = quiet_hedge(each(48_000, 44_100, 16_000), seed: each(1, 2))
  times = evenly(20, 0.9, from: 0.0)
  scene.add_notes(times, 0.5, 3_800.0, 0.1)
  expect_calls(scene, times[1..])
}

test "a second bird is heard after a whistle that the stream starts in" {
  var scene = quiet_hedge(48_000, seed: each(1..=3))
  scene.add_note(0.0, 1.0, 3_800.0, 0.3)
  scene.add_note(1.5, 0.15, 4_500.0, 0.2)
  expect_calls(scene, [1.5])
  expect_clips(scene_clips(scene), scene.rate, [(1.25, 2.15, 1, 0.2)])
}

test "a faint bird is heard after the last of a whistle that the stream starts in" {
  var scene = quiet_hedge(48_000, 2.0)
  length = each(0.01, 0.02, 0.04, 0.3)
  scene.add_note(0.0, length, 3_800.0, 0.3)
  scene.add_note(length + 0.3, 0.15, 4_500.0, 0.005)
  expect_calls(scene, [length + 0.3])
}

// This pins a miss, which NOTES.md asks about. The deeper waver stops from under three fifths of
// its loudest, so the watch doesn't find it.
test "the last 60 ms of a deeply wavering call hide the next, if the stream starts in them" {
  (depth, is_heard) = each((0.3, true), (0.5, false))
  var scene = quiet_hedge(48_000, 1.0)
  scene.add_swell(0.0, 0.06, time => 0.05 * (1.0 + depth * (tau * 10.0 * time).cos()))
  scene.add_note(0.5, 0.15, 4_500.0, 0.02)
  expect has_onset(detect(scene), 0.5) == is_heard
}

test "a trill that a stream starts in isn't counted partway through" {
  var scene = quiet_hedge(each(rates), 3.0)
  amplitude = each(0.02, 0.3)
  scene.add_notes(evenly(30, 0.06, from: 0.0), 0.03, 4_000.0, amplitude)
  scene.add_note(2.1, 0.15, 4_500.0, 0.006)
  expect_calls(scene, [2.1])
}

test "a stream that starts in a song loses its trill too, and no more" {
  var scene = quiet_hedge(48_000, 10.0)
  scene.add_song(0.0)
  scene.add_note(3.0, 0.15, 4_500.0, 0.01)
  expect_calls(scene, [3.0])
  expect_clips(scene_clips(scene), scene.rate, [(2.75, 3.65, 1, 0.01)])
}

const kinds: List<Kind> = [:whistle, :echoing, :gliding, :wavering, :warble, :harsh, :even_trill]

test "any call that a bird repeats through a gust is heard once the air is calm" {
  set_time_limit(120s)

  var rng = random.new(each(0..60))
  gust = 0.03 * F64(10).pow(rng.float())
  var scene = hedge_with_gust(pick(edit rng, [12_801, 16_000, 22_050]), 19.0, gust, rng.below(100))
  (call, pause) = (any_call(edit rng, kinds), 0.35 + 0.4 * rng.float())
  var times = List<F64>(), at = 3.0 + 2.0 * rng.float()
  while at < 15.0 {
    times.push(at)
    at = add_call(edit scene, at, call) + pause
  }

  found = detect(scene)
  expect found.filter(onset => onset > 10.9).all(onset => has_onset(times, onset))
  expect times.filter(time => time > 11.0).all(time => has_onset(found, time))
}

test "a call that a stream starts in hides no more than a reported one, wherever it's cut" {
  set_time_limit(120s)

  var rng = random.new(each(0..200))
  var scene = quiet_hedge(pick(edit rng, rates), 5.0, seed: rng.below(100))
  call = any_call(edit rng, kinds)
  next = add_call(edit scene, 0.1, call) + 0.3
  scene.add_note(next, 0.15, 4_500.0, 0.006)
  settings = Settings { ..warbler, min_gap_ms: 0 }
  expect_calls(scene, [0.1, next], settings)

  // The cut is at its start, in its last 70 ms, or anywhere.
  into = [0.0, call.length - 0.07 * rng.float(), call.length * rng.float()][rng.below(3)]
  found = detect(scene.starting_at(0.1 + into), settings)
  expect has_onset(found, next - 0.1 - into)

  // If that's between the notes of a trill, or at the end of one, the next note begins a call.
  expect found.size == 1 or (call.kind is :even_trill and found.size == 2 and found[0] < 0.09)
}

fn threshold_at(scene: Scene, at: F64) -> F64 {
  samples = scene.samples()[..scene.index(at)].list()
  var detector = Detector(scene.rate, warbler)
  var onsets = List.filled(detector.room_for(samples.size), Size(0))
  _ = detector.feed(samples, edit onsets)
  detector.threshold()
}

test "a whistle that outlasts a gust, reported or not, leaves no more than twice its threshold" {
  set_time_limit(120s)

  var rng = random.new(each(0..100))
  var scene = Scene(pick(edit rng, rates), 7.5)
  (gust, seconds) = (0.03 * F64(10).pow(rng.float()), 1.0 + 2.0 * rng.float())
  scene.add_hiss(rng.below(100), time => {
    0.001 + if 0.0 < 3.1 - time < seconds { gust * gusts(3.1 - time, seconds).sqrt() } else { 0.0 }
  })

  wind = copy scene
  call = any_call(edit rng, [:whistle, :echoing])
  next = add_call(edit scene, 3.1 - min(call.length, seconds) * rng.float(), call) + 0.3
  expect threshold_at(scene, next) <= 2.0 * threshold_at(wind, next)
}

test "a hum in a choppy wind costs no clips" {
  set_time_limit(120s)

  var scene = Scene(16_000, 10.0)
  period = each(0.3, 0.5, 0.8)
  scene.add_wind(1, time => 0.001 + 0.06 * gusts(time + 0.5 * period, period))
  scene.add_note(0.0, 10.0, 3_900.0, each(0.003, 0.01, 0.03, 0.1))
  band = each(warbler.band, Band { low_hz: 3_600, high_hz: 4_200 })
  expect detect(scene, Settings { band, margin: each(2.5, 4.0) }) == []
}

test "a stream that starts in a choppy wind costs no clips" {
  var scene = Scene(16_000, 6.0)
  (period, phase) = (each(0.4, 0.8), each(0.4, 0.5, 0.6))
  scene.add_wind(each(1, 2), time => 0.001 + 0.06 * gusts(time + phase * period, period))
  expect detect(scene) == []
}
