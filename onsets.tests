// These tests mustn't import listening.tests. That imports the rescan, whose proofs would then be
// part of the recorder's.

import random
import sim
import ./src/odd
import ./src/plain
import ./src/scenes { Scene, Trill, evenly, gusts, quiet_hedge, warbler }

fn Detector.onsets_in(edit self, block: [i16]) -> List<Size> {
  var onsets = List.filled(@room_for(block.size), Size(0))
  onsets.truncate(@feed(block, edit onsets))
  onsets
}

test "a band may reach half the sample rate, and no further" {
  expect Detector(10_000, warbler) succeeds
  expect Detector(9_999, warbler) fails BandTooHigh { high_hz: 5_000, sample_rate: 9_999 }
}

test "the onsets don't depend on how the stream is cut" (sizes: List<u8>, scale: u8) {
  var scene = Scene(4_000, 1.0)
  scene.add_notes([0.1, 0.4, 0.7], 0.05, 1_000.0, 0.1)
  samples = scene.samples()
  settings = Settings { band: Band { low_hz: 800, high_hz: 1_200 }, min_gap_ms: 100 }
  var whole = Detector(4_000, settings), cut = Detector(4_000, settings)
  expected = whole.onsets_in(samples)
  expect expected.size == 3

  var onsets = List<Size>(), at = 0
  for size in sizes {
    end = min(at + Int(size) * (1 + Int(scale) % 8), samples.size)
    onsets.append(cut.onsets_in(samples[at..end]))
    at = end
  }

  onsets.append(cut.onsets_in(samples[at..]))
  expect onsets == expected
  expect cut.threshold() == whole.threshold()
  expect cut.samples_delivered() == samples.size
}

// Feeds blocks of up to `longest` samples, and expects the plain detector's threshold after each.
fn expect_plain_answers(samples: [i16], rate: SampleRate, settings: Settings, longest: Size) {
  expected = plain.detect(samples, rate, settings)
  var detector = Detector(rate, settings), onsets = List<Size>(), at = 0
  while at < samples.size {
    end = min(at + 1 + Sim.below(longest), samples.size)
    onsets.append(detector.onsets_in(samples[at..end]))
    threshold = expected.thresholds.get(end / detector.latency() - 2) else settings.floor
    expect detector.threshold() == threshold
    at = end
  }

  expect onsets == expected.onsets
}

test "a gusty hedge gets exactly the plain detector's answers" {
  var scene = Scene(each(16_000, 48_000, 96_000), 1.2)
  scene.add_wind(1, time => 0.002 + 0.02 * gusts(time, 0.8))
  scene.add_note(0.1, 0.08, 4_000.0, 0.1)
  scene.add_trill(Trill { at: 0.8, notes: 6, period: 0.05, note_length: 0.02, amplitude: 0.3 })
  expect plain.detect(scene.samples(), scene.rate, warbler).onsets.size == 2
  expect_plain_answers(scene.samples(), scene.rate, warbler, 1_024)
}

test "any sound and settings get exactly the plain detector's answers" (length: u8) {
  rate = sim.one_of([1_000, 3_000, 4_000, 8_000, 22_050, 48_000, 48_000, 96_000])
  samples = odd.any_sound(rate * length / 1_000, rate / 15)
  expect_plain_answers(samples, rate, odd.any_settings(rate), rate / 40)
}

test "a sound that keeps leaping gets exactly the plain detector's answers, over many laps" {
  set_time_limit(120s)

  rate = each(1_000, 3_000, 6_000)
  var rng = random.new(each(0..5)), scene = quiet_hedge(rate, 10.0)
  for note in 0..330 {
    amplitude = 0.005 * F64(150).pow(rng.float().powi(6))
    scene.add_note(0.03 * F64(note), 0.02, 400.0, amplitude)
  }

  band = Band { low_hz: 200, high_hz: 500 }
  settings = Settings { band, min_gap_ms: 0, trill_gap_ms: u32(each(50, 90, 200)) }
  expect plain.detect(scene.samples(), rate, settings).onsets.size >= 3
  expect_plain_answers(scene.samples(), rate, settings, 1_024)
}

test "held calls of all lengths get exactly the plain detector's answers" {
  set_time_limit(120s)

  var rng = random.new(each(0..10)), scene = Scene(each(1_000, 3_000), 30.0), time = 0.5
  scene.add_hiss(1, at => 0.001 + 0.01 * gusts(at, 7.0))
  scene.add_notes(evenly(100, 0.1, from: 10.0), 0.03, 450.0, 0.03)
  while time < 22.0 {
    length = 0.05 * F64(140).pow(rng.float())
    scene.add_note(time, length, 250.0, 0.03 * F64(25).pow(rng.float()))
    time += length * rng.float() + 1.5 * rng.float()
  }

  settings = Settings { band: Band { low_hz: 150, high_hz: 500 }, trill_gap_ms: u32(each(0, 200)) }
  expect_plain_answers(scene.samples(), scene.rate, settings, 256)
}

test "every size of frame gets exactly the plain detector's answers" {
  set_time_limit(120s)

  rate = each(odd.rates)
  samples = odd.crackle(24, flux.frame_size_for(rate) / 2)
  for settings in odd.eager_settings(rate) {
    expected = plain.detect(samples, rate, settings)
    expect not expected.onsets.is_empty()

    var detector = Detector(rate, settings), onsets = List<Size>()
    for block in samples.chunks(rate / 77) { onsets.append(detector.onsets_in(block)) }
    expect onsets == expected.onsets
    expect detector.threshold() == expected.thresholds.last()
  }
}

expect "{BandTooHigh { high_hz: 5_000, sample_rate: 8_000 }}"
  == "the band reaches 5000 Hz, which is over half the sample rate of 8000"
