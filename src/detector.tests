import ./scenes { Scene }
import ./tuning { Band }

const warbler = Settings { band: Band { low_hz: 3_000, high_hz: 5_000 } }

fn Detector.onsets_in(edit self, block: [i16]) -> List<Size> {
  var onsets = List.filled(@room_for(block.size), Size(0))
  onsets.truncate(@feed(block, edit onsets))
  onsets
}

fn detect(scene: Scene, settings: Settings = warbler) -> List<Size> {
  var detector = Detector(scene.rate, settings)
  detector.onsets_in(scene.samples())
}

// Expects an onset within 15 ms of each time, and no others.
fn expect_calls(scene: Scene, times: [F64], settings: Settings = warbler) {
  found = detect(scene, settings).map(onset => F64(onset) / F64(scene.rate))
  expect found.size == times.size
  for i, time in times { expect (found[i] - time).abs() <= 0.015 }
}

test "each call is found where it begins, at any common sample rate" {
  var scene = Scene(each(11_025, 16_000, 44_100, 48_000, 96_000), 1.0)
  for at in [0.1, 0.703] { scene.add_note(at, 0.08, 4_000.0, 0.1) }
  expect_calls(scene, [0.1, 0.703])
}

test "a call outside the band, or under the floor, isn't reported" {
  (hz, amplitude) = each((1_500.0, 0.3), (7_000.0, 0.3), (4_000.0, 0.0015))
  var scene = Scene(16_000, 0.5)
  scene.add_note(0.1, 0.08, hz, amplitude)
  expect_calls(scene, [])
}

test "one note is one onset, even with no gaps set" {
  var scene = Scene(16_000, 0.5)
  scene.add_note(0.1, 0.3, 4_000.0, 0.3)
  expect_calls(scene, [0.1], Settings { ..warbler, min_gap_ms: 0, trill_gap_ms: 0 })
}

test "a call within the minimum gap of the last onset is left out" {
  var scene = Scene(16_000, 1.0)
  for at in [0.1, 0.45, 0.8] { scene.add_note(at, 0.05, 4_000.0, 0.1) }
  expect_calls(scene, [0.1, 0.8])
  expect_calls(scene, [0.1, 0.45, 0.8], Settings { ..warbler, min_gap_ms: 300 })
}

test "a band may reach half the sample rate, and no further" {
  expect Detector(10_000, warbler) succeeds
  expect Detector(9_999, warbler) fails BandTooHigh { high_hz: 5_000, sample_rate: 9_999 }
}

test samples_in {
  0, 48_000   => 0
  500, 48_000 => 24_000
  1, 44_100   => 45
}

test "the onsets don't depend on how the stream is cut" (sizes: List<u8>, scale: u8) {
  var scene = Scene(4_000, 1.0)
  for at in [0.1, 0.4, 0.7] { scene.add_note(at, 0.05, 1_000.0, 0.1) }
  samples = scene.samples()
  settings = Settings { band: Band { low_hz: 800, high_hz: 1_200 }, min_gap_ms: 100 }
  var whole = Detector(4_000, settings), cut = Detector(4_000, settings)
  expected = whole.onsets_in(samples)
  expect expected.size == 3

  var onsets = List<Size>(), at = 0
  for size in sizes {
    end = min(at + Int(size) * (1 + Int(scale) % 8), samples.size)
    onsets.append(cut.onsets_in(samples[at..end]))
    at = end
  }

  onsets.append(cut.onsets_in(samples[at..]))
  expect onsets == expected
  expect cut.threshold() == whole.threshold()
  expect cut.samples_delivered() == samples.size
}
