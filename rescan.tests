import sim
import system { FakeDisk }
import ./onsets { Detector }
import ./src/odd
import ./src/plain
import ./src/recordings { wav_file }
import ./src/scenes { Scene }
import ./src/tuning { Band }

const low = Settings { band: Band { low_hz: 1_000, high_hz: 2_000 } }
const high = Settings { band: Band { low_hz: 3_000, high_hz: 4_000 } }

with Fs, Disk, FileInfo, FileControl = FakeDisk.new()

// It's longer than one read, and its second low call is where two reads meet.
fn two_birds() -> List<i16> {
  var scene = Scene(8_000, 10.0)
  scene.add_wind(1, _ => 0.002)
  for at in [1.0, 8.19] { scene.add_note(at, 0.1, 1_500.0, 0.1) }
  for at in [3.0, 5.0, 9.5] { scene.add_note(at, 0.1, 3_500.0, 0.1) }
  scene.samples()
}

fn live_onsets(samples: [i16], settings: Settings) -> List<Size> {
  var detector = Detector(8_000, settings)
  var onsets = List.filled(detector.room_for(samples.size), Size(0))
  onsets.truncate(detector.feed(samples, edit onsets))
  onsets
}

test "a rescan finds what a live detector finds in each band" {
  samples = two_birds()
  Fs.files["hedge.wav"] = wav_file(8_000, samples)
  onsets = [low, high].map(settings => live_onsets(samples, settings))
  expect onsets.map(found => found.size) == [2, 3]
  expect rescan("hedge.wav", 0, [low, high])
    == Report { sample_rate: 8_000, sample_count: 80_000, has_wrong_length: false, onsets }
}

test "only the chosen channel is heard" {
  samples = two_birds()
  Fs.files["hedge.wav"] = wav_file(8_000, samples.flat_map(sample => [0, sample, 0]), channels: 3)
  expect rescan("hedge.wav", 1, [low]).onsets == [live_onsets(samples, low)]
  expect rescan("hedge.wav", each(0, 2), [low]).onsets == [[]]
}

test "a recording that was cut off is scanned as far as it goes, and says so" {
  Fs.files["hedge.wav"] = wav_file(8_000, two_birds())[..44 + 64_001]
  report = rescan("hedge.wav", 0, [high])
  expect report.has_wrong_length and report.sample_count == 32_000
  expect report.onsets[0].size == 1
}

test "a recording may have no samples, and a rescan no bands" {
  Fs.files["empty.wav"] = wav_file(8_000, [])
  expect rescan("empty.wav", 0, [low]).onsets == [[]]
  expect rescan("empty.wav", 0, []).onsets == []
}

test "a rescan that can't begin says why" {
  Fs.files["hedge.wav"] = wav_file(6_000, [1, 2])
  Fs.files["notes.txt"] = "two wrens"
  expect rescan("lost.wav", 0, [low]) fails io.Error { reason: :missing, .. }
  expect rescan("notes.txt", 0, [low]) fails BadRecording.not_wav
  expect rescan("hedge.wav", 1, [low]) fails NoSuchChannel { channel: 1, channel_count: 1 }
  expect rescan("hedge.wav", 0, [low, high]) fails BandTooHigh { high_hz: 4_000, .. }
}

test "on a failing disk, a rescan fails or is complete" {
  var scene = Scene(8_000, 0.3)
  scene.add_note(0.2, 0.05, 1_500.0, 0.1)

  // With this many channels, even a short recording takes several reads.
  samples = scene.samples().flat_map(sample => List.filled(64, sample))
  Fs.files["hedge.wav"] = wav_file(8_000, samples, channels: 64)
  expected = rescan("hedge.wav", 0, [low])
  expect expected.onsets[0].size == 1
  simulate(() => {
    report = rescan("hedge.wav", 0, [low]) catch io.Error(_) { return }
    expect report == expected
  })
}

test "a file that shrinks during a rescan is a failure, and not a shorter recording" {
  Fs.files["hedge.wav"] = wav_file(8_000, [1, 2, 3])
  Disk.read_at_yielding.answer_next(:ok(0))  // The header has been read, and then the file ends.
  expect rescan("hedge.wav", 0, [low]) fails io.Error { reason: :changed, .. }
}

expect "{NoSuchChannel { channel: 2, channel_count: 2 }}"
  == "there's no channel 2, since the recording's last is 1"

test "any sound and settings get exactly the plain detector's onsets" (length: u8, count: u8) {
  rate = sim.one_of([1_000, 4_000, 22_050, 48_000])
  samples = odd.any_sound(rate * length / 500, rate / 15)
  settings = List.filled_by(Int(count % 11), _ => odd.any_settings(rate))
  Fs.files["odd.wav"] = wav_file(u32(rate), samples)
  expect rescan("odd.wav", 0, settings).onsets
    == settings.map(band => plain.detect(samples, rate, band).onsets)
}
