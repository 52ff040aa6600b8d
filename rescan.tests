import random
import sim
import system { FakeDisk }
import ./listening { clip_live, expect_clips, has_onset, live_onsets }
import ./src/odd
import ./src/plain
import ./src/recordings { wav_file }
import ./src/scenes { Scene, quiet_hedge, warbler }
import ./src/tuning { Band }

const low = Settings { band: Band { low_hz: 1_000, high_hz: 2_000 } }
const high = Settings { band: Band { low_hz: 3_000, high_hz: 4_000 } }

with Fs, Disk, FileInfo, FileControl = FakeDisk.new()

// It's longer than one read, and its second low call is where two reads meet.
fn two_birds() -> List<i16> {
  var scene = Scene(8_000, 10.0)
  scene.add_wind(1, _ => 0.002)
  scene.add_notes([1.0, 8.19], 0.1, 1_500.0, 0.1)
  scene.add_notes([3.0, 5.0, 9.5], 0.1, 3_500.0, 0.1)
  scene.samples()
}

fn expect_one_onset(onsets: [Size], rate: Int, at: F64) {
  expect onsets.size == 1 and has_onset([F64(onsets[0]) / F64(rate)], at)
}

test "a rescan finds what a live detector finds in each band" {
  samples = two_birds()
  Fs.files["hedge.wav"] = wav_file(8_000, samples)
  onsets = [low, high].map(settings => live_onsets(samples, 8_000, settings))
  expect onsets.map(found => found.size) == [2, 3]
  expect rescan("hedge.wav", 0, [low, high])
    == Report { sample_rate: 8_000, sample_count: 80_000, has_wrong_length: false, onsets }
}

test "each of ten bands has its own margin, and its live onsets and clips" {
  var scene = quiet_hedge(48_000, 10.0)
  scene.add_note(0.0, 10.0, 4_500.0, 0.01)
  scene.add_note(7.0, 0.15, 3_600.0, 0.1, attack: 0.02)
  samples = scene.samples()
  Fs.files["hedge.wav"] = wav_file(48_000, samples)

  var bands = List.filled_by(9, i => Settings { ..warbler, margin: [2.5, 4.0, 5.0][i % 3] })
  bands.push(Settings { band: Band { low_hz: 8_000, high_hz: 10_000 } })
  ClipReport { report, clips } =
    rescan_with_clips("hedge.wav", 0, bands, List.filled(10, ClipSettings {}))
  for i in 0..9 {
    expect_one_onset(report.onsets[i], 48_000, 7.0)
    expect_clips(clips[i], 48_000, [(6.75, 7.65, 1, 0.1)])
  }

  expect report.onsets[9] == [] and clips[9] == []
  for i, band in bands {
    expect clip_live(samples, 48_000, band, ClipSettings {}, 1_024) == (report.onsets[i], clips[i])
  }
}

test "only the chosen channel is heard" {
  samples = two_birds()
  Fs.files["hedge.wav"] = wav_file(8_000, samples.flat_map(sample => [0, sample, 0]), channels: 3)
  expect rescan("hedge.wav", 1, [low]).onsets == [live_onsets(samples, 8_000, low)]
  expect rescan("hedge.wav", each(0, 2), [low]).onsets == [[]]
}

test "a recording that was cut off is scanned as far as it goes, and says so" {
  Fs.files["hedge.wav"] = wav_file(8_000, two_birds())[..44 + 64_001]
  report = rescan("hedge.wav", 0, [high])
  expect report.has_wrong_length and report.sample_count == 32_000
  expect report.onsets[0].size == 1
}

test "a stereo file that's cut off in a call and in a sample keeps that call up to the cut" {
  var scene = quiet_hedge(48_000, 10.0)
  scene.add_note(1.0, 3.0, 3_800.0, 0.1)
  pairs = scene.samples().flat_map(sample => [0, sample])
  Fs.files["cut.wav"] = wav_file(48_000, pairs, channels: 2)[..44 + 4 * 96_000 + 3]
  report = rescan("cut.wav", 1, [warbler])
  expect report.sample_count == 96_000 and report.has_wrong_length
  expect_one_onset(report.onsets[0], 48_000, 1.0)

  found = rescan_with_clips("cut.wav", 1, [warbler], [ClipSettings {}])
  expect_clips(found.clips[0], 48_000, [(0.75, 2.0, 1, 0.1)])
  expect found.report == report and found.clips[0][0].end == 96_000

  silent = rescan_with_clips("cut.wav", 0, [warbler], [ClipSettings {}])
  expect silent.report.onsets == [[]] and silent.clips == [[]]
}

test "a second recording that was added to the file is scanned too, with a warning" {
  Fs.files["both.wav"] = wav_file(8_000, List.filled(8_000, i16(0))) + wav_file(8_000, two_birds())
  report = rescan("both.wav", 0, [high])
  expect report.has_wrong_length
  expect report.onsets[0].count(onset => onset > 16_000) == 3
}

test "a recording may have no samples, and a rescan no bands" {
  Fs.files["empty.wav"] = wav_file(8_000, [])
  expect rescan("empty.wav", 0, [low]).onsets == [[]]
  expect rescan("empty.wav", 0, []).onsets == []
}

test "a rescan that can't begin says why" {
  Fs.files["hedge.wav"] = wav_file(6_000, [1, 2])
  Fs.files["notes.txt"] = "two wrens"
  expect rescan("lost.wav", 0, [low]) fails io.Error { reason: :missing, .. }
  expect rescan("notes.txt", 0, [low]) fails BadRecording.not_wav
  expect rescan("hedge.wav", 1, [low]) fails NoSuchChannel { channel: 1, channel_count: 1 }
  expect rescan("hedge.wav", 0, [low, high]) fails BandTooHigh { high_hz: 4_000, .. }
}

test "on a failing disk, a rescan fails or is complete" {
  var scene = Scene(8_000, 0.3)
  scene.add_note(0.2, 0.05, 1_500.0, 0.1)

  // With this many channels, even a short recording takes several reads.
  samples = scene.samples().flat_map(sample => List.filled(64, sample))
  Fs.files["hedge.wav"] = wav_file(8_000, samples, channels: 64)
  expected = rescan("hedge.wav", 0, [low])
  expect expected.onsets[0].size == 1
  simulate(() => {
    report = rescan("hedge.wav", 0, [low]) catch io.Error(_) { return }
    expect report == expected
  })
}

test "a file that shrinks during a rescan is a failure, and not a shorter recording" {
  bytes = wav_file(8_000, List.filled(each(6, 300_000), i16(1)), channels: each(1, 2))

  // Its size has been read, and then it loses all its samples, or just the last byte.
  Disk.size.answer_next(:ok(bytes.size))
  Fs.files["hedge.wav"] = bytes[..each(44, bytes.size - 1)]
  expect rescan("hedge.wav", 0, [low]) fails io.Error { reason: :changed, .. }
}

expect "{NoSuchChannel { channel: 2, channel_count: 2 }}"
  == "there's no channel 2, since the recording's last is 1"

test "any sound and settings get exactly the plain detector's onsets" (length: u8, count: u8) {
  rate = sim.one_of([1_000, 4_000, 22_050, 48_000])
  samples = odd.any_sound(rate * length / 500, rate / 15)
  settings = List.filled_by(Int(count % 11), _ => odd.any_settings(rate))
  Fs.files["odd.wav"] = wav_file(u32(rate), samples)
  expect rescan("odd.wav", 0, settings).onsets
    == settings.map(band => plain.detect(samples, rate, band).onsets)
}

test "nothing is lost or repeated where jobs and batches meet" {
  set_time_limit(120s)

  // At this rate a hop is 8 samples, so a job advances by 496 of them, and a batch by 15,872.
  size = each(24, 31, 32, 520, 528, 15_895, 15_896, 15_897, 15_904, 31_776, 50_000)
  var rng = random.new(size)
  samples = List.filled_by(size, _ => i16(rng.below(2_000) - 1_000))

  // These settings make onsets of the noise itself, so that nearly every frame matters.
  band = Band { low_hz: 250, high_hz: 250 }
  eager = Settings { band, min_gap_ms: 0, trill_gap_ms: 0, margin: 0.2 }
  channels = each(1, 3)
  all = samples.flat_map(sample => List.filled(channels - 1, i16(0)) + [sample])
  Fs.files["noise.wav"] = wav_file(1_000, all, channels: u16(channels))
  expected = plain.detect(samples, 1_000, eager).onsets
  expect expected.size >= size / 100
  expect rescan("noise.wav", channels - 1, [eager]).onsets == [expected]

  lengths = ClipSettings { lead_in_ms: 10, tail_ms: 5, longest_ms: 50 }
  (_, clips) = clip_live(samples, 1_000, eager, lengths, 100)
  expect rescan_with_clips("noise.wav", channels - 1, [eager], [lengths]).clips == [clips]
}

test "every size of frame gets exactly the plain detector's onsets" {
  set_time_limit(120s)

  // Where frames are long, these are five jobs.
  rate = each(odd.rates)
  samples = odd.crackle(64, frame_size_for(rate) / 2)
  settings = odd.eager_settings(rate)
  expected = settings.map(band => plain.detect(samples, rate, band).onsets)
  expect expected.all(onsets => onsets.size >= 2)

  Fs.files["crackle.wav"] = wav_file(u32(rate), samples)
  expect rescan("crackle.wav", 0, settings).onsets == expected
}

test "any sound and settings get the live clips, with each onset in one" (length: u8, count: u8) {
  rate = sim.one_of([1_000, 4_000, 22_050, 48_000])
  samples = odd.any_sound(rate * length / 250, rate / 15)
  settings = List.filled_by(Int(count % 11), _ => odd.any_settings(rate))
  lengths = settings.map(_ => odd.any_clip_settings())
  Fs.files["odd.wav"] = wav_file(u32(rate), samples)
  ClipReport { report, clips } = rescan_with_clips("odd.wav", 0, settings, lengths)
  expect report == rescan("odd.wav", 0, settings) and clips.size == settings.size
  for i, onsets in report.onsets {
    block_size = 1 + Sim.below(rate / 20)
    expect clip_live(samples, rate, settings[i], lengths[i], block_size) == (onsets, clips[i])
    expect missed_onsets(onsets, clips[i]) == []
    for clip in clips[i] {
      expect clip.onset_count == onsets.count(onset => clip.has(onset))
      expect 1_000 * (clip.end - clip.start) <= Int(lengths[i].longest_ms) * rate
      expect clip.end <= samples.size
    }
  }
}

fn clips_at(spans: [(Size, Size)]) -> List<Clip> {
  spans.map(((start, end)) => Clip { start, end })
}

test "the missed onsets are those in no kept clip" {
  onsets: List<Size> = [99, 100, 200, 249, 250, 399, 400]
  expect missed_onsets(onsets, clips_at([(100, 200), (200, 250), (300, 400)])) == [99, 250, 400]
  expect missed_onsets(onsets, []) == onsets
  expect missed_onsets([], clips_at([(100, 200)])) == []
}

test "the missed onsets keep their order and their repeats" {
  kept = clips_at([(100, 200), (300, 400)])
  expect missed_onsets([400, 99, 150, 250, 99], kept) == [400, 99, 250, 99]
}

test "kept clips that are empty, out of order or overlapping are refused" {
  expect missed_onsets([], clips_at([(100, 200), (199, 250)])) fails :out_of_order(1)
  expect missed_onsets([], clips_at([(300, 400), (100, 200)])) fails :out_of_order(1)
  expect missed_onsets([], clips_at([(100, 200), (300, each(300, 299))])) fails :empty(1)
}

expect "{BadKeptClip.empty(0)}" == "kept clip 0 doesn't end after it starts"
expect "{BadKeptClip.out_of_order(2)}" == "kept clip 2 starts before the one before it ends"
