// Hears a made-up scene both live and from a file, for tests.

import random
import system { FakeDisk }
import ./onsets { Clipper, Detector }
import ./rescan { rescan, rescan_with_clips }
import ./src/clips { Clip }
import ./src/recordings { wav_file }
import ./src/scenes { Scene, warbler }
import ./src/tuning { ClipSettings, Settings }

// How far an onset may be from its call's start, in seconds.
const usual_tolerance = 0.02

pub fn live_onsets(samples: [i16], rate: Int, settings: Settings) -> List<Size> {
  var detector = Detector(rate, settings)
  var onsets = List.filled(detector.room_for(samples.size), Size(0))
  onsets.truncate(detector.feed(samples, edit onsets))
  onsets
}

// Returns the times of the onsets, and expects a rescan to find the same ones.
pub fn detect(scene: Scene, settings: Settings = warbler) -> List<F64> {
  samples = scene.samples()
  onsets = live_onsets(samples, scene.rate, settings)
  var disk = FakeDisk.new()
  disk.files["scene.wav"] = wav_file(u32(scene.rate), samples)
  with Fs, Disk, FileInfo, FileControl = take disk {
    expect rescan("scene.wav", 0, [settings]).onsets == [onsets]
  }

  onsets.map(onset => F64(onset) / F64(scene.rate))
}

pub fn has_onset(found: [F64], at: F64, tolerance: F64 = usual_tolerance) -> Bool {
  found.any(onset => (onset - at).abs() <= tolerance)
}

// Expects an onset at each time, and no others.
pub fn expect_calls(
  scene: Scene,
  times: [F64],
  settings: Settings = warbler,
  tolerance: F64 = usual_tolerance,
) {
  found = detect(scene, settings)
  expect found.size == times.size
  for i, time in times { expect (found[i] - time).abs() <= tolerance }
}

const no_clip = Clip { start: 0, end: 0 }

pub fn pending_in(clipper: Clipper) -> List<Clip> {
  var clips = List.filled(clipper.room_for_clips(1), no_clip)
  clips.truncate(clipper.pending(edit clips))
  clips
}

// Feeds blocks of one size, and returns the onsets and all the clips. It expects each clip to come
// in time, and to lie in the audio that's kept.
pub fn clip_live(
  samples: [i16],
  rate: Int,
  settings: Settings,
  lengths: ClipSettings,
  block_size: Size,
) -> (List<Size>, List<Clip>) {
  var clipper = Clipper(rate, settings, lengths), all_onsets = List<Size>(), given = List<Clip>()
  var onsets = List.filled(clipper.room_for(block_size), Size(0))
  var clips = List.filled(clipper.room_for_clips(block_size), no_clip)
  wait_ms = Int(lengths.lead_in_ms) + Int(settings.trill_gap_ms) + 100
  for block in samples.chunks(block_size) {
    start = clipper.samples_delivered()
    found = clipper.feed(block, edit onsets, edit clips)
    for clip in clips[..found.clip_count] {
      expect start - clipper.samples_to_keep() <= clip.start and clip.end <= start + block.size
      expect 1_000 * (start - clip.end) < wait_ms * rate
    }

    all_onsets.extend(onsets[..found.onset_count])
    given.extend(clips[..found.clip_count])
  }

  (all_onsets, given + pending_in(clipper))
}

// Returns a scene's clips, and expects the same ones however it's heard.
pub fn scene_clips(
  scene: Scene,
  lengths: ClipSettings = ClipSettings {},
  settings: Settings = warbler,
) -> List<Clip> {
  samples = scene.samples()
  heard = clip_live(samples, scene.rate, settings, lengths, max(samples.size, 1))
  for block_size in [1, 1_024] {
    expect clip_live(samples, scene.rate, settings, lengths, block_size) == heard
  }

  var disk = FakeDisk.new()
  disk.files["scene.wav"] = wav_file(u32(scene.rate), samples)
  with Fs, Disk, FileInfo, FileControl = take disk {
    found = rescan_with_clips("scene.wav", 0, [settings], [lengths])
    expect found.report.onsets == [heard.0] and found.clips == [heard.1]
  }

  heard.1
}

// Expects just these clips. Each has its times, which have to be within 50 ms, its number of onsets
// and its strength, which has to be within 15%.
pub fn expect_clips(clips: [Clip], rate: Int, expected: [(F64, F64, Int, F64)]) {
  expect clips.size == expected.size
  for i, (start, end, onset_count, strength) in expected {
    expect (F64(clips[i].start) / F64(rate) - start).abs() <= 0.05
    expect (F64(clips[i].end) / F64(rate) - end).abs() <= 0.05
    expect clips[i].onset_count == onset_count
    expect (clips[i].strength - strength).abs() <= 0.15 * strength
  }
}

// These have hops of 10, 8, 5.8, 5, 5.8 and 5.3 ms.
pub const rates: List<Int> = [12_801, 16_000, 22_050, 25_600, 44_100, 48_000]

pub fn pick(edit rng: random.Rng, choices: [Int]) -> Int { choices[rng.below(choices.size)] }
