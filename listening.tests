// Hears a made-up scene both live and from a file, for tests.

import random
import system { FakeDisk }
import ./onsets { Detector }
import ./rescan { rescan }
import ./src/recordings { wav_file }
import ./src/scenes { Scene }
import ./src/tuning { Band, Settings }

pub const warbler = Settings { band: Band { low_hz: 3_000, high_hz: 5_000 } }

// Returns the times of the onsets, and expects a rescan to find the same ones.
pub fn detect(scene: Scene, settings: Settings) -> List<F64> {
  samples = scene.samples()
  var detector = Detector(scene.rate, settings)
  var onsets = List.filled(detector.room_for(samples.size), Size(0))
  onsets.truncate(detector.feed(samples, edit onsets))
  var disk = FakeDisk.new()
  disk.files["scene.wav"] = wav_file(u32(scene.rate), samples)
  with Fs, Disk, FileInfo, FileControl = take disk {
    expect rescan("scene.wav", 0, [settings]).onsets == [onsets]
  }

  onsets.map(onset => F64(onset) / F64(scene.rate))
}

// Expects an onset within 20 ms of each time, and no others.
pub fn expect_calls(scene: Scene, times: [F64], settings: Settings = warbler) {
  found = detect(scene, settings)
  expect found.size == times.size
  for i, time in times { expect (found[i] - time).abs() <= 0.02 }
}

pub fn quiet_hedge(rate: Int = 16_000, seconds: F64 = 20.0) -> Scene {
  var scene = Scene(rate, seconds)
  scene.add_hiss(1, _ => 0.001)
  scene
}

// These have hops of 10, 8, 5.8, 5, 5.8 and 5.3 ms.
pub const rates: List<Int> = [12_801, 16_000, 22_050, 25_600, 44_100, 48_000]

pub fn pick(edit rng: random.Rng, choices: [Int]) -> Int { choices[rng.below(choices.size)] }
