// Generates sounds and settings that favor what a made-up hedge lacks. In silence, a constant or a
// repeating pattern, most of a spectrum cancels out, and what's left shows every rounding.

import random
import sim
import ./tuning { Band, ClipSettings, Settings }

// Returns stretches of different kinds of sound, of up to `longest` samples each.
pub fn any_sound(size: Size, longest: Size) -> List<i16> {
  var rng = random.new(Sim.below(1 << 32)), sound = List<i16>()
  while sound.size < size {
    loudness = sim.one_of([0, 1, 30, 1_000, 32_768])
    length = 1 + Sim.below(longest)
    pattern = List.filled_by(sim.one_of([1, 2, 4, 7, 16, length]), _ => {
      i16(min(rng.below(2 * loudness + 1) - loudness, 32_767))
    })

    for i in 0..length { sound.push(pattern[i % pattern.size]) }
  }

  sound.truncate(size)
  sound
}

pub fn any_settings(rate: Int) -> Settings {
  high_hz = sim.one_of([rate / 2, 150 + Sim.below(rate / 2 - 149)])
  low_hz = sim.one_of([0, high_hz, Sim.below(high_hz), max(high_hz - Sim.below(4_000), 0)])
  floor = sim.one_of([0.0, 0.0, 0.002, 0.1])
  Settings {
    band: Band { low_hz: u32(low_hz), high_hz: u32(high_hz) },
    min_gap_ms: u32(sim.one_of([0, 15, 32, 500, 4_294_967_295])),
    trill_gap_ms: u32(sim.one_of([0, 15, 32, 200, 4_294_967_295])),
    floor,
    ceiling: sim.one_of([floor, 0.5, 0.5, F64.max_value()]),
    margin: sim.one_of([1e-300, 0.5, 2.5, 2.5, F64.max_value()]),
  }
}

pub fn any_clip_settings() -> ClipSettings {
  lead_in_ms = sim.one_of([0, 1, 32, Sim.below(300), 100_000])
  tail_ms = sim.one_of([0, 1, 32, Sim.below(300), 1_000_000_000])
  spare_ms = sim.one_of([1, 1 + Sim.below(300), 10_000, 4_294_967_295 - lead_in_ms - tail_ms])
  ClipSettings {
    lead_in_ms: u32(lead_in_ms),
    tail_ms: u32(tail_ms),
    longest_ms: u32(lead_in_ms + tail_ms + spare_ms),
    shortest_ms: u32(sim.one_of([0, 0, 1, Sim.below(300), Sim.below(1_000), 4_294_967_295])),
  }
}

// A sample rate for each size of frame, with the ends of the range and of the square FFT's.
pub const rates: List<Int> = [
  1_000, 3_000, 4_000, 8_000, 25_600, 25_601, 51_200, 51_201, 192_000, 384_000, 500_000, 1_000_000,
]

// Returns a noise whose loudness leaps about from one hop to the next, so that it's full of onsets.
pub fn crackle(hops: Size, hop: Size) -> List<i16> {
  var rng = random.new(hop), sound = List<i16>()
  for _ in 0..hops {
    loudness = 1 << (6 + 3 * rng.below(4))
    for _ in 0..hop { sound.push(i16(rng.below(2 * loudness) - loudness)) }
  }

  sound
}

// Returns settings that make onsets of a noise: in one bin, in a few kHz, and in the whole
// spectrum.
pub fn eager_settings(rate: Int) -> List<Settings> {
  top = rate / 2
  [(top / 2, top / 2), (max(top - 3_000, top / 2), top), (0, top)].map(((low, high)) => Settings {
    band: Band { low_hz: u32(low), high_hz: u32(high) },
    min_gap_ms: 0,
    trill_gap_ms: 0,
    floor: 0.0,
    margin: 0.5,
  })
}
