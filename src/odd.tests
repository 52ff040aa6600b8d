// Generates sounds and settings that favor what a made-up hedge lacks. In silence, a constant or a
// repeating pattern, most of a spectrum cancels out, and what's left shows every rounding.

import random
import sim
import ./tuning { Band, Settings }

// Returns stretches of different kinds of sound, of up to `longest` samples each.
pub fn any_sound(size: Size, longest: Size) -> List<i16> {
  var rng = random.new(Sim.below(1 << 32)), sound = List<i16>()
  while sound.size < size {
    loudness = sim.one_of([0, 1, 30, 1_000, 32_768])
    length = 1 + Sim.below(longest)
    pattern = List.filled_by(sim.one_of([1, 2, 4, 7, 16, length]), _ => {
      i16(min(rng.below(2 * loudness + 1) - loudness, 32_767))
    })

    for i in 0..length { sound.push(pattern[i % pattern.size]) }
  }

  sound.truncate(size)
  sound
}

pub fn any_settings(rate: Int) -> Settings {
  high_hz = sim.one_of([rate / 2, 150 + Sim.below(rate / 2 - 149)])
  low_hz = sim.one_of([0, high_hz, Sim.below(high_hz), max(high_hz - Sim.below(4_000), 0)])
  floor = sim.one_of([0.0, 0.0, 0.002, 0.1])
  Settings {
    band: Band { low_hz: u32(low_hz), high_hz: u32(high_hz) },
    min_gap_ms: u32(sim.one_of([0, 15, 32, 500, 4_294_967_295])),
    trill_gap_ms: u32(sim.one_of([0, 15, 32, 200, 4_294_967_295])),
    floor,
    ceiling: sim.one_of([floor, 0.5, 0.5, F64.max_value()]),
    margin: sim.one_of([1e-300, 0.5, 2.5, 2.5, F64.max_value()]),
  }
}
