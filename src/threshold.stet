// The flux that a call has to exceed, which follows the wind's level in the band.

import ./tuning { Settings }

// The threshold rises quickly enough to stay ahead of a gust, and falls slowly enough to bridge the
// lulls in one. These are the time constants.
const rise_seconds = 0.04
const fall_seconds = 0.5

// Wind doesn't pause as a bird does, so it's taken to be at most a few times the lowest level in
// this many hops. Otherwise a trill that began softly and swelled would pass for a gust.
const lull_hops = 16

// During a call the level is mostly the bird's, so the threshold only creeps up. It can't stand
// still, or a wind that set in at that moment would keep the call going for good.
const creep_decibels_per_second = 20.0

// The amplitude of one step of a sample. Creeping starts from here, since it couldn't from 0.
const smallest_amplitude = 1.0 / 32_768.0

pub type Threshold {
  pub readonly settings: Settings,
  pub readonly value: F64,
  // The share of the distance to its target that the threshold covers in one hop.
  rise_share: F64,
  fall_share: F64,
  // The most that it's multiplied by in one hop of a call.
  creep_factor: F64,
  lull_multiple: F64,
  // A ring of the latest levels.
  recent: [F64; lull_hops] = [F64.infinity(); lull_hops],
  oldest: Size = 0,
} where oldest < lull_hops
  claim @settings.floor <= @value <= @settings.ceiling
  claim every method { identical(@settings, old @settings) }

// Begins at the floor.
pub fn Threshold.new(settings: Settings, hop_seconds: F64, bin_count: Size) -> Threshold {
  claim identical(result.settings, settings)

  Threshold {
    settings,
    value: settings.floor,
    rise_share: 1.0 - (-hop_seconds / rise_seconds).exp(),
    fall_share: 1.0 - (-hop_seconds / fall_seconds).exp(),
    creep_factor: F64(10).pow(creep_decibels_per_second * hop_seconds / 20.0),
    // The fewer bins a band has, the deeper its level dips by chance.
    lull_multiple: 4.0 + 12.0 / F64(bin_count),
  }
}

// Rises at once to suit a wind that was already blowing when the stream began.
pub fn Threshold.catch_up(edit self, level: F64) {
  @value = within_limits(max(@value, @settings.margin * level), @settings)
}

// Moves one hop's worth toward the value that suits this level.
pub fn Threshold.follow(edit self, level: F64, is_in_call: Bool) {
  @recent[@oldest] = level
  @oldest = (@oldest + 1) % lull_hops

  var wind = level
  for earlier in @recent { wind = min(wind, @lull_multiple * earlier) }

  distance = @settings.margin * wind - @value
  var next = @value + distance * if distance > 0.0 { @rise_share } else { @fall_share }
  if is_in_call {
    next = min(next, max(@value, smallest_amplitude) * @creep_factor)
  }

  @value = within_limits(next, @settings)
}

// Unlike `clamp`, this stays within the limits even for a NaN.
fn within_limits(value: F64, settings: Settings) -> F64 {
  if value > settings.ceiling { return settings.ceiling }
  if value > settings.floor { value } else { settings.floor }
}
