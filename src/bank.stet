// The thresholds and calls of eight bands, side by side in the lanes of a vector. Each lane follows
// the rules of a Threshold and a Calls, apart from the minimum gap.

import ./calls { sustain_share, trill_gap_for }
import ./flux { bins_of, frame_size_for }
import ./rows { Row }
import ./survey { bank_size }
import ./threshold { Pace, Wind, larger, within }
import ./tuning { SampleRate, Settings }

type Each = [F64; bank_size]

pub type Bank {
  floors: Each,
  ceilings: Each,
  margins: Each,
  thresholds: Each,
  pace: Pace,
  wind: Wind<bank_size>,
  // How many frames a call lasts after a rise, and how many of those are left.
  call_lengths: [Size; bank_size],
  frames_left: [Size; bank_size] = [0; bank_size],
}
  claim every k in 0..bank_size { @floors[k] <= @thresholds[k] <= @ceilings[k] }
  claim every method {
    identical(@floors, old @floors) and identical(@ceilings, old @ceilings)
  }

// With fewer than eight settings, the spare lanes repeat the last.
pub fn Bank.new(sample_rate: SampleRate, settings: [Settings]) -> Bank {
  require 1 <= settings.size <= bank_size
  require every each in settings { 2 * Int(each.band.high_hz) <= sample_rate }

  claim every k, each in settings {
    result.floors[k] == each.floor and result.ceilings[k] == each.ceiling
  }

  hop = frame_size_for(sample_rate) / 2
  var floors = [0.0; bank_size], ceilings = [0.0; bank_size], margins = [0.0; bank_size]
  var call_lengths = [Size(0); bank_size], bin_counts = [Size(0); bank_size]
  for k in 0..bank_size {
    each = settings[min(k, settings.size - 1)]
    (floors[k], ceilings[k], margins[k]) = (each.floor, each.ceiling, each.margin)
    call_lengths[k] = trill_gap_for(each, sample_rate, hop) / hop
    bins = bins_of(each.band, sample_rate)
    bin_counts[k] = bins.last - bins.first + 1
  }

  Bank {
    floors,
    ceilings,
    margins,
    thresholds: floors,
    pace: Pace(F64(hop) / F64(sample_rate)),
    wind: Wind(bin_counts),
    call_lengths,
  }
}

// Takes a reading that has no flux, from the start of the stream.
pub fn Bank.catch_up(edit self, reading: Row) {
  var thresholds = @thresholds
  for k in 0..bank_size {
    raised = larger(thresholds[k], @margins[k] * F64(reading[k]))
    thresholds[k] = within(raised, @floors[k], @ceilings[k])
  }

  @thresholds = thresholds
}

// Takes the next frames' readings. For each, it writes a bit for every band in which a call begins.
pub simd fn Bank.hear(edit self, readings: [Row], edit beginnings: [u8]) {
  require beginnings.size == readings.size

  var thresholds = @thresholds, frames_left = @frames_left
  for frame, reading in readings {
    var levels = [0.0; bank_size], fluxes = [0.0; bank_size]
    for k in 0..bank_size {
      (levels[k], fluxes[k]) = (F64(reading[k]), F64(reading[bank_size + k]))
    }

    winds = @wind.hear(levels)
    var begun: u8 = 0
    for k in 0..bank_size {
      was_in_call = frames_left[k] > 0
      is_rise = fluxes[k] > thresholds[k] * if was_in_call { sustain_share } else { 1.0 }
      begun |= if is_rise & (not was_in_call) { u8(1) << k } else { 0 }
      frames_left[k] = if is_rise { @call_lengths[k] } else { max(frames_left[k] - 1, 0) }
      next = @pace.step(thresholds[k], @margins[k] * winds[k], was_in_call | is_rise)
      thresholds[k] = within(next, @floors[k], @ceilings[k])
    }

    beginnings[frame] = begun
  }

  (@thresholds, @frames_left) = (thresholds, frames_left)
}
