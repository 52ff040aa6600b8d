// Groups the frames whose flux is high into calls, and decides which calls are reported.
// Positions and gaps are in samples.

import ./flux { Hop }
import ./gauge { Measure }
import ./hold { Hold }
import ./threshold { larger, smaller }
import ./tuning { SampleRate, Settings, samples_in }

// Returns the flux that keeps a call going. It's only half of what began the call, or a faint trill
// with some notes just over the threshold and some just under would break into several calls.
//
// A long trill raises the threshold itself, so this goes by the lowest one that the call has had.
// The wind's limit keeps out wind that has risen since then, or that's close under a low threshold.
// Unlike the threshold, it follows a softer trill at once.
inline fn note_flux(threshold: F64, lowest_threshold: F64, wind_limit: F64) -> F64 {
  smaller(larger(lowest_threshold, wind_limit) * 0.5, threshold)
}

// Whether a frame is enough louder than the last to begin a call. A note that stops suddenly spills
// into the bins beside it, which gives it a flux while its level is steady or falling. A threshold
// at its ceiling may be under a hum, to which a call adds little, so then any frame will do.
pub inline fn is_swelling(level: F64, last_level: F64, threshold: F64, ceiling: F64) -> Bool {
  is_louder(level, last_level) | (threshold >= ceiling)
}

pub inline fn is_louder(level: F64, last_level: F64) -> Bool { level >= 1.05 * last_level }

// One note rises over a few frames in a row, and those are one call even with no trill gap.
pub fn trill_gap_for(settings: Settings, sample_rate: SampleRate, hop: Size) -> Size {
  max(samples_in(settings.trill_gap_ms, sample_rate), hop)
}

// A call can begin while another goes on, so it takes this to keep onsets over a trill gap apart.
pub fn min_gap_for(settings: Settings, sample_rate: SampleRate, hop: Hop) -> Size {
  max(samples_in(settings.min_gap_ms, sample_rate), trill_gap_for(settings, sample_rate, hop) + 1)
}

// Whether a call begins in a frame, and if so, whether a gap drops it.
pub type Beginning = nothing | dropped | onset

// What the detector made of a frame that has a flux.
pub data Frame { level: F64, flux: F64, beginning: Beginning }

pub data Calls {
  // How many frames of the trill gap are left. The call is over unless a note comes in those.
  trill_gap_left: Size = 0,
  // The lowest that the threshold has been during the call, or outside a call the latest.
  // A far louder note doesn't reset it, or the faint trill under that could be counted again.
  lowest_threshold: F64 = 0.0,
  // The note that began the latest call is still rising, so it mustn't begin another.
  is_in_first_rise: Bool = false,
  // The latest call began while another went on.
  has_cut_in: Bool = false,
}

pub inline fn Calls.is_in_call(self) -> Bool { @trill_gap_left > 0 }

// Takes a frame and the threshold that it met, and returns whether a call begins there. Like a
// Hold, it uses `&` and `|` for a rescan's speed.
pub inline fn Calls.hear(
  edit self,
  measure: Measure,
  is_loud: Bool,
  threshold: F64,
  hold: Hold,
  trill_frames: Size,
) -> Bool {
  spec is_after_trill = old @trill_gap_left == 0
  spec has_paused = hold.has_just_paused(measure.recent_peak, measure.wind_limit, threshold)
  spec under_held = if has_paused { some(hold.wind_threshold) } else { none }
  spec open_call = if is_after_trill { under_held } else { some(old @lowest_threshold) }
  spec lowest = if open_call is some(earlier) { smaller(earlier, threshold) } else { threshold }
  spec keeps_going = measure.flux > note_flux(threshold, lowest, measure.wind_limit)

  claim result
    == (is_loud and (is_after_trill or (measure.is_far_louder and not old @is_in_first_rise)))
  claim @is_in_first_rise == (result or (old @is_in_first_rise and measure.is_rising))
  claim @has_cut_in == if result { not is_after_trill } else { old @has_cut_in }
  claim identical(@lowest_threshold, lowest)

  // It takes less to keep a call going than to begin one.
  claim @trill_gap_left
    == if (if open_call is none { is_loud } else { keeps_going }) {
      trill_frames
    } else {
      max(old @trill_gap_left - 1, 0)
    }

  Measure { flux, recent_peak, wind_limit, .. } = measure
  was_in_call = @is_in_call()
  takes_notes = was_in_call | hold.has_just_paused(recent_peak, wind_limit, threshold)
  lowest_so_far = if was_in_call { @lowest_threshold } else { hold.wind_threshold }
  @lowest_threshold = if takes_notes { smaller(lowest_so_far, threshold) } else { threshold }
  is_rise = if takes_notes {
    flux > note_flux(threshold, @lowest_threshold, wind_limit)
  } else {
    is_loud
  }

  @trill_gap_left = if is_rise { trill_frames } else { max(@trill_gap_left - 1, 0) }

  begins = is_loud & ((not was_in_call) | (measure.is_far_louder & (not @is_in_first_rise)))
  @is_in_first_rise = begins | (@is_in_first_rise & measure.is_rising)
  @has_cut_in = if begins { was_in_call } else { @has_cut_in }
  begins
}

// Keeps a live detector's onsets the minimum gap apart.
pub type Spacing { pub readonly min_gap: Size, pub readonly last_onset: Size? = none }
  claim every method { @min_gap == old @min_gap }

pub fn Spacing.new(min_gap: Size) -> Spacing { Spacing { min_gap } }

// Takes a call that begins at `at`. One that's within the minimum gap is never reported, since a
// later position wouldn't be its onset.
pub fn Spacing.admit(edit self, at: Size) -> Beginning {
  spec is_after_gap = old (@last_onset is not some(onset) or at - onset >= @min_gap)

  claim result == if is_after_gap { :onset } else { :dropped }
  claim @last_onset == if result is :onset { some(at) } else { old @last_onset }

  if @last_onset is some(onset) and at - onset < @min_gap { return :dropped }
  @last_onset = at
  :onset
}
