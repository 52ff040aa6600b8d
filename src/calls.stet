// Groups the frames whose flux is high into calls, and decides which calls are reported.
// Positions and gaps are in samples.

import ./backdrop { Growth }
import ./flux { Hop }
import ./threshold { larger, smaller }
import ./tuning { SampleRate, Settings, samples_in }

// Returns the flux that keeps a call going. It's only half of what began the call, or a faint trill
// with some notes just over the threshold and some just under would break into several calls.
//
// A long trill raises the threshold itself, so this goes by the lowest one that the call has had.
// The wind's limit keeps out wind that has risen since then, or that's close under a low threshold.
// Unlike the threshold, it follows a softer trill at once.
pub inline fn note_flux(threshold: F64, lowest_threshold: F64, wind_limit: F64) -> F64 {
  smaller(larger(lowest_threshold, wind_limit) * 0.5, threshold)
}

// Whether a frame is enough louder than the last to begin a call. A note that stops suddenly spills
// into the bins beside it, which gives it a flux while its level is steady or falling. A threshold
// at its ceiling may be under a hum, to which a call adds little, so then any frame will do.
pub inline fn is_swelling(level: F64, last_level: F64, threshold: F64, ceiling: F64) -> Bool {
  is_louder(level, last_level) | (threshold >= ceiling)
}

pub inline fn is_louder(level: F64, last_level: F64) -> Bool { level >= 1.05 * last_level }

// One note rises over a few frames in a row, and those are one call even with no trill gap.
pub fn trill_gap_for(settings: Settings, sample_rate: SampleRate, hop: Size) -> Size {
  max(samples_in(settings.trill_gap_ms, sample_rate), hop)
}

// A call can begin while another goes on, so it takes this to keep onsets over a trill gap apart.
pub fn min_gap_for(settings: Settings, sample_rate: SampleRate, hop: Hop) -> Size {
  max(samples_in(settings.min_gap_ms, sample_rate), trill_gap_for(settings, sample_rate, hop) + 1)
}

// Whether a call begins in a frame, and if so, whether a gap drops it.
pub type Beginning = nothing | dropped | onset

// What the detector made of a frame that has a flux.
pub data Frame { level: F64, flux: F64, beginning: Beginning }

pub type Calls {
  pub readonly min_gap: Size,
  pub readonly trill_gap: Size,
  // The latest frame that began a call or kept it going.
  pub readonly last_rise: Size? = none,
  pub readonly last_onset: Size? = none,
  // The lowest that the threshold has been during the call, or outside a call the latest.
  // A far louder note doesn't reset it, or the faint trill under that could be counted again.
  pub readonly lowest_threshold: F64 = 0.0,
  // The note that began the latest call is still rising, so it mustn't begin another.
  pub readonly is_in_first_rise: Bool = false,
  // The latest call began while another went on.
  pub readonly has_cut_in: Bool = false,
}
  claim every method { @min_gap == old @min_gap and @trill_gap == old @trill_gap }

pub fn Calls.new(min_gap: Size, trill_gap: Size) -> Calls { Calls { min_gap, trill_gap } }

pub fn Calls.is_in_call(self, at: Size) -> Bool {
  @last_rise is some(rise) and at - rise <= @trill_gap
}

// Takes the flux of the frame at `at`, and returns what begins there. A call that begins within the
// minimum gap is never reported, since a later position wouldn't be its onset.
//
// If a held call has just paused, `under_held` is the threshold that the wind under it would give.
pub fn Calls.hear(
  edit self,
  at: Size,
  flux: F64,
  threshold: F64,
  wind_limit: F64,
  may_begin: Bool,
  growth: Growth<1>,
  under_held: F64? = none,
) -> Beginning {
  spec is_after_trill = old (@last_rise is not some(rise) or at - rise > @trill_gap)
  spec is_after_gap = old (@last_onset is not some(onset) or at - onset >= @min_gap)
  spec is_loud = flux > threshold and may_begin
  spec open_call = if is_after_trill { under_held } else { some(old @lowest_threshold) }
  spec lowest = if open_call is some(earlier) { smaller(earlier, threshold) } else { threshold }
  spec is_note = flux > note_flux(threshold, lowest, wind_limit)
  spec is_new =
    is_loud and (is_after_trill or (growth.is_far_louder[0] and not old @is_in_first_rise))

  claim result == if not is_new { :nothing } else if is_after_gap { :onset } else { :dropped }
  claim @is_in_first_rise == (is_new or (old @is_in_first_rise and growth.is_rising[0]))
  claim @has_cut_in == if is_new { not is_after_trill } else { old @has_cut_in }
  claim @last_onset == if result is :onset { some(at) } else { old @last_onset }
  claim identical(@lowest_threshold, lowest)

  // It takes less to keep a call going than to begin one.
  claim @last_rise
    == if (if open_call is none { is_loud } else { is_note }) { some(at) } else { old @last_rise }

  was_in_call = @is_in_call(at)
  begins = flux > threshold
    and may_begin
    and (not was_in_call or (growth.is_far_louder[0] and not @is_in_first_rise))
  @is_in_first_rise = begins or (@is_in_first_rise and growth.is_rising[0])
  if (if was_in_call { some(@lowest_threshold) } else { under_held }) is some(earlier) {
    @lowest_threshold = smaller(earlier, threshold)
    if flux > note_flux(threshold, @lowest_threshold, wind_limit) { @last_rise = at }
  } else {
    @lowest_threshold = threshold
  }

  if not begins { return :nothing }
  (@last_rise, @has_cut_in) = (at, was_in_call)
  if @last_onset is some(onset) and at - onset < @min_gap { return :dropped }
  @last_onset = at
  :onset
}
