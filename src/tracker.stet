// The steps that follow each frame's measure, in one band. A Detector has one tracker and a Bank
// has eight, so these are the same live and in a rescan. NOTES.md has the rules of each step.
//
// The steps are `inline` for speed, so that a Bank's loop over its lanes becomes vector code.

part proofs/tracker

import ./calls { Calls, is_swelling, trill_gap_for }
import ./flux { Reading, bins_of, frame_size_for }
import ./gauge { Measure, measure_of }
import ./hold { Hold, HoldLimits, Sound, hold_frames_for, swell_multiple_for }
import ./model { Heard, Model }
import ./threshold { Pace, larger, lull_multiple, smaller, within }
import ./tuning { SampleRate, Settings }
import ./watch { Watch }

// What a band's settings come to at a sample rate.
pub data BandSetup {
  floor: F64,
  ceiling: F64,
  margin: F64,
  pace: Pace,
  // The trill gap, in whole frames.
  trill_frames: Size,
  hold_frames: Size,
  swell_multiple: F64,
  lull_multiple: F64,
}

pub fn BandSetup.new(sample_rate: SampleRate, settings: Settings) -> BandSetup {
  require 2 * Int(settings.band.high_hz) <= sample_rate

  claim result.is_for(Model { sample_rate, settings })

  hop = frame_size_for(sample_rate) / 2
  trill_gap = trill_gap_for(settings, sample_rate, hop)
  bins = bins_of(settings.band, sample_rate)
  bin_count = bins.last - bins.first + 1
  BandSetup {
    floor: settings.floor,
    ceiling: settings.ceiling,
    margin: settings.margin,
    pace: Pace(F64(hop) / F64(sample_rate)),
    trill_frames: trill_gap / hop,
    hold_frames: hold_frames_for(sample_rate, trill_gap, hop),
    swell_multiple: swell_multiple_for(bin_count),
    lull_multiple: lull_multiple(bin_count),
  }
}

inline fn BandSetup.hold_limits(self) -> HoldLimits {
  HoldLimits {
    frames: @hold_frames,
    swell_multiple: @swell_multiple,
    margin: @margin,
    floor: @floor,
  }
}

pub data Tracker {
  threshold: F64,
  calls: Calls = Calls {},
  watch: Watch = Watch {},
  hold: Hold = Hold {},
}

// Takes one of the stream's first two frames, which have no flux. The threshold rises at once, to
// suit a wind that was already blowing.
pub inline fn Tracker.caught_up(self, level: F64, setup: BandSetup) -> Tracker {
  threshold = within(larger(@threshold, setup.margin * level), setup.floor, setup.ceiling)
  Tracker { ..self, threshold, watch: @watch.caught_up(level) }
}

// Takes any later frame, and returns the next tracker and whether a call begins.
pub inline fn Tracker.after(self, measure: Measure, setup: BandSetup) -> (Tracker, Bool) {
  var next = self
  (sound, begins) = next.follow_call(measure, setup)
  is_found = next.watch_for_call(sound, setup)
  most = next.hold_call(sound, is_found, setup)
  next.move_threshold(measure, @calls.is_in_call() | next.calls.is_in_call(), most, setup)
  (next, begins)
}

// Returns what the watch and the hold need to know of the frame, and whether it begins a call.
inline fn Tracker.follow_call(edit self, measure: Measure, setup: BandSetup) -> (Sound, Bool) {
  Measure { level, flux, last_level, earlier_level, recent_peak, wind_limit, .. } = measure
  is_loud = (flux > @threshold) & is_swelling(level, last_level, @threshold, setup.ceiling)
  was_in_call = @calls.is_in_call()
  begins = @calls.hear(measure, is_loud, @threshold, @hold, setup.trill_frames)
  has_cut_in = @calls.has_cut_in & was_in_call
  (Sound { level, flux, earlier_level, recent_peak, wind_limit, is_loud, has_cut_in }, begins)
}

// Returns whether a call is found whose start wasn't heard.
inline fn Tracker.watch_for_call(edit self, sound: Sound, setup: BandSetup) -> Bool {
  (watch, is_found) = @watch.after(sound, @threshold, setup.lull_multiple, setup.pace)
  @watch = watch
  is_found
}

// Returns the most that the next threshold can be.
inline fn Tracker.hold_call(edit self, sound: Sound, is_found: Bool, setup: BandSetup) -> F64 {
  // This is for the recorder's speed. Most frames have no hold, and can't start one.
  if not ((@hold.frames_left > 0) | sound.is_loud | is_found) { return F64.infinity() }

  @hold.hear(sound, @watch, is_found, @threshold, setup.hold_limits(), setup.pace)
}

// Moves one hop's worth toward the threshold that suits the wind in this frame, or down to `most`.
inline fn Tracker.move_threshold(
  edit self,
  measure: Measure,
  is_in_call: Bool,
  most: F64,
  setup: BandSetup,
) {
  target = @watch.margin(setup.margin) * smaller(measure.level, measure.wind_limit)
  next = smaller(most, setup.pace.step(@threshold, target, is_in_call))
  @threshold = within(next, setup.floor, setup.ceiling)
}
