// What the detector reports, as a function of the samples and the settings alone. It has no blocks,
// batches or vectors, and it never runs. A Detector and a rescan are both proved to match it.
//
// It shares the arithmetic of the FFT, of the wind's limit, of `Pace.step` and of a Watch with
// them, and only tests check that.

import ./backdrop { earlier_level_in, is_far_louder_in, is_rising_in, recent_peak_in }
import ./calls { Beginning, Frame }
import ./flux { Bins, Hop, Reading, bins_of, frame_size_for, stream_readings }
import ./hold { Hold, Sound }
import ./threshold { Pace, larger, lull_multiple, smaller, wind_limit_in, within }
import ./tuning { SampleRate, Settings }
import ./watch { Watch }

pub data Model { sample_rate: SampleRate, settings: Settings }
  where 2 * settings.band.high_hz <= sample_rate

// What has been made of a stream's first frames. Positions are in samples.
pub spec data Heard {
  threshold: F64,
  // The level of each frame that had a flux.
  levels: List<F64> = [],
  // The latest frame that began a call or kept it going.
  last_rise: Int? = none,
  // The lowest that the threshold has been during the call, or outside a call the latest.
  // A far louder note doesn't reset it.
  lowest_threshold: F64 = 0.0,
  // The note that began the latest call is still rising.
  is_in_first_rise: Bool = false,
  // The latest call began while another went on.
  has_cut_in: Bool = false,
  // A sound that may be a held call, and isn't over.
  hold: Hold? = none,
  watch: Watch = Watch {},
  onsets: List<Int> = [],
}

pub spec fn Model.onsets_in(self, samples: [i16]) -> [Int] { @heard(@readings_in(samples)).onsets }

pub spec fn Model.readings_in(self, samples: [i16]) -> [Reading] {
  stream_readings(samples, @hop(), @bins())
}

pub spec fn Model.heard(self, readings: [Reading]) -> Heard {
  claim @settings.floor <= result.threshold <= @settings.ceiling
  claim every onset in result.onsets { onset <= readings.size * @hop() }

  reading = readings.last() else return Heard { threshold: @settings.floor }
  @next(@heard(readings[..readings.size - 1]), reading, readings.size * @hop())
}

// Takes one more frame, whose middle is at `at`.
pub spec fn Model.next(self, heard: Heard, reading: Reading, at: Int) -> Heard {
  opaque

  claim @settings.floor <= result.threshold <= @settings.ceiling
  claim result.onsets == heard.onsets or result.onsets == heard.onsets + [at]

  Settings { floor, ceiling, margin, .. } = @settings
  flux = reading.flux else return Heard {
    ..heard,
    threshold: within(larger(heard.threshold, margin * reading.level), floor, ceiling),
    watch: heard.watch.caught_up(reading.level),
  }

  was_in_call = @is_in_call(heard, at)
  is_rise = @is_rise(heard, reading, flux, at)
  begins = @begins(heard, reading, at)
  levels = heard.levels + [reading.level]
  sound = @sound_of(heard, reading, flux, at)
  (watch, is_found) = @watched(heard.watch, heard.threshold, sound)
  target = watch.margin(margin) * smaller(reading.level, sound.wind_limit)
  stepped = @pace().step(heard.threshold, target, was_in_call or is_rise)
  (hold, most) = @held(heard.hold, heard.threshold, sound, watch, is_found)
  Heard {
    threshold: within(smaller(most, stepped), floor, ceiling),
    levels,
    last_rise: if is_rise { at } else { heard.last_rise },
    lowest_threshold: @lowest_threshold(heard, reading.level, at),
    is_in_first_rise: begins or (heard.is_in_first_rise and is_rising_in(levels, @rise_hops())),
    has_cut_in: if begins { was_in_call } else { heard.has_cut_in },
    hold,
    watch,
    onsets: if begins and not @is_too_soon(heard, at) { heard.onsets + [at] } else { heard.onsets },
  }
}

// Whether either gap drops a call that begins here.
pub spec fn Model.is_too_soon(self, heard: Heard, at: Int) -> Bool {
  heard.onsets.last() is some(onset)
    and (@is_within_min_gap(at - onset) or @is_within_trill(at - onset))
}

// What the clips go by in one more frame.
pub spec fn Model.frame_of(self, heard: Heard, reading: Reading, at: Int) -> Frame {
  begun: Beginning = if @is_too_soon(heard, at) { :dropped } else { :onset }
  Frame {
    level: reading.level,
    flux: reading.flux else 0.0,
    beginning: if @begins(heard, reading, at) { begun } else { :nothing },
  }
}

pub spec fn Model.sound_of(self, heard: Heard, reading: Reading, flux: F64, at: Int) -> Sound {
  levels = heard.levels + [reading.level]
  Sound {
    level: reading.level,
    flux,
    earlier_level: earlier_level_in(levels, @rise_hops()),
    recent_peak: recent_peak_in(levels, @rise_hops(), @lap_hops()),
    wind_limit: wind_limit_in(levels, @bin_count()),
    is_loud: @is_loud(heard, reading),
    has_cut_in: @is_in_call(heard, at) and (heard.has_cut_in or @begins(heard, reading, at)),
  }
}

// Returns the watch that a frame leaves, and whether it has found a call.
pub spec fn Model.watched(self, before: Watch, threshold: F64, sound: Sound) -> (Watch, Bool) {
  opaque

  before.after(sound, threshold, lull_multiple(@bin_count()), @pace())
}

// Returns the hold that a frame leaves, and the most that the next threshold can be.
pub spec fn Model.held(
  self,
  before: Hold?,
  threshold: F64,
  sound: Sound,
  watch: Watch,
  is_found: Bool,
) -> (Hold?, F64) {
  opaque

  Sound { level, earlier_level, .. } = sound
  no_hold: (Hold?, F64) = (none, F64.infinity())
  peak = larger(larger(level, sound.recent_peak), watch.warm_up_peak())
  before_call = if watch.is_first_sound { watch.earlier_threshold } else { threshold }
  renewed = Hold {
    frames_left: @hold_frames(),
    leap: if before is some(earlier) { smaller(earlier.leap, peak) } else { 0.0 },
    earlier_threshold: before?.earlier_threshold else before_call,
    wind_threshold: before?.wind_threshold else before_call,
    has_begun: true,
  }

  found = Hold {
    frames_left: max(before?.frames_left else 0, @hold_frames() - 3),
    leap: watch.loudest,
    earlier_threshold: before?.earlier_threshold else watch.earlier_threshold,
    wind_threshold: before?.wind_threshold else watch.earlier_threshold,
    has_begun: before?.has_begun else watch.is_first_sound,
  }

  leaps = level > 3.0 * earlier_level
  latest = if sound.is_loud and leaps {
    some(renewed)
  } else if is_found {
    some(found)
  } else {
    before
  }

  hold = latest else return no_hold
  rough_level = smaller(level, 3.0 * sound.flux)
  leap = if leaps { larger(level - earlier_level, hold.leap) } else { hold.leap }
  has_settled = @hold_frames() - hold.frames_left >= 3
  if has_settled and smaller(rough_level, earlier_level) > @swell_multiple() * leap {
    return no_hold
  }

  Settings { floor, margin, .. } = @settings
  wind_target = if margin * rough_level > 3.0 * hold.earlier_threshold {
    0.0
  } else {
    wind = smaller(margin * smaller(rough_level, sound.wind_limit), hold.earlier_threshold)
    smaller(wind, if level < earlier_level { hold.wind_threshold } else { F64.infinity() })
  }

  wind_threshold = larger(@pace().step(hold.wind_threshold, wind_target, false), floor)
  over_peak = margin * peak
  is_over = (has_settled and over_peak <= 1.75 * wind_threshold) or hold.frames_left <= 1
  most = larger(over_peak, wind_threshold)
  (
    if is_over {
      none
    } else {
      Hold { ..hold, frames_left: hold.frames_left - 1, leap, wind_threshold }
    },
    if sound.has_cut_in and rough_level < level { smaller(most, threshold) } else { most },
  )
}

// Whether a frame begins a call. While one goes on, it has to be far louder, and not just more of
// the rise that began that one.
pub spec fn Model.begins(self, heard: Heard, reading: Reading, at: Int) -> Bool {
  is_far_louder = is_far_louder_in(heard.levels + [reading.level], @rise_hops(), @lap_hops())
  @is_loud(heard, reading)
    and (not @is_in_call(heard, at) or (is_far_louder and not heard.is_in_first_rise))
}

// Whether a frame could begin a call. It has to be 5% louder than the last, unless the threshold is
// at its ceiling.
pub spec fn Model.is_loud(self, heard: Heard, reading: Reading) -> Bool {
  is_louder = reading.level >= 1.05 * (heard.levels.last() else 0.0)
  reading.flux is some(flux)
    and flux > heard.threshold
    and (is_louder or heard.threshold >= @settings.ceiling)
}

// Whether a frame begins a call or keeps one going.
pub spec fn Model.is_rise(self, heard: Heard, reading: Reading, flux: F64, at: Int) -> Bool {
  if @open_call(heard, reading.level, at) is none {
    @is_loud(heard, reading)
  } else {
    flux > @note_flux(heard, reading.level, at)
  }
}

// The flux that a frame with this level has to exceed to be a note, which keeps a call going.
pub spec fn Model.note_flux(self, heard: Heard, level: F64, at: Int) -> F64 {
  wind_limit = wind_limit_in(heard.levels + [level], @bin_count())
  smaller(larger(@lowest_threshold(heard, level, at), wind_limit) * 0.5, heard.threshold)
}

pub spec fn Model.lowest_threshold(self, heard: Heard, level: F64, at: Int) -> F64 {
  earlier = @open_call(heard, level, at) else return heard.threshold
  smaller(earlier, heard.threshold)
}

// The lowest threshold so far of the call that a note here would be more of, if there's one. That's
// a call that goes on, or a held call that has only just paused.
pub spec fn Model.open_call(self, heard: Heard, level: F64, at: Int) -> F64? {
  if @is_in_call(heard, at) { return heard.lowest_threshold }

  hold = try heard.hold
  levels = heard.levels + [level]
  recent_peak = recent_peak_in(levels, @rise_hops(), @lap_hops())
  has_just_paused = wind_limit_in(levels, @bin_count()) < recent_peak < heard.threshold
  if hold.has_begun and has_just_paused { hold.wind_threshold } else { none }
}

pub spec fn Model.is_in_call(self, heard: Heard, at: Int) -> Bool {
  heard.last_rise is some(rise) and @is_within_trill(at - rise)
}

// Whether a call begins in a frame, though either gap may keep it from being reported.
pub spec fn Model.begins_call(self, readings: [Reading], frame: Int) -> Bool {
  opaque

  require 0 <= frame < readings.size

  @begins(@heard(readings[..frame]), readings[frame], (frame + 1) * @hop())
}

// The trill gap is rounded up to a whole sample, and always reaches the next frame.
pub spec fn Model.is_within_trill(self, distance: Int) -> Bool {
  distance <= @hop() or 1000 * (distance - 1) < @settings.trill_gap_ms * @sample_rate
}

pub spec fn Model.is_within_min_gap(self, distance: Int) -> Bool {
  1000 * distance < @settings.min_gap_ms * @sample_rate
}

pub spec fn Model.hop(self) -> Hop { frame_size_for(@sample_rate) / 2 }

// A sudden note's rise is taken to last 22 ms, to the nearest hop.
pub spec fn Model.rise_hops(self) -> Int {
  claim 2 <= result <= 4

  (44 * @sample_rate + 1000 * @hop()) / (2000 * @hop())
}

// A lap is half of the trill gap, and two hops more.
pub spec fn Model.lap_hops(self) -> Int {
  claim result >= 2

  (@settings.trill_gap_ms * @sample_rate).ceil_div(1000) / (2 * @hop()) + 2
}

// A hold lasts for 5 s and a trill gap, each rounded down to whole hops.
pub spec fn Model.hold_frames(self) -> Size {
  claim result >= 500

  trill_gap = max((@settings.trill_gap_ms * @sample_rate).ceil_div(1000), @hop())
  5 * @sample_rate / @hop() + trill_gap / @hop()
}

pub spec fn Model.swell_multiple(self) -> F64 { 2.0 / (1.0 + 4.0 / F64(@bin_count())) }

pub spec fn Model.bins(self) -> Bins { bins_of(@settings.band, @sample_rate) }

pub spec fn Model.bin_count(self) -> Size { @bins().last - @bins().first + 1 }

pub spec fn Model.pace(self) -> Pace { Pace(F64(@hop()) / F64(@sample_rate)) }

// Whether each onset comes after every earlier one, by at least the minimum gap.
pub spec fn are_spaced(onsets: [Size], sample_rate: Int, min_gap_ms: Int) -> Bool {
  every later in 0..onsets.size {
    every earlier in 0..later {
      distance = onsets[later] - onsets[earlier]
      distance > 0 and 1000 * distance >= min_gap_ms * sample_rate
    }
  }
}
