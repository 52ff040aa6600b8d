// Tells whether a call still sounds. The flux can't, since a held whistle has none, so this goes
// mostly by the band's level.

import ./backdrop { far_louder }
import ./calls { Frame, is_louder }
import ./threshold { larger, smaller }
import ./tones { is_sustained, tone_frames }

// A call has to stay over this many times what was there before it, such as wind or a cricket.
const over_backdrop = 2.0

// A sound that falls under this share of its recent level has stopped, even if the wind has risen
// over its bar meanwhile.
const stopped_share = 0.25

// The recent level sinks this fast, so that a call which fades more slowly is followed down.
const sink_decibels_per_second = 60.0

// Returns what a call's recent level is multiplied by in one hop.
pub fn sink_factor_for(hop_seconds: F64) -> F64 {
  F64(10).pow(-sink_decibels_per_second * hop_seconds / 20.0)
}

// What a call needs to know of a frame.
pub data Loudness {
  level: F64,
  // The level of a note that has just stopped rising, or of a sustained tone, or else 0.
  top: F64,
  wind_limit: F64,
  is_sustained_tone: Bool,
}

// Finds the tops of notes in a band's levels.
pub type Notes { last_level: F64 = 0.0, was_rising: Bool = false, sustained_frames: Size = 0 }

pub fn Notes.new() -> Notes { Notes {} }

pub inline fn Notes.hear(edit self, frame: Frame, wind_limit: F64) -> Loudness {
  Frame { level, flux, .. } = frame
  goes_on = is_sustained(level, flux, @last_level)
  @sustained_frames = if goes_on { min(@sustained_frames + 1, tone_frames) } else { 0 }
  (is_rising, is_sustained_tone) = (is_louder(level, @last_level), @sustained_frames == tone_frames)
  is_top = is_sustained_tone or (@was_rising and not is_rising)
  top = if is_top { larger(level, @last_level) } else { 0.0 }
  (@last_level, @was_rising) = (level, is_rising)
  Loudness { level, top, wind_limit, is_sustained_tone }
}

pub inline fn Loudness.highest(self) -> F64 { larger(@top, @level) }

pub type Sounding {
  // The highest level in the trill gap before the call.
  backdrop: F64,
  // Nothing under this is the call's sound.
  bar: F64,
  recent_level: F64,
}

// Takes the frame that begins a call. A backdrop that's nearly as loud as the call may be just the
// end of the last one, so it only counts in full once the call has been far louder.
pub fn Sounding.new(frame: Loudness, backdrop: F64, floor: F64) -> Sounding {
  bar = larger(smaller(over_backdrop * backdrop, frame.wind_limit), floor)
  var sounding = Sounding { backdrop, bar, recent_level: 0.0 }
  sounding.reach(frame.level)
  sounding
}

// After a pause a call waits for a note's top, since until then that note may turn out to begin a
// call of its own.
pub inline fn Sounding.is_heard_in(self, frame: Loudness, has_paused: Bool) -> Bool {
  level = if has_paused { frame.top } else { frame.level }
  level > @bar and (level > stopped_share * @recent_level or is_new_note(frame, has_paused))
}

// Takes a frame that the call is heard in.
pub inline fn Sounding.hear(edit self, frame: Loudness, has_paused: Bool, sink_factor: F64) {
  @recent_level = if is_new_note(frame, has_paused) { 0.0 } else { @recent_level * sink_factor }
  @reach(frame.highest())
}

// It stands out as wind doesn't, so it counts however much softer it is than the last.
inline fn is_new_note(frame: Loudness, has_paused: Bool) -> Bool {
  has_paused and (frame.is_sustained_tone or frame.top > frame.wind_limit)
}

// Forgets the rise of a louder call, given the backdrop of that one.
pub fn Sounding.give_way(edit self, backdrop: F64) {
  @recent_level = smaller(backdrop, @recent_level)
}

inline fn Sounding.reach(edit self, level: F64) {
  @recent_level = larger(level, @recent_level)
  if level > far_louder * @backdrop { @bar = larger(over_backdrop * @backdrop, @bar) }
}
