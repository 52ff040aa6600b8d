// Watches for a call that has raised the threshold with no sudden frame, as one does that begins in
// a gust or before the stream. It needs a hold too, or it would hide the next call, and that one
// the call after it.
//
// Such a call is told from wind by being a steady tone, or by stopping all at once.

import ./hold { Sound }
import ./threshold { Pace, larger, smaller }
import ./tones { has_tone_flux, tone_frames }

// In a narrow band wind can dip as if it had stopped, but seldom for this many frames in a row.
const stop_frames = 8

// A tone or a stop only counts if it has this share of the loudest level. Otherwise it's a gust
// that holds the threshold up, over a hum or a faint bird.
const tone_share = 0.75
const stop_share = 0.6

// A sound has stopped if it has fallen by this many times as far as wind dips.
const past_lull = 1.25

// A tone has no gusts to guard against, and a higher margin would hide a call ten times as loud,
// whose flux can be just half of its level. This lasts through that call's rise.
const tone_margin = 2.5
const tone_margin_frames = 5

// A new sound is over these many times the level a rise before, and the recent peak. A trill's
// later notes aren't.
const over_earlier = 2.0
const over_recent_peak = 1.3

// The stream's first sound may still be rising, and has no recent peak, for this many frames.
const warm_up_frames = 8

// After that it's another sound, if it grows or sinks by this many times.
const other_sound = 2.0

// After 5 to 10 s it's just the wind, or a hum.
const first_sound_frames = 1_000

pub data Watch {
  // How many frames with a flux it has taken. It only keeps count while the first sound goes on.
  age: Size = 0,
  // The sound that the stream starts in goes on. It takes less to pass for a call, since there may
  // be little left of it, and a mistake is only made once.
  is_first_sound: Bool = true,
  // The loudest level at the end of the warm-up.
  first_level: F64 = 0.0,
  // The highest level lately, which sinks as the threshold does.
  loudest: F64 = 0.0,
  // The threshold when the latest new sound rose. It has sunk since, as if that were all the wind.
  earlier_threshold: F64 = 0.0,
  // How many frames in a row have had a tone's flux, up to `tone_frames`.
  steady_frames: Size = 0,
  // For how many more frames the margin is a tone's.
  tone_margin_left: Size = 0,
  // How long the band has been quiet since a sudden stop, or 0.
  quiet_frames: Size = 0,
}

// The margin that the threshold follows the band's level with, given the setting.
pub inline fn Watch.margin(self, margin: F64) -> F64 {
  if @tone_margin_left > 0 { smaller(tone_margin, margin) } else { margin }
}

// A level that stands in for the recent peak, until the stream's first sound can have reached that.
pub inline fn Watch.warm_up_peak(self) -> F64 {
  if @age < warm_up_frames { @loudest } else { 0.0 }
}

// Takes one of the stream's first two frames, which have no flux.
pub inline fn Watch.caught_up(self, level: F64) -> Watch {
  Watch { ..self, loudest: larger(level, @loudest) }
}

// Takes a frame and the threshold that it met, and returns the next watch and whether it has found
// a call. `lull_multiple` says how far the band's wind dips.
pub inline fn Watch.after(
  self,
  sound: Sound,
  threshold: F64,
  lull_multiple: F64,
  pace: Pace,
) -> (Watch, Bool) {
  Sound { level, earlier_level, .. } = sound
  is_warming_up = @age < warm_up_frames
  is_new = (not is_warming_up)
    & (level > over_earlier * earlier_level)
    & (level > over_recent_peak * sound.recent_peak)
  sunk_threshold = smaller(pace.sink(@earlier_threshold), threshold)
  loudest = larger(level, pace.sink(@loudest))
  var next = Watch {
    ..self,
    loudest,
    earlier_threshold: if is_new { threshold } else { sunk_threshold },
  }

  // Most frames are plain wind, and the rest would change nothing for those.
  is_steady = has_tone_flux(level, sound.flux)
  far_over = past_lull * lull_multiple * level
  is_counting = (@steady_frames | @tone_margin_left | @quiet_frames) != 0
  if not (@is_first_sound | is_counting | is_steady | (earlier_level > far_over)) {
    return (next, false)
  }

  next.age = min(@age, first_sound_frames) + 1
  next.first_level = if is_warming_up { loudest } else { @first_level }
  has_changed =
    (loudest > other_sound * next.first_level) | (next.first_level > other_sound * loudest)
  next.is_first_sound = is_warming_up
    | (@is_first_sound & (not is_new) & (not has_changed) & (@age < first_sound_frames))

  next.steady_frames = if is_steady { min(@steady_frames, tone_frames - 1) + 1 } else { 0 }
  is_tone = next.steady_frames == tone_frames
  next.tone_margin_left = if is_tone { tone_margin_frames } else { max(@tone_margin_left - 1, 0) }
  is_held_tone = is_tone & (next.is_first_sound | (level > tone_share * loudest))

  before_stop = if is_warming_up & (earlier_level == 0.0) { loudest } else { earlier_level }
  stops = (before_stop > far_over) & (before_stop > stop_share * loudest)
  stays_quiet = (0 < @quiet_frames) & (@quiet_frames < stop_frames) & (loudest > far_over)
  next.quiet_frames = if stays_quiet { min(@quiet_frames, stop_frames - 1) + 1 } else { Int(stops) }
  has_stopped = (next.quiet_frames == stop_frames) | (stops & next.is_first_sound)
  (next, is_held_tone | has_stopped)
}
