// Watches for a call that has raised the threshold with no sudden frame, as one does that begins in
// a gust or before the stream. It needs a hold too, or it would hide the next call, and that one
// the call after it.
//
// Such a call is told from wind by being a tone, or by stopping all at once, and it takes less of
// either for the sound that the stream starts in. Since the watch knows when there's a tone, it
// also gives the lower margin that the threshold follows one with.
//
// A rescan runs this for eight bands in one vector, whose lanes can't branch apart. So conditions
// are joined by `&` and `|`, which work out both sides. `and` and `or` give the same answers, but a
// rescan is a little slower with them.

import ./hold { Sound }
import ./threshold { Pace, larger, smaller }
import ./tones { has_tone_flux, tone_frames }

// In a narrow band wind can dip as if it had stopped, but seldom for this many frames in a row.
const stop_frames = 8

// A tone or a stop only counts if it has this share of the loudest level. Otherwise it's a gust
// that holds the threshold up, over a hum or a faint bird.
const tone_share = 0.75
const stop_share = 0.6

// A sound has stopped if it has fallen by this many times as far as wind dips.
const past_lull = 1.25

// A tone has no gusts to guard against, and a higher margin would hide a call ten times as loud,
// whose flux can be just half of its level. This lasts through that call's rise.
const tone_margin = 2.5
const tone_margin_frames = 5

// A new sound is over these many times the level a rise before, and the recent peak. A trill's
// later notes aren't.
const over_earlier = 2.0
const over_recent_peak = 1.3

// The warm-up is this long. In it, the stream's first sound may still rise, and has no recent peak.
const warm_up_frames = 8

// After that it's another sound, if it grows or sinks by this many times.
const other_sound = 2.0

// After 5 to 10 s it's just the wind, or a hum.
const first_sound_frames = 1_000

pub data Watch {
  // How many frames with a flux it has taken, for as long as the first sound goes on. After that it
  // leaves out frames of plain wind, and only shows that the warm-up is over.
  age: Size = 0,
  // The sound that the stream starts in goes on. It takes less to pass for a call, since there may
  // be little left of it, and a mistake is only made once.
  is_first_sound: Bool = true,
  // The loudest level at the end of the warm-up.
  first_level: F64 = 0.0,
  // The highest level lately, which sinks as the threshold does.
  loudest: F64 = 0.0,
  // The threshold when the latest new sound rose. It has sunk since, as if that were all the wind.
  earlier_threshold: F64 = 0.0,
  // How many frames in a row have had a tone's flux, up to `tone_frames`.
  steady_frames: Size = 0,
  // For how many more frames the margin is a tone's.
  tone_margin_left: Size = 0,
  // How long the band has been quiet since a sudden stop, or 0.
  quiet_frames: Size = 0,
}

// The margin that the threshold follows the band's level with, given the setting.
pub inline fn Watch.margin(self, margin: F64) -> F64 {
  if @tone_margin_left > 0 { smaller(tone_margin, margin) } else { margin }
}

// A level that stands in for the recent peak, until the stream's first sound can have reached that.
pub inline fn Watch.warm_up_peak(self) -> F64 {
  if @is_warming_up() { @loudest } else { 0.0 }
}

// Takes one of the stream's first two frames, which have no flux.
pub inline fn Watch.caught_up(self, level: F64) -> Watch {
  Watch { ..self, loudest: larger(level, @loudest) }
}

// Takes a frame and the threshold that it met, and returns the next watch and whether it has found
// a call. `lull_multiple` says how far the band's wind dips.
pub inline fn Watch.after(
  self,
  sound: Sound,
  threshold: F64,
  lull_multiple: F64,
  pace: Pace,
) -> (Watch, Bool) {
  var next = self
  is_new_sound = @is_new_sound(sound)
  next.follow_level(sound.level, threshold, is_new_sound, pace)

  // This is for speed. Most frames are plain wind, and the other steps would find nothing in those.
  far_over = past_lull * lull_multiple * sound.level
  if not @may_find_call(sound, far_over) { return (next, false) }

  next.follow_first_sound(is_new_sound)
  has_tone = next.follow_tone(sound)
  next.follow_tone_margin()
  has_stopped = next.follow_stop(sound, far_over, @is_warming_up())
  (next, has_tone | has_stopped)
}

inline fn Watch.is_warming_up(self) -> Bool { @age < warm_up_frames }

inline fn Watch.is_tone(self) -> Bool { @steady_frames == tone_frames }

inline fn Watch.is_new_sound(self, sound: Sound) -> Bool {
  (not @is_warming_up())
    & (sound.level > over_earlier * sound.earlier_level)
    & (sound.level > over_recent_peak * sound.recent_peak)
}

// A sound that was above `far_over` has stopped by this frame.
inline fn Watch.may_find_call(self, sound: Sound, far_over: F64) -> Bool {
  is_counting = (@steady_frames | @tone_margin_left | @quiet_frames) != 0
  is_steady = has_tone_flux(sound.level, sound.flux)
  @is_first_sound | is_counting | is_steady | (sound.earlier_level > far_over)
}

// Keeps the loudest level, and the threshold that a hold would go back to.
inline fn Watch.follow_level(
  edit self,
  level: F64,
  threshold: F64,
  is_new_sound: Bool,
  pace: Pace,
) {
  sunk_threshold = smaller(pace.sink(@earlier_threshold), threshold)
  @earlier_threshold = if is_new_sound { threshold } else { sunk_threshold }
  @loudest = larger(level, pace.sink(@loudest))
}

inline fn Watch.follow_first_sound(edit self, is_new_sound: Bool) {
  @first_level = if @is_warming_up() { @loudest } else { @first_level }
  has_changed = (@loudest > other_sound * @first_level) | (@first_level > other_sound * @loudest)
  goes_on = @is_first_sound & (not is_new_sound) & (not has_changed) & (@age < first_sound_frames)
  @is_first_sound = @is_warming_up() | goes_on
  @age = min(@age, first_sound_frames) + 1
}

// Returns whether there's a tone that counts as a call.
inline fn Watch.follow_tone(edit self, sound: Sound) -> Bool {
  is_steady = has_tone_flux(sound.level, sound.flux)
  @steady_frames = if is_steady { min(@steady_frames, tone_frames - 1) + 1 } else { 0 }
  @is_tone() & (@is_first_sound | (sound.level > tone_share * @loudest))
}

inline fn Watch.follow_tone_margin(edit self) {
  @tone_margin_left = if @is_tone() { tone_margin_frames } else { max(@tone_margin_left - 1, 0) }
}

// Returns whether there has been a sudden stop that counts as a call's end.
inline fn Watch.follow_stop(edit self, sound: Sound, far_over: F64, is_warming_up: Bool) -> Bool {
  has_no_earlier_level = is_warming_up & (sound.earlier_level == 0.0)
  before_stop = if has_no_earlier_level { @loudest } else { sound.earlier_level }
  stops = (before_stop > far_over) & (before_stop > stop_share * @loudest)
  stays_quiet = (0 < @quiet_frames) & (@quiet_frames < stop_frames) & (@loudest > far_over)
  @quiet_frames = if stays_quiet { min(@quiet_frames, stop_frames - 1) + 1 } else { Int(stops) }
  (@quiet_frames == stop_frames) | (stops & @is_first_sound)
}
