// Takes back what a held call adds to the threshold, once that call is over.
//
// The threshold rises over a held note as it does over a gust, which keeps the note from being
// reported twice. It mustn't come down as slowly, though. A call is told from a gust by its start:
// it leaps to nearly its whole level at once, and a gust goes on swelling. A Watch finds the calls
// whose start wasn't heard.
//
// A rescan runs this for eight bands in one vector, whose lanes can't branch apart. So an `if` here
// only picks a value, and conditions are joined by `&` and `|`, which work out both sides. `and`
// and `or` give the same answers, but a rescan is a little slower with them.

import ./flux { Hop }
import ./model { Model }
import ./threshold { Pace, larger, smaller }
import ./tuning { SampleRate }
import ./watch { Watch }

// A loud frame starts a hold if it's over this many times the level a rise before.
const sudden = 3.0

// The rest of a sudden rise is as rough as wind, and isn't in the recent peak yet, so it's given
// this long.
const settling_frames = 3

// A call is held for up to 3 s, and this leaves time for its echo.
const hold_seconds = 5

// Wind keeps changing, so its flux is about half of its level. A steady tone adds to the level
// alone, so no more of a level than this many times the flux is taken for wind.
const level_per_flux = 3.0

// Flux that asks for this many times the earlier threshold is the call's own, as in a warble.
const far_rougher = 3.0

// This is under 2, so that a call of twice the amplitude gets through once a hold has ended.
const nearly_back = 1.75

// What a hold goes by in one band.
pub data HoldLimits { frames: Size, swell_multiple: F64, margin: F64, floor: F64 }

// `trill_gap` is in samples. A call's end can take that long to leave the recent peak.
pub fn hold_frames_for(sample_rate: SampleRate, trill_gap: Size, hop: Hop) -> Size {
  hold_seconds * sample_rate / hop + trill_gap / hop
}

// How many times its leap a sound can swell to, and still be a call. The fewer bins a band has, the
// further a wind leaps by chance.
pub fn swell_multiple_for(bin_count: Size) -> F64 { 2.0 / (1.0 + 4.0 / F64(bin_count)) }

pub spec fn HoldLimits.are_for(self, model: Model) -> Bool {
  identical(self, HoldLimits {
    frames: model.hold_frames(),
    swell_multiple: model.swell_multiple(),
    margin: model.settings.margin,
    floor: model.settings.floor,
  })
}

// What a hold needs to know of a frame.
pub data Sound {
  level: F64,
  flux: F64,
  // These two are from the backdrop.
  earlier_level: F64,
  recent_peak: F64,
  wind_limit: F64,
  // The frame could begin a call.
  is_loud: Bool,
  // A call goes on, in which a far louder note has begun another.
  has_cut_in: Bool,
}

inline fn Sound.leaps(self) -> Bool { @level > sudden * @earlier_level }

inline fn Sound.is_sudden(self) -> Bool { @is_loud & @leaps() }

// The most of its level that can be a noise, such as wind.
inline fn Sound.rough_level(self) -> F64 { smaller(@level, level_per_flux * @flux) }

pub data Hold {
  // If this is 0, there's no hold, and the other fields mean nothing.
  frames_left: Size = 0,
  // The greatest leap of the level, among the notes that can still be heard.
  leap: F64 = 0.0,
  // The threshold when the hold began.
  earlier_threshold: F64 = 0.0,
  // The threshold that the wind under the call would give. It stays at the earlier one for as
  // long as that wind can be heard to go on, and otherwise sinks.
  wind_threshold: F64 = 0.0,
  // Its call has begun, even if that was before the stream. If a gust hid it instead, a later note
  // may still begin it, once the threshold has sunk.
  has_begun: Bool = false,
}

pub spec fn Hold.if_any(self) -> Hold? {
  if @frames_left > 0 { self } else { none }
}

// Whether the held call has only just paused, so that a note now is more of it. A held note has no
// flux to keep its call going, and the threshold that it raised would hide the notes after it.
// Under a lower threshold those can begin a call, and mustn't be taken for more of this one.
pub inline fn Hold.has_just_paused(
  self,
  recent_peak: F64,
  wind_limit: F64,
  threshold: F64,
) -> Bool {
  (@frames_left > 0) & @has_begun & (wind_limit < recent_peak) & (recent_peak < threshold)
}

// Takes a frame and the threshold that it met, and returns the most that the next one can be.
// `watch` has taken the frame already, and `is_found` says whether it found a call.
pub inline fn Hold.hear(
  edit self,
  sound: Sound,
  watch: Watch,
  is_found: Bool,
  threshold: F64,
  limits: HoldLimits,
  pace: Pace,
) -> F64 {
  claim every model: Model {
    if limits.are_for(model) and identical(pace, model.pace()) {
      identical(
        (@if_any(), result),
        model.held((old self).if_any(), threshold, sound, watch, is_found),
      )
    }
  }

  peak = larger(larger(sound.level, sound.recent_peak), watch.warm_up_peak())
  @reset_if_idle(sound, watch, threshold)
  @follow_leap(sound, watch, is_found, peak)
  @start_or_renew(sound, is_found, limits)
  @follow_wind(sound, limits, pace)

  is_held = (@frames_left > 0) & (not @is_gust(sound, limits))
  @frames_left = if is_held & (not @is_over(peak, limits)) { @frames_left - 1 } else { 0 }
  if is_held { @highest_threshold(sound, threshold, peak, limits) } else { F64.infinity() }
}

// If there's no hold, sets up the one that this frame would start.
inline fn Hold.reset_if_idle(edit self, sound: Sound, watch: Watch, threshold: F64) {
  // The stream's first sound has set the threshold, even if its rise is still sudden.
  is_start_heard = sound.is_sudden() & (not watch.is_first_sound)
  before_call = if is_start_heard { threshold } else { watch.earlier_threshold }
  is_idle = @frames_left == 0
  @earlier_threshold = if is_idle { before_call } else { @earlier_threshold }
  @wind_threshold = if is_idle { before_call } else { @wind_threshold }
  @has_begun = if is_idle { watch.is_first_sound } else { @has_begun }
}

inline fn Hold.follow_leap(edit self, sound: Sound, watch: Watch, is_found: Bool, peak: F64) {
  // A fast trill's notes leap only a little over each other, so its first leap has to last.
  lasting = if @frames_left > 0 { smaller(@leap, peak) } else { 0.0 }
  so_far = if sound.is_sudden() { lasting } else if is_found { watch.loudest } else { @leap }

  // A second bird can leap over the first without being loud, and that's no swell.
  @leap = if sound.leaps() { larger(sound.level - sound.earlier_level, so_far) } else { so_far }
}

inline fn Hold.start_or_renew(edit self, sound: Sound, is_found: Bool, limits: HoldLimits) {
  // A call that the watch finds is past its rise.
  frames_given = if is_found { limits.frames - settling_frames } else { 0 }
  @frames_left = if sound.is_sudden() { limits.frames } else { max(@frames_left, frames_given) }
  @has_begun = sound.is_sudden() | @has_begun
}

// Moves the wind's threshold toward what the flux shows of the wind under the call.
inline fn Hold.follow_wind(edit self, sound: Sound, limits: HoldLimits, pace: Pace) {
  is_own_flux = limits.margin * sound.rough_level() > far_rougher * @earlier_threshold
  over_wind = limits.margin * smaller(sound.rough_level(), sound.wind_limit)

  // A note's end has a flux too, which mustn't bring back a gust that has died.
  highest = if sound.level < sound.earlier_level { @wind_threshold } else { F64.infinity() }
  target = if is_own_flux { 0.0 } else { smaller(smaller(over_wind, @earlier_threshold), highest) }
  @wind_threshold = larger(pace.step(@wind_threshold, target, false), limits.floor)
}

inline fn Hold.has_settled(self, limits: HoldLimits) -> Bool {
  limits.frames - @frames_left >= settling_frames
}

// Whether a noise has swelled on past its leap, which ends the hold at once. Going by the earlier
// level too lets a call step up to another note.
inline fn Hold.is_gust(self, sound: Sound, limits: HoldLimits) -> Bool {
  swell = smaller(sound.rough_level(), sound.earlier_level)
  @has_settled(limits) & (swell > limits.swell_multiple * @leap)
}

// Whether the threshold is nearly back at the wind's, which makes this the hold's last frame.
inline fn Hold.is_over(self, peak: F64, limits: HoldLimits) -> Bool {
  @has_settled(limits) & (limits.margin * peak <= nearly_back * @wind_threshold)
}

inline fn Hold.highest_threshold(
  self,
  sound: Sound,
  threshold: F64,
  peak: F64,
  limits: HoldLimits,
) -> F64 {
  most = larger(limits.margin * peak, @wind_threshold)

  // If a whistle raised the threshold over a faint trill, that would be counted again after it.
  stands_still = sound.has_cut_in & (sound.rough_level() < sound.level)
  if stands_still { smaller(most, threshold) } else { most }
}
