// What follows from src/model.stet. A Detector and a rescan are both proved to report the model's
// onsets, so these rules hold for both.

part src/proofs/rules

import ./onsets { Clipper, Detector }
import ./src/backdrop { earlier_level_in, is_far_louder_in, is_rising_in }
import ./src/clipping { a_shortest_clip_only_adds, clipping_of, clips_in }
import ./src/clips { are_clips_for, are_long_enough }
import ./src/flux { Reading }
import ./src/model { Heard, Model }
import ./src/threshold { lull_multiple, smaller, wind_limit_in, within }
import ./src/tuning { ClipSettings }
import ./src/watch { Watch }

// How a stream is cut into blocks makes no difference.
pub proof fn blocks_make_no_difference(a: Detector, b: Detector) {
  require a.sample_rate == b.sample_rate, identical(a.settings(), b.settings())
  require a.stream() == b.stream()

  claim a.reported == b.reported and identical(a.threshold(), b.threshold())
}

// Nor does it make any to which clips have been given so far.
pub proof fn blocks_make_no_difference_to_clips(a: Clipper, b: Clipper) {
  require identical(a.detector.model, b.detector.model), a.clip_settings == b.clip_settings
  require a.detector.stream() == b.detector.stream()

  claim identical(a.given(), b.given())
}

// Every onset is in exactly one clip, which counts it. No clip is empty, overlaps another, is
// longer than the longest or goes past the stream's end.
pub proof fn every_onset_is_in_one_clip(model: Model, clips: ClipSettings, samples: [i16]) {
  require samples.size <= Size.largest()

  longest = clips.longest_ms * model.sample_rate / 1000

  claim are_clips_for(
    clips_in(model, clips, samples),
    model.onsets_in(samples),
    samples.size,
    longest,
  )

  clips_count_the_onsets(model, clips, model.readings_in(samples))
}

// A clip is under the shortest clip only if it has run into the next clip or the stream's end, or
// has the longest length.
pub proof fn no_clip_is_needlessly_short(model: Model, clips: ClipSettings, samples: [i16]) {
  require samples.size <= Size.largest()

  shortest = clips.shortest_ms * model.sample_rate / 1000
  longest = clips.longest_ms * model.sample_rate / 1000

  claim are_long_enough(clips_in(model, clips, samples), min(shortest, longest), samples.size)
}

// Every sample that's kept with no shortest clip is still kept with one.
pub proof fn a_shortest_clip_loses_no_sample(model: Model, clips: ClipSettings, samples: [i16]) {
  require samples.size <= Size.largest()

  without = clips_in(model, ClipSettings { ..clips, shortest_ms: 0 }, samples)

  claim every sample: Int {
    if any clip in without { clip.has(sample) } {
      any clip in clips_in(model, clips, samples) { clip.has(sample) }
    }
  }

  a_shortest_clip_only_adds(model, clips, model.readings_in(samples))
}

// After a loud frame, nothing more is reported for as long as notes keep
// coming within the trill gap, apart from a far louder note.
pub proof fn a_trill_is_one_call(model: Model, readings: [Reading], first: Int, last: Int) {
  require 0 <= first <= last < readings.size, is_loud(model, readings, first)
  require every frame in first + 1..=last { follows_a_note(model, readings, first, frame) }

  claim every onset in model.heard(readings).onsets {
    if middle_of(model, first) < onset <= middle_of(model, last) {
      any frame in first + 1..=last {
        onset == middle_of(model, frame) and leaps_out(model, readings, frame)
      }
    }
  }

  trill_goes_on(model, readings, first, last)
  onsets_stay(model, readings, last + 1, readings.size)
}

// A loud frame is reported, unless there was a note within the trill gap
// before it, or an onset within the minimum gap.
pub proof fn a_clear_call_is_reported(model: Model, readings: [Reading], frame: Int) {
  onsets = model.heard(readings).onsets
  at = middle_of(model, frame)

  require 0 <= frame < readings.size, is_loud(model, readings, frame)
  require not follows_a_note(model, readings, 0, frame)
  require every onset in onsets { onset >= at or not model.is_within_min_gap(at - onset) }

  claim onsets.has(at)

  rises_are_notes(model, readings, frame)
  onsets_are_apart(model, readings, frame)
  onsets_stay(model, readings, frame, readings.size)
  judges_a_frame(model, readings, frame)
  onsets_stay(model, readings, frame + 1, readings.size)
}

// A loud frame that's over five times as loud as the second before its rise is reported, whatever
// call goes on. Only a recent onset stops it, or a call that began earlier in the same rise.
pub proof fn no_faint_sound_hides_a_call(model: Model, readings: [Reading], frame: Int) {
  onsets = model.heard(readings).onsets
  at = middle_of(model, frame)

  require 0 <= frame < readings.size, is_loud(model, readings, frame)
  require is_far_louder(model, readings, frame, max(900, 2 * model.settings.trill_gap_ms - 100))
  require not is_in_first_rise(model, readings, frame)
  require every onset in onsets {
    onset >= at or not (model.is_within_min_gap(at - onset) or model.is_within_trill(at - onset))
  }

  claim onsets.has(at)

  backdrop_is_bounded(model, readings, frame)
  first_rise_lasts(model, readings, frame)
  onsets_stay(model, readings, frame, readings.size)
  judges_a_frame(model, readings, frame)
  onsets_stay(model, readings, frame + 1, readings.size)
}

// Wind that stays under the threshold is never reported.
pub proof fn only_a_loud_frame_is_reported(model: Model, readings: [Reading]) {
  claim every onset in model.heard(readings).onsets {
    any frame in 0..readings.size {
      onset == middle_of(model, frame) and is_loud(model, readings, frame)
    }
  }
}

// Whatever the sound, and even with no minimum gap, onsets are over a trill gap apart.
pub proof fn no_sound_floods_the_card(model: Model, readings: [Reading]) {
  onsets = model.heard(readings).onsets

  claim every i in 1..onsets.size { not model.is_within_trill(onsets[i] - onsets[i - 1]) }
}

// Unless there has been a sudden frame, a tone or a sudden stop in the last 5 s and a trill gap,
// the threshold moves at the wind's pace, with the margin that was set. So rough gusts that never
// leap or stop at once get no help from what's done for held calls.
pub proof fn only_a_call_hurries_the_threshold(model: Model, samples: [i16], frame: Int) {
  readings = model.readings_in(samples)

  require 2 <= frame < readings.size
  require every recent in 0..=frame {
    frame - recent >= model.hold_frames() or not is_sudden(model, readings, recent)
  }

  require every recent in 0..=frame {
    frame - recent >= model.hold_frames() or not is_tone(readings, recent)
  }

  require every recent in 0..=frame {
    frame - recent >= model.hold_frames() + 4 or not is_stop(model, readings, recent)
  }

  (before, level) = (model.heard(readings[..frame]), readings[frame].level)
  wind = smaller(level, wind_limit_in(before.levels + [level], model.bin_count()))
  is_in_call = model.is_in_call(before, middle_of(model, frame)) or is_loud(model, readings, frame)
  stepped = model.pace().step(before.threshold, model.settings.margin * wind, is_in_call)

  claim identical(
    model.heard(readings[..frame + 1]).threshold,
    within(stepped, model.settings.floor, model.settings.ceiling),
  )

  holds_follow_calls(model, readings, frame)
  watch_keeps_count(model, readings, frame + 1)
  watch_finds_calls(model, readings, frame)
  at = middle_of(model, frame)
  prove identical(after(model, readings, frame + 1), model.next(before, readings[frame], at))
  unfold model.next(before, readings[frame], at)
}

pub spec fn middle_of(model: Model, frame: Int) -> Int { (frame + 1) * model.hop() }

// Whether a frame's flux is over the threshold that the frames before it left, and its level
// is rising.
pub spec fn is_loud(model: Model, readings: [Reading], frame: Int) -> Bool {
  require 0 <= frame < readings.size

  model.is_loud(model.heard(readings[..frame]), readings[frame])
}

// Whether a frame is loud, and over three times the level a rise before it.
pub spec fn is_sudden(model: Model, readings: [Reading], frame: Int) -> Bool {
  require 0 <= frame < readings.size

  levels = model.heard(readings[..frame]).levels + [readings[frame].level]
  is_loud(model, readings, frame)
    and readings[frame].level > 3.0 * earlier_level_in(levels, model.rise_hops())
}

// Whether a frame is the tenth in a row whose flux is under a quarter of its level.
pub spec fn is_tone(readings: [Reading], frame: Int) -> Bool {
  require frame < readings.size

  frame >= 9 and every recent in frame - 9..=frame { is_steady(readings[recent]) }
}

pub spec fn is_steady(reading: Reading) -> Bool {
  reading.flux is some(flux) and flux < 0.25 * reading.level
}

// Whether the level a rise before a frame was far over its own: by 5 times in a wide band, and 20
// in the narrowest. A stream's first frames have no such level, and go by its loudest so far.
pub spec fn is_stop(model: Model, readings: [Reading], frame: Int) -> Bool {
  opaque

  require 0 <= frame < readings.size

  now = model.heard(readings[..frame + 1])
  earlier = earlier_level_in(now.levels, model.rise_hops())
  before_stop = if frame < 10 and earlier == 0.0 { now.watch.loudest } else { earlier }
  before_stop > 1.25 * lull_multiple(model.bin_count()) * readings[frame].level
}

// Whether a frame is the start of a note that's far louder than the trill gap before it.
pub spec fn leaps_out(model: Model, readings: [Reading], frame: Int) -> Bool {
  require 0 <= frame < readings.size

  is_loud(model, readings, frame)
    and is_far_louder(model, readings, frame, model.settings.trill_gap_ms)
    and not is_in_first_rise(model, readings, frame)
}

// Whether a frame's level is over five times each one in the `span_ms` before its own rise.
pub spec fn is_far_louder(model: Model, readings: [Reading], frame: Int, span_ms: Int) -> Bool {
  require 0 <= frame < readings.size

  (levels, fifth) = (model.heard(readings[..frame]).levels, readings[frame].level * 0.2)
  fifth > 0.0 and every i, level in levels {
    hops_before_rise = levels.size - model.rise_hops() - i
    if 0 <= hops_before_rise
        and 1000 * hops_before_rise * model.hop() <= span_ms * model.sample_rate {
      not (level >= fifth)
    }
  }
}

// Whether a call began before this frame, and every frame between the two has gone on rising.
pub spec fn is_in_first_rise(model: Model, readings: [Reading], frame: Int) -> Bool {
  require frame <= readings.size

  any start in 0..frame {
    model.begins_call(readings, start)
      and every later in start + 1..frame { keeps_rising(model, readings, later) }
  }
}

// Only a stream's first frames have no flux, and they don't count.
pub spec fn keeps_rising(model: Model, readings: [Reading], frame: Int) -> Bool {
  require 0 <= frame < readings.size

  levels = model.heard(readings[..frame]).levels + [readings[frame].level]
  readings[frame].flux is none or is_rising_in(levels, model.rise_hops())
}

pub spec fn is_note(model: Model, readings: [Reading], frame: Int) -> Bool {
  require 0 <= frame < readings.size

  (before, at) = (model.heard(readings[..frame]), middle_of(model, frame))
  readings[frame].flux is some(flux) and flux > model.note_flux(before, readings[frame].level, at)
}

// Whether there's a note within the trill gap before a frame, at `first` or later.
pub spec fn follows_a_note(model: Model, readings: [Reading], first: Int, frame: Int) -> Bool {
  require 0 <= first, frame <= readings.size

  any note in first..frame {
    is_note(model, readings, note)
      and model.is_within_trill(middle_of(model, frame) - middle_of(model, note))
  }
}
