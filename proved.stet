// What follows from src/model.stet. A Detector and a rescan are both proved to report the model's
// onsets, so these rules hold for both.

part src/proofs/rules

import ./onsets { Detector }
import ./src/flux { Reading }
import ./src/model { Heard, Model }

// How a stream is cut into blocks makes no difference.
pub proof fn blocks_make_no_difference(a: Detector, b: Detector) {
  require a.sample_rate == b.sample_rate, identical(a.settings(), b.settings())
  require a.stream() == b.stream()

  claim a.reported == b.reported and identical(a.threshold(), b.threshold())
}

// After a loud frame, nothing more is reported for as long as notes keep
// coming within the trill gap.
pub proof fn a_trill_is_one_call(model: Model, readings: [Reading], first: Int, last: Int) {
  require 0 <= first <= last < readings.size, is_loud(model, readings, first)
  require every frame in first + 1..=last { follows_a_note(model, readings, first, frame) }

  claim every onset in model.heard(readings).onsets {
    not middle_of(model, first) < onset <= middle_of(model, last)
  }

  trill_goes_on(model, readings, first, last)
  onsets_stay(model, readings, last + 1, readings.size)
}

// A loud frame is reported, unless there was a note within the trill gap
// before it, or an onset within the minimum gap.
pub proof fn a_clear_call_is_reported(model: Model, readings: [Reading], frame: Int) {
  onsets = model.heard(readings).onsets
  at = middle_of(model, frame)

  require 0 <= frame < readings.size, is_loud(model, readings, frame)
  require not follows_a_note(model, readings, 0, frame)
  require every onset in onsets { onset >= at or not model.is_within_min_gap(at - onset) }

  claim onsets.has(at)

  rises_are_notes(model, readings, frame)
  onsets_stay(model, readings, frame, readings.size)
  one_more_frame(model, readings, frame)
  onsets_stay(model, readings, frame + 1, readings.size)
}

// Wind that stays under the threshold is never reported.
pub proof fn only_a_loud_frame_is_reported(model: Model, readings: [Reading]) {
  claim every onset in model.heard(readings).onsets {
    any frame in 0..readings.size {
      onset == middle_of(model, frame) and is_loud(model, readings, frame)
    }
  }
}

// Whatever the sound, and even with no minimum gap, onsets are over a trill gap apart.
pub proof fn no_sound_floods_the_card(model: Model, readings: [Reading]) {
  onsets = model.heard(readings).onsets

  claim every i in 1..onsets.size { not model.is_within_trill(onsets[i] - onsets[i - 1]) }

  onsets_are_apart(model, readings, readings.size)
}

pub spec fn middle_of(model: Model, frame: Int) -> Int { (frame + 1) * model.hop() }

// Whether a frame's flux is over the threshold that the frames before it left, and its level
// is rising.
pub spec fn is_loud(model: Model, readings: [Reading], frame: Int) -> Bool {
  require 0 <= frame < readings.size

  model.is_loud(model.heard(readings[..frame]), readings[frame])
}

pub spec fn is_note(model: Model, readings: [Reading], frame: Int) -> Bool {
  require 0 <= frame < readings.size

  (before, at) = (model.heard(readings[..frame]), middle_of(model, frame))
  readings[frame].flux is some(flux) and flux > model.note_flux(before, readings[frame].level, at)
}

// Whether there's a note within the trill gap before a frame, at `first` or later.
pub spec fn follows_a_note(model: Model, readings: [Reading], first: Int, frame: Int) -> Bool {
  require 0 <= first, frame <= readings.size

  any note in first..frame {
    is_note(model, readings, note)
      and model.is_within_trill(middle_of(model, frame) - middle_of(model, note))
  }
}
