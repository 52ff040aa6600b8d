// Why a tracker, which counts frames down, follows the model, which keeps the position of the last
// rise.

part of tracker

spec fn trill_frames_of(model: Model) -> Int {
  trill_gap_for(model.settings, model.sample_rate, model.hop()) / model.hop()
}

pub spec fn BandSetup.is_for(self, model: Model) -> Bool {
  opaque

  claim if result {
    identical((@floor, @ceiling), (model.settings.floor, model.settings.ceiling))
  }

  @hold_limits().are_for(model)
    and identical(@ceiling, model.settings.ceiling)
    and identical(@pace, model.pace())
    and identical(@lull_multiple, lull_multiple(model.bin_count()))
    and @trill_frames == trill_frames_of(model)
}

// Whether `left` is how much longer the call lasts, after `count` frames.
spec fn counts_down(model: Model, heard: Heard, count: Int, left: Int) -> Bool {
  rise = heard.last_rise else return left == 0
  (since, passed) = (count * model.hop() - rise, (trill_frames_of(model) - left) * model.hop())
  count > 2 and if left > 0 { since == passed >= 0 } else { left == 0 and since >= passed }
}

// Whether a tracker is as the model is after these readings.
pub spec fn Tracker.has_heard(self, model: Model, readings: [Reading]) -> Bool {
  opaque

  claim if result { identical(@threshold, model.heard(readings).threshold) }

  heard = model.heard(readings)
  identical(@threshold, heard.threshold)
    and counts_down(model, heard, readings.size, @calls.trill_gap_left)
    and identical(@calls.lowest_threshold, heard.lowest_threshold)
    and @calls.is_in_first_rise == heard.is_in_first_rise
    and @calls.has_cut_in == heard.has_cut_in
    and identical(@watch, heard.watch)
    and identical(@hold.if_any(), heard.hold)
}

pub proof fn tracks_a_frame(
  model: Model,
  readings: [Reading],
  frame: Int,
  tracker: Tracker,
  measure: Measure,
  setup: BandSetup,
) {
  require 2 <= frame < readings.size, identical(readings[frame].flux, some(measure.flux))

  (heard, reading, at) =
    (model.heard(readings[..frame]), readings[frame], (frame + 1) * model.hop())

  require setup.is_for(model), tracker.has_heard(model, readings[..frame])
  require identical(measure, measure_of(model, heard.levels, reading.level, measure.flux))

  claim tracker.after(measure, setup).0.has_heard(model, readings[..frame + 1])
  claim tracker.after(measure, setup).1 == model.begins_call(readings, frame)
  claim identical(model.heard(readings[..frame + 1]).levels, heard.levels + [reading.level])

  unfold tracker.has_heard(model, readings[..frame])
  unfold model.begins_call(readings, frame)
  lasts_while_frames_are_left(model, heard, frame, tracker.calls.trill_gap_left)
  sound = model.sound_of(heard, reading, measure.flux, at)
  prove identical(sound_after(tracker, measure, setup), sound)
  unfold model.watched(heard.watch, heard.threshold, sound)
  (next, expected) = (tracker.after(measure, setup).0, model.next(heard, reading, at))
  prove identical(model.heard(readings[..frame + 1]), expected)
  unfold model.next(heard, reading, at)

  // It follows the call as the model does.
  prove counts_down(model, expected, frame + 1, next.calls.trill_gap_left)
  prove identical(next.calls.lowest_threshold, expected.lowest_threshold)
  prove (tracker.calls.is_in_call() or next.calls.is_in_call())
    == (model.is_in_call(heard, at) or model.is_rise(heard, reading, measure.flux, at))

  // Its watch is the model's.
  (watch, is_found) = model.watched(heard.watch, heard.threshold, sound)
  prove identical(next.watch, watch)

  // So is its hold.
  holds_a_call(model, Tracker { ..tracker, calls: next.calls, watch }, sound, is_found, setup)
  prove identical(
    next.hold.if_any(),
    model.held(heard.hold, heard.threshold, sound, watch, is_found).0,
  )

  // And so is its threshold.
  prove identical(next.threshold, expected.threshold)
}

fn sound_after(before: Tracker, measure: Measure, setup: BandSetup) -> Sound {
  var tracker = before
  tracker.follow_call(measure, setup).0
}

proof fn holds_a_call(
  model: Model,
  tracker: Tracker,
  sound: Sound,
  is_found: Bool,
  setup: BandSetup,
) {
  require setup.is_for(model)

  held = hold_after(tracker, sound, is_found, setup)

  claim identical(
    (held.0.if_any(), held.1),
    model.held(tracker.hold.if_any(), tracker.threshold, sound, tracker.watch, is_found),
  )

  unfold setup.is_for(model)
}

fn hold_after(before: Tracker, sound: Sound, is_found: Bool, setup: BandSetup) -> (Hold, F64) {
  var tracker = before
  most = tracker.hold_call(sound, is_found, setup)
  (tracker.hold, most)
}

proof fn lasts_while_frames_are_left(model: Model, heard: Heard, count: Int, left: Int) {
  require counts_down(model, heard, count, left)

  claim (left > 0)
    == (heard.last_rise is some(rise) and model.is_within_trill((count + 1) * model.hop() - rise))
  claim trill_frames_of(model) >= 1
}

pub proof fn catches_up(model: Model, readings: [Reading], tracker: Tracker, setup: BandSetup) {
  require 1 <= readings.size <= 2

  (earlier, reading) = (readings[..readings.size - 1], readings[readings.size - 1])

  require reading.flux is none, setup.is_for(model), tracker.has_heard(model, earlier)

  claim tracker.caught_up(reading.level, setup).has_heard(model, readings)
  claim identical(model.heard(readings).levels, model.heard(earlier).levels)
  claim model.heard(readings).onsets == model.heard(earlier).onsets

  unfold model.next(model.heard(earlier), reading, readings.size * model.hop())
}
