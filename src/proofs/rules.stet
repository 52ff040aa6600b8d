// The inductions behind proved.stet. Each is about the first `count` frames.

part of proved

spec fn after(model: Model, readings: [Reading], count: Int) -> Heard {
  require 0 <= count <= readings.size

  model.heard(readings[..count])
}

spec fn tops_its_backdrop(model: Model, readings: [Reading], frame: Int) -> Bool {
  require 0 <= frame < readings.size

  levels = after(model, readings, frame).levels + [readings[frame].level]
  is_far_louder_in(levels, model.rise_hops(), model.lap_hops())
}

proof fn judges_a_frame(model: Model, readings: [Reading], frame: Int) {
  require 0 <= frame < readings.size

  (before, now) = (after(model, readings, frame), after(model, readings, frame + 1))
  at = middle_of(model, frame)
  was_in_call = before.last_rise is some(rise) and model.is_within_trill(at - rise)
  is_rise = if model.open_call(before, readings[frame].level, at) is not none {
    is_note(model, readings, frame)
  } else {
    is_loud(model, readings, frame)
  }

  begins = is_loud(model, readings, frame)
    and (not was_in_call
      or (tops_its_backdrop(model, readings, frame) and not before.is_in_first_rise))
  is_too_soon = before.onsets.last() is some(onset)
    and (model.is_within_min_gap(at - onset) or model.is_within_trill(at - onset))

  claim now.last_rise == if is_rise { some(at) } else { before.last_rise }
  claim now.onsets == if begins and not is_too_soon { before.onsets + [at] } else { before.onsets }
  claim model.begins_call(readings, frame) == begins
  claim now.is_in_first_rise
    == (begins or (before.is_in_first_rise and keeps_rising(model, readings, frame)))
  claim if is_loud(model, readings, frame) { is_note(model, readings, frame) }

  prove identical(now, model.next(before, readings[frame], at))
}

// A backdrop is at least a trill gap long, and with its rise is under a second or two trill gaps.
proof fn backdrop_is_bounded(model: Model, readings: [Reading], frame: Int) {
  require 0 <= frame < readings.size

  gap_ms = Int(model.settings.trill_gap_ms)
  longest_ms = max(900, 2 * gap_ms - 100)

  claim if tops_its_backdrop(model, readings, frame) {
    is_far_louder(model, readings, frame, gap_ms)
  }

  claim if is_far_louder(model, readings, frame, longest_ms) {
    tops_its_backdrop(model, readings, frame)
  }

  (hop, rate, lap_hops) = (model.hop(), model.sample_rate, model.lap_hops())
  levels = after(model, readings, frame).levels
  prove every hops: Int {
    if 1000 * hops * hop <= gap_ms * rate { hops <= 2 * lap_hops }
  }

  prove every hops: Int {
    if hops < 3 * lap_hops { 1000 * hops * hop <= longest_ms * rate }
  }

  unfold is_far_louder_in(levels + [readings[frame].level], model.rise_hops(), lap_hops)
}

proof fn first_rise_lasts(model: Model, readings: [Reading], count: Int) {
  require 0 <= count <= readings.size

  claim after(model, readings, count).is_in_first_rise == is_in_first_rise(model, readings, count)

  if count > 0 {
    first_rise_lasts(model, readings, count - 1)
    judges_a_frame(model, readings, count - 1)
  }
}

// Later frames only add later onsets.
proof fn onsets_stay(model: Model, readings: [Reading], count: Int, later: Int) {
  require 0 <= count <= later <= readings.size
  decreases later

  (before, now) = (after(model, readings, count).onsets, after(model, readings, later).onsets)

  claim before.is_prefix_of(now)
  claim every i, onset in now { (onset < middle_of(model, count)) == (i < before.size) }
  claim every onset in now { onset <= middle_of(model, later - 1) }

  if later > 0 {
    onsets_stay(model, readings, min(count, later - 1), later - 1)
  }
}

proof fn trill_goes_on(model: Model, readings: [Reading], first: Int, last: Int) {
  require 0 <= first <= last < readings.size, is_loud(model, readings, first)
  require every frame in first + 1..=last { follows_a_note(model, readings, first, frame) }
  decreases last

  now = after(model, readings, last + 1)

  claim every onset in now.onsets {
    onset <= middle_of(model, first) or any frame in first + 1..=last {
      onset == middle_of(model, frame) and leaps_out(model, readings, frame)
    }
  }

  claim now.last_rise is some(rise) and every note in first..=last {
    if is_note(model, readings, note) { middle_of(model, note) <= rise }
  }

  judges_a_frame(model, readings, last)
  backdrop_is_bounded(model, readings, last)
  first_rise_lasts(model, readings, last)
  if last > first { trill_goes_on(model, readings, first, last - 1) }
}

proof fn rises_are_notes(model: Model, readings: [Reading], count: Int) {
  require 0 <= count <= readings.size

  claim if after(model, readings, count).last_rise is some(rise) {
    any note in 0..count {
      rise == middle_of(model, note) and is_note(model, readings, note)
    }
  }

  if count > 0 { rises_are_notes(model, readings, count - 1) }
}

proof fn onsets_are_apart(model: Model, readings: [Reading], count: Int) {
  require 0 <= count <= readings.size

  onsets = after(model, readings, count).onsets
  last_rise = after(model, readings, count).last_rise

  claim every i in 1..onsets.size { not model.is_within_trill(onsets[i] - onsets[i - 1]) }
  claim if onsets.last() is some(onset) {
    last_rise is some(rise) and onset <= rise < middle_of(model, count)
  }

  if count > 0 {
    onsets_are_apart(model, readings, count - 1)
    judges_a_frame(model, readings, count - 1)
  }
}

// The frames with no flux are just the first two.
spec fn are_a_stream(readings: [Reading]) -> Bool {
  every frame, reading in readings { (reading.flux is none) == (frame < 2) }
}

// What the watch makes of a frame that has a flux.
spec fn watch_of(model: Model, readings: [Reading], frame: Int) -> (Watch, Bool) {
  require 0 <= frame < readings.size

  (before, reading) = (after(model, readings, frame), readings[frame])
  sound = model.sound_of(before, reading, reading.flux else 0.0, middle_of(model, frame))
  model.watched(before.watch, before.threshold, sound)
}

proof fn watches_a_frame(model: Model, readings: [Reading], frame: Int) {
  require 2 <= frame < readings.size, are_a_stream(readings)

  before = after(model, readings, frame).watch
  now = after(model, readings, frame + 1).watch

  require min(before.age, 8) == min(frame - 2, 8), before.age >= 8 or before.is_first_sound
  require before.steady_frames <= 10

  claim min(now.age, 8) == min(frame - 1, 8) and (now.age >= 8 or now.is_first_sound)
  claim now.steady_frames
    == if is_steady(readings[frame]) { min(before.steady_frames + 1, 10) } else { 0 }
  claim now.tone_margin_left
    == if now.steady_frames == 10 { 5 } else { max(before.tone_margin_left - 1, 0) }
  claim now.quiet_frames == 0
    or (0 < before.quiet_frames < 8 and now.quiet_frames == before.quiet_frames + 1)
    or (now.quiet_frames == 1 and is_stop(model, readings, frame))
  claim if watch_of(model, readings, frame).1 {
    now.steady_frames == 10 or now.quiet_frames == 8 or is_stop(model, readings, frame)
  }

  (heard, reading, at) = (after(model, readings, frame), readings[frame], middle_of(model, frame))
  prove identical(after(model, readings, frame + 1), model.next(heard, reading, at))
  unfold model.next(heard, reading, at)
  unfold model.watched(
    before,
    heard.threshold,
    model.sound_of(heard, reading, reading.flux else 0.0, at),
  )
  unfold is_stop(model, readings, frame)
}

proof fn watch_keeps_count(model: Model, readings: [Reading], count: Int) {
  require 0 <= count <= readings.size, are_a_stream(readings)
  decreases count

  watch = after(model, readings, count).watch

  claim min(watch.age, 8) == min(max(count - 2, 0), 8) and (watch.age >= 8 or watch.is_first_sound)
  claim watch.steady_frames <= min(max(count - 2, 0), 10)
  claim every frame in count - watch.steady_frames..count { is_steady(readings[frame]) }
  claim watch.tone_margin_left == 0
    or (count > 2 and any start in 0..count {
      is_tone(readings, start) and count - start + watch.tone_margin_left <= 6
    })

  claim watch.quiet_frames == 0
    or (watch.quiet_frames <= count - 2 and is_stop(model, readings, count - watch.quiet_frames))

  if count == 0 { return }

  watch_keeps_count(model, readings, count - 1)
  if count > 2 {
    watches_a_frame(model, readings, count - 1)
  } else {
    (before, reading) = (after(model, readings, count - 1), readings[count - 1])
    at = middle_of(model, count - 1)
    prove identical(after(model, readings, count), model.next(before, reading, at))
  }
}

proof fn watch_finds_calls(model: Model, readings: [Reading], frame: Int) {
  require 2 <= frame < readings.size, are_a_stream(readings)

  claim if watch_of(model, readings, frame).1 {
    is_tone(readings, frame)
      or is_stop(model, readings, frame)
      or (frame >= 7 and is_stop(model, readings, frame - 7))
  }

  watch_keeps_count(model, readings, frame)
  watches_a_frame(model, readings, frame)
}

// Whether a frame can have started a hold that lasts until this many frames after it.
spec fn may_hold(model: Model, readings: [Reading], start: Int, frames: Int) -> Bool {
  require 0 <= start < readings.size

  if frames <= model.hold_frames()
      and (is_sudden(model, readings, start) or is_tone(readings, start)) {
    return true
  }

  frames <= model.hold_frames() + 4 and is_stop(model, readings, start)
}

proof fn holds_follow_calls(model: Model, readings: [Reading], count: Int) {
  require 0 <= count <= readings.size, are_a_stream(readings)

  claim if after(model, readings, count).hold is some(hold) {
    count > 2 and hold.frames_left > 0 and any start in 0..count {
      may_hold(model, readings, start, count - start + hold.frames_left)
    }
  }

  if count > 0 {
    holds_follow_calls(model, readings, count - 1)
    if count > 2 { watch_finds_calls(model, readings, count - 1) }
    (before, reading) = (after(model, readings, count - 1), readings[count - 1])
    at = middle_of(model, count - 1)
    prove identical(after(model, readings, count), model.next(before, reading, at))
    unfold model.next(before, reading, at)
  }
}

proof fn clips_count_the_onsets(model: Model, clips: ClipSettings, readings: [Reading]) {
  require (readings.size + 1) * model.hop() <= Size.largest()
  require every n, reading in readings { n >= 2 or reading.flux is none }
  decreases readings.size

  claim clipping_of(model, clips, readings).cutter.draft.onsets == model.heard(readings).onsets

  reading = readings.last() else return
  earlier = readings[..readings.size - 1]
  clips_count_the_onsets(model, clips, earlier)
  unfold model.next(model.heard(earlier), reading, readings.size * model.hop())
}
