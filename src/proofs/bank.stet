// Why a lane that counts frames down follows the model, which keeps the position of the last rise.

part of bank

spec fn call_length(model: Model) -> Int {
  trill_gap_for(model.settings, model.sample_rate, model.hop()) / model.hop()
}

spec fn is_set_for(model: Model, floor: F64, ceiling: F64, margin: F64, length: Int) -> Bool {
  identical(
    (floor, ceiling, margin),
    (model.settings.floor, model.settings.ceiling, model.settings.margin),
  ) and length == call_length(model)
}

proof fn rises_match(model: Model) {
  claim rise_hops_for(model.sample_rate, model.hop()) == model.rise_hops()
}

// Whether `left` is how much longer the call lasts, after `count` frames.
spec fn counts_down(model: Model, heard: Heard, count: Int, left: Int) -> Bool {
  rise = heard.last_rise else return left == 0
  (since, passed) = (count * model.hop() - rise, (call_length(model) - left) * model.hop())
  count > 2 and if left > 0 { since == passed >= 0 } else { left == 0 and since >= passed }
}

// Whether a lane is as it should be after `count` frames.
spec fn is_after(
  model: Model,
  readings: [Reading],
  count: Int,
  threshold: F64,
  lowest: F64,
  levels: [F64],
  left: Int,
  is_in_first_rise: Bool,
  has_cut_in: Bool,
  hold: Hold,
  watch: Watch,
) -> Bool {
  opaque

  require 0 <= count <= readings.size

  heard = model.heard(readings[..count])
  identical(threshold, heard.threshold)
    and identical(lowest, heard.lowest_threshold)
    and identical(levels, heard.levels)
    and counts_down(model, heard, count, left)
    and is_in_first_rise == heard.is_in_first_rise
    and has_cut_in == heard.has_cut_in
    and identical(hold.if_any(), heard.hold)
    and identical(watch, heard.watch)
}

proof fn tracks_a_frame(
  model: Model,
  readings: [Reading],
  frame: Int,
  flux: F64,
  threshold: F64,
  lowest: F64,
  levels: [F64],
  left: Int,
  is_in_first_rise: Bool,
  has_cut_in: Bool,
  hold: Hold,
  watch: Watch,
  next_hold: Hold,
  most: F64,
) {
  require 2 <= frame < readings.size, identical(readings[frame].flux, some(flux))
  require is_after(
    model, readings, frame, threshold, lowest, levels, left, is_in_first_rise, has_cut_in, hold,
    watch,
  )

  settings = model.settings
  more_levels = levels + [readings[frame].level]
  wind_limit = wind_limit_in(more_levels, model.bin_count())
  recent_peak = recent_peak_in(more_levels, model.rise_hops(), model.lap_hops())
  is_open = left > 0 or hold.has_just_paused(recent_peak, wind_limit, threshold)
  earlier_lowest = if left > 0 { lowest } else { hold.wind_threshold }
  next_lowest = if is_open { smaller(earlier_lowest, threshold) } else { threshold }
  is_loud = flux > threshold
    and is_swelling(readings[frame].level, levels.last() else 0.0, threshold, settings.ceiling)
  is_rise = if is_open { flux > note_flux(threshold, next_lowest, wind_limit) } else { is_loud }
  is_far_louder = is_far_louder_in(more_levels, model.rise_hops(), model.lap_hops())
  begins = is_loud and (left == 0 or (is_far_louder and not is_in_first_rise))
  sound = Sound {
    level: readings[frame].level,
    flux,
    earlier_level: earlier_level_in(more_levels, model.rise_hops()),
    recent_peak,
    wind_limit,
    is_loud,
    has_cut_in: left > 0 and (begins or has_cut_in),
  }

  watched = model.watched(watch, threshold, sound)
  target = watched.0.margin(settings.margin) * smaller(readings[frame].level, wind_limit)

  require identical(
    (next_hold.if_any(), most),
    model.held(hold.if_any(), threshold, sound, watched.0, watched.1),
  )

  claim model.begins_call(readings, frame) == begins
  claim is_after(
    model,
    readings,
    frame + 1,
    within(
      smaller(most, model.pace().step(threshold, target, left > 0 or is_rise)),
      settings.floor,
      settings.ceiling,
    ),
    next_lowest,
    more_levels,
    if is_rise { call_length(model) } else { max(left - 1, 0) },
    begins or (is_in_first_rise and is_rising_in(more_levels, model.rise_hops())),
    if begins { left > 0 } else { has_cut_in },
    next_hold,
    watched.0,
  )

  heard = model.heard(readings[..frame])
  at = (frame + 1) * model.hop()
  unfold is_after(
    model, readings, frame, threshold, lowest, levels, left, is_in_first_rise, has_cut_in, hold,
    watch,
  )
  unfold model.begins_call(readings, frame)
  lasts_while_frames_are_left(model, heard, frame, left)
  prove identical(sound, model.sound_of(heard, readings[frame], flux, at))
  prove identical(model.heard(readings[..frame + 1]), model.next(heard, readings[frame], at))
  unfold model.next(heard, readings[frame], at)
}

proof fn lasts_while_frames_are_left(model: Model, heard: Heard, count: Int, left: Int) {
  require counts_down(model, heard, count, left)

  claim (left > 0)
    == (heard.last_rise is some(rise) and model.is_within_trill((count + 1) * model.hop() - rise))
  claim call_length(model) >= 1
}

spec fn catches_up(model: Model, rows: [Row], row: Row, k: Int) -> Bool {
  require 0 <= k < bank_size

  before = model.heard(band_readings(rows, k))
  raised = larger(before.threshold, model.settings.margin * F64(row[k]))
  identical(model.heard(band_readings(rows + [row], k)), Heard {
    ..before,
    threshold: within(raised, model.settings.floor, model.settings.ceiling),
    watch: before.watch.caught_up(F64(row[k])),
  })
}

proof fn catching_up(model: Model, rows: [Row], row: Row, k: Int) {
  require 0 <= k < bank_size, rows.size < 2

  claim catches_up(model, rows, row, k)

  prove identical(band_readings(rows + [row], k)[..rows.size], band_readings(rows, k))

  unfold model.next(
    model.heard(band_readings(rows, k)),
    band_reading(row, rows.size, k),
    (rows.size + 1) * model.hop(),
  )
}
