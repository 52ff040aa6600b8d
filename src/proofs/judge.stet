// Why a tally of a bank's calls has the model's onsets.

part of judge

// Whether the last frame that the panel heard has its middle at `position`.
spec fn Panel.is_at(self, position: Int, hop: Int, recording_size: Int) -> Bool {
  @bank.rows.size * hop == position
    and (every model in @bank.models { model.hop() == hop })
    and every tally in @tallies { tally.recording_size == recording_size }
}

// `number` is the panel's place among the judge's.
spec fn Panel.has_heard(self, number: Int, recording: [i16]) -> Bool {
  every k, model in @bank.models {
    every frame, row in @bank.rows {
      has_reading(
        row,
        bank_size * number + k,
        recording,
        (frame + 1) * model.hop(),
        model.hop(),
        model.bins(),
      )
    }
  }
}

// Whether a batch has a recording's readings in this panel's bands.
spec fn Panel.is_served_by(self, batch: Batch, number: Int, recording: [i16]) -> Bool {
  0 <= number < batch.bank_count and every job in 0..batch.jobs.size {
    every k, model in @bank.models {
      batch.job_has_readings(job, bank_size * number + k, recording, model.bins())
    }
  }
}

proof fn hears_a_job(
  before: Panel,
  now: Panel,
  batch: Batch,
  job: Size,
  number: Int,
  recording: [i16],
) {
  require job < batch.jobs.size,
    before.is_served_by(batch, number, recording),
    before.has_heard(number, recording)
  require before.is_at(batch.position_before(job), batch.hop, batch.recording_size)

  (start, count) = (batch.frames_of(job).0, batch.frames_of(job).1)
  first = if start == 0 { 0 } else { overlap }

  require identical(now.bank.models, before.bank.models)
  require identical(now.bank.rows, before.bank.rows + batch.jobs[job][number][first..count])

  claim now.has_heard(number, recording)

  prove every k, model in now.bank.models {
    every frame, row in now.bank.rows {
      has_reading(
        row,
        bank_size * number + k,
        recording,
        (frame + 1) * model.hop(),
        model.hop(),
        model.bins(),
      )
    }
  } by {
    if frame >= before.bank.rows.size {
      in_job = frame - before.bank.rows.size + first
      prove batch.job_has_readings(job, bank_size * number + k, recording, model.bins())
      prove (frame + 1) * model.hop() == start + (in_job + 1) * batch.hop
    }
  }
}

// Either the panel has heard every frame, or none of them has a flux.
proof fn has_heard_it_all(panel: Panel, number: Int, k: Int, recording: [i16]) {
  require number >= 0, 0 <= k < panel.tallies.size, panel.has_heard(number, recording)

  model = panel.bank.models[k]
  (count, hop) = (panel.bank.rows.size, model.hop())

  require count == 0 or (count + 1) * hop <= recording.size
  require recording.size < max(count * hop, overlap * hop) + 2 * hop

  claim panel.tallies[k].onsets == model.onsets_in(recording)
  claim if panel.clip_settings.get(k) is some(clips) {
    panel.collectors[k].has_heard(model, clips, model.readings_in(recording))
  }

  all = model.readings_in(recording)
  prove count <= all.size <= max(count, overlap)
  prove every frame in 0..count {
    identical(band_readings(panel.bank.rows, k)[frame], all[frame])
  } by {
    unfold has_reading(
      panel.bank.rows[frame],
      bank_size * number + k,
      recording,
      (frame + 1) * hop,
      hop,
      model.bins(),
    )
  }

  prove identical(band_readings(panel.bank.rows, k), all[..count])
  prove every frame in count..all.size {
    model.heard(all[..frame + 1]).onsets == model.heard(all[..frame]).onsets
  } by {
    tallies_a_frame(model, all, frame)
    unfold model.begins_call(all, frame)
  }

  prove identical(all[..all.size], all)
  if count < all.size and panel.clip_settings.get(k) is some(clips) {
    starts_with_a_flux(panel.collectors[k], model, clips, all[..count], all)
  }

  cases all.size - count
}

// Whether the tallies differ only in their onsets.
spec fn are_alike(now: [Tally], before: [Tally]) -> Bool {
  now.size == before.size and every i, tally in now {
    tally.min_gap == before[i].min_gap and tally.recording_size == before[i].recording_size
  }
}

spec fn with_call(onsets: [Int], at: Int, min_gap: Int) -> [Int] {
  if onsets.last() is some(last) and at - last < max(min_gap, 1) { onsets } else { onsets + [at] }
}

proof fn tallies_a_frame(model: Model, readings: [Reading], frame: Int) {
  require 0 <= frame < readings.size

  before = model.heard(readings[..frame])
  at = (frame + 1) * model.hop()
  min_gap = min_gap_for(model.settings, model.sample_rate, model.hop())

  claim model.heard(readings[..frame + 1]).onsets
    == if model.begins_call(readings, frame) {
      with_call(before.onsets, at, min_gap)
    } else {
      before.onsets
    }
}

proof fn collects_a_frame(
  model: Model,
  clips: ClipSettings,
  readings: [Reading],
  number: Int,
  frame: Frame,
  before: Collector,
  now: Collector,
) {
  require overlap <= number < readings.size, before.has_heard(model, clips, readings[..number])
  require identical(now.clipping, after_hearing(before.clipping, frame))
  require identical(readings[number], Reading { level: frame.level, flux: frame.flux })
  require (frame.beginning is not :nothing) == model.begins_call(readings, number)
  require frame.beginning is :nothing
    or (frame.beginning is :onset)
      == (model.heard(readings[..number + 1]).onsets.last() == (number + 1) * model.hop())

  claim now.has_heard(model, clips, readings[..number + 1])

  tallies_a_frame(model, readings, number)
  prove identical(
    frame,
    model.frame_of(model.heard(readings[..number]), readings[number], (number + 1) * model.hop()),
  )
}

// The frames that have no flux make no difference to a collector.
proof fn starts_with_a_flux(
  collector: Collector,
  model: Model,
  clips: ClipSettings,
  before: [Reading],
  now: [Reading],
) {
  require before.size <= overlap, now.size <= overlap, collector.has_heard(model, clips, before)

  claim collector.has_heard(model, clips, now)
}

proof fn has_room_for_a_frame(
  collector: Collector,
  model: Model,
  clips: ClipSettings,
  readings: [Reading],
) {
  require collector.has_heard(model, clips, readings)
  require readings.size >= overlap, (readings.size + 2) * model.hop() <= Size.largest()

  claim collector.clipping.has_room()
}
