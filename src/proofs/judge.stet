// Why a tally of a bank's calls has the model's onsets.

part of judge

// Whether the last frame that the panel heard has its middle at `position`.
spec fn Panel.is_at(self, position: Int, hop: Int, recording_size: Int) -> Bool {
  @bank.rows.size * hop == position
    and (every model in @bank.models { model.hop() == hop })
    and every tally in @tallies { tally.recording_size == recording_size }
}

// Whether the tallies differ only in their onsets.
spec fn are_alike(now: [Tally], before: [Tally]) -> Bool {
  now.size == before.size and every i, tally in now {
    tally.min_gap == before[i].min_gap and tally.recording_size == before[i].recording_size
  }
}

spec fn with_call(onsets: [Int], at: Int, min_gap: Int) -> [Int] {
  if onsets.last() is some(last) and at - last < max(min_gap, 1) { onsets } else { onsets + [at] }
}

proof fn one_more_frame(model: Model, readings: [Reading], frame: Int) {
  require 0 <= frame < readings.size

  before = model.heard(readings[..frame])
  at = (frame + 1) * model.hop()
  min_gap = samples_in(model.settings.min_gap_ms, model.sample_rate)

  claim model.heard(readings[..frame + 1]).onsets
    == if model.begins_call(readings, frame) {
      with_call(before.onsets, at, min_gap)
    } else {
      before.onsets
    }

  prove identical(model.heard(readings[..frame + 1]), model.next(before, readings[frame], at))
  unfold model.next(before, readings[frame], at)
  unfold model.begins_call(readings, frame)
}
