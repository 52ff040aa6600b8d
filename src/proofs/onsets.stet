// Why a detector's spacing turns the calls that begin into the model's onsets.

part of onsets

proof fn reports_a_frame(
  model: Model,
  earlier: [Reading],
  reading: Reading,
  at: Int,
  spacing: Spacing,
) {
  (before, readings) = (model.heard(earlier), earlier + [reading])

  require at == readings.size * model.hop(), spacing.last_onset == before.onsets.last()
  require spacing.min_gap == min_gap_for(model.settings, model.sample_rate, model.hop())

  begins = model.begins_call(readings, earlier.size)
  is_too_soon = spacing.last_onset is some(onset) and at - onset < spacing.min_gap

  claim model.frame_of(before, reading, at).beginning
    == if not begins { :nothing } else if is_too_soon { :dropped } else { :onset }
  claim model.heard(readings).onsets
    == if begins and not is_too_soon { before.onsets + [at] } else { before.onsets }

  prove identical(readings[..earlier.size], earlier)
}
