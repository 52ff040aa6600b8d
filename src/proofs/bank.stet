// Why each lane of a bank follows its own band's model.

part of bank

// Whether a lane's levels and tracker are as they should be after these readings.
spec fn is_after(model: Model, readings: [Reading], levels: [F64], tracker: Tracker) -> Bool {
  identical(levels, model.heard(readings).levels) and tracker.has_heard(model, readings)
}

// The same for every lane, after the first `count` rows.
spec fn are_after(
  models: [Model],
  rows: [Row],
  count: Int,
  gauge: Gauge<bank_size>,
  trackers: TrackerLanes,
) -> Bool {
  require models.size <= bank_size, 0 <= count <= rows.size

  every k, model in models {
    gauge.is_for(k, model)
      and is_after(model, band_readings(rows, k)[..count], gauge.levels_in(k), trackers.get(k))
  }
}

spec fn TrackerLanes.are_within(self, setups: SetupLanes) -> Bool {
  every k in 0..bank_size { setups.floors[k] <= @thresholds[k] <= setups.ceilings[k] }
}

proof fn tracks_a_row(
  models: [Model],
  rows: [Row],
  frame: Int,
  trackers: TrackerLanes,
  measures: Measures<bank_size>,
  setups: SetupLanes,
) {
  require models.size <= bank_size, 2 <= frame < rows.size
  require every k, model in models {
    (earlier, row) = (band_readings(rows, k)[..frame], rows[frame])
    measure = measure_of(model, model.heard(earlier).levels, F64(row[k]), F64(row[bank_size + k]))
    setups.get(k).is_for(model)
      and trackers.get(k).has_heard(model, earlier)
      and identical(measures.get(k), measure)
  }

  claim every k, model in models {
    readings = band_readings(rows, k)
    levels = model.heard(readings[..frame]).levels + [F64(rows[frame][k])]
    (tracker, begins) = trackers.get(k).after(measures.get(k), setups.get(k))
    is_after(model, readings[..frame + 1], levels, tracker)
      and begins == model.begins_call(readings, frame)
  } by {
    tracks_a_frame(
      model,
      band_readings(rows, k),
      frame,
      trackers.get(k),
      measures.get(k),
      setups.get(k),
    )
  }
}
