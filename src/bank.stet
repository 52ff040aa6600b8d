// Finds where calls begin in eight bands, side by side in the lanes of a vector. Each lane takes
// the steps that a Detector does, apart from the minimum gap.

part bank_lanes, proofs/bank

import ./calls { Calls }
import ./flux { Reading }
import ./gauge { Gauge, Measures, measure_of }
import ./hold { Hold }
import ./model { Model }
import ./rows { Row }
import ./survey { bank_size }
import ./threshold { Pace }
import ./tracker { BandSetup, Tracker, catches_up, tracks_a_frame }
import ./tuning { SampleRate, Settings }
import ./watch { Watch }

pub type Bank {
  setups: SetupLanes,
  gauge: Gauge<bank_size>,
  trackers: TrackerLanes,
  // One for each band that's in use.
  pub readonly models: ProofOnly<List<Model>>,
  // The readings of every frame so far.
  pub readonly rows: ProofOnly<List<Row>> = proof_only([]),
}
  claim @models.size <= bank_size
  // Each band's threshold is within that band's own limits, and is the one that it has live.
  claim every k, model in @models {
    model.settings.floor <= @threshold(k) <= model.settings.ceiling
  }
  claim every k, model in @models {
    identical(@threshold(k), model.heard(band_readings(@rows, k)).threshold)
  }
  // What keeps that true.
  claim every k, model in @models { @setups.get(k).is_for(model) and @gauge.is_for(k, model) }
  claim every k, model in @models {
    is_after(model, band_readings(@rows, k), @gauge.levels_in(k), @trackers.get(k))
  }
  claim every k in 0..bank_size { @setups.floors[k] <= @threshold(k) <= @setups.ceilings[k] }
  claim every method {
    identical(@setups, old @setups) and identical(@models, old @models)
  }

pub spec fn Bank.threshold(self, band: Int) -> F64 {
  require 0 <= band < bank_size

  @trackers.thresholds[band]
}

// One band's readings, from the rows of a stream's first frames.
pub spec fn band_readings(rows: [Row], band: Int) -> [Reading] {
  opaque

  require 0 <= band < bank_size

  claim result.size == rows.size
  claim every frame, reading in result {
    identical(reading, band_reading(rows[frame], frame, band))
  }

  range_list(0, rows.size).map(frame => band_reading(rows[frame], frame, band))
}

pub spec fn band_reading(row: Row, frame: Int, band: Int) -> Reading {
  require 0 <= band < bank_size

  Reading { level: F64(row[band]), flux: if frame < 2 { none } else { F64(row[bank_size + band]) } }
}

// With fewer than eight settings, the spare lanes repeat the last.
pub fn Bank.new(sample_rate: SampleRate, settings: [Settings]) -> Bank {
  require 1 <= settings.size <= bank_size
  require every each in settings { 2 * Int(each.band.high_hz) <= sample_rate }

  claim every k, each in settings {
    result.setups.floors[k] == each.floor and result.setups.ceilings[k] == each.ceiling
  }

  claim result.rows.is_empty() and result.models.size == settings.size
  claim every k, model in result.models {
    model.sample_rate == sample_rate and identical(model.settings, settings[k])
  }

  var lanes = [settings[settings.size - 1]; bank_size]
  lanes[..settings.size].copy_from(settings)
  var setups = SetupLanes { pace: BandSetup(sample_rate, settings[0]).pace }
  for k in 0..bank_size {
    invariant every j in 0..k {
      setups.get(j).is_for(Model { sample_rate, settings: lanes[j] })
    }

    setups.set(k, BandSetup(sample_rate, lanes[k]))
  }

  Bank {
    setups,
    gauge: Gauge(sample_rate, lanes),
    trackers: TrackerLanes { thresholds: setups.floors },
    models: proof_only(
      range_list(0, settings.size).map(k => Model { sample_rate, settings: settings[k] })
    ),
  }
}

// Takes a reading that has no flux, from the start of the stream.
pub fn Bank.catch_up(edit self, reading: Row) {
  proved require @rows.size < 2

  claim identical(@rows, old @rows + [reading])

  prove every k, model in @models {
    caught_up = @trackers.get(k).caught_up(F64(reading[k]), @setups.get(k))
    is_after(model, band_readings(@rows + [reading], k), @gauge.levels_in(k), caught_up)
  } by {
    prove identical(band_readings(@rows + [reading], k)[..@rows.size], band_readings(@rows, k))
    catches_up(model, band_readings(@rows + [reading], k), @trackers.get(k), @setups.get(k))
  }

  for k in 0..bank_size {
    @trackers.set(k, @trackers.get(k).caught_up(F64(reading[k]), @setups.get(k)))
  }

  @rows = proof_only(@rows + [reading])
}

// Takes the next frames' readings. For each, it writes a bit for every band in which a call begins.
pub simd fn Bank.hear(edit self, readings: [Row], edit beginnings: [u8]) {
  require beginnings.size == readings.size
  proved require @rows.size >= 2

  spec first = old @rows.size

  claim identical(@rows, old @rows + readings)
  claim every frame, begun in beginnings {
    every k, model in @models {
      has_bit(begun, k) == model.begins_call(band_readings(@rows, k), first + frame)
    }
  }

  @rows = proof_only(@rows + readings)
  prove every k in 0..bank_size {
    identical(band_readings(@rows, k)[..first], band_readings(old @rows, k))
  }

  // A local copy can stay in registers.
  var trackers = @trackers
  for frame, reading in readings {
    invariant trackers.are_within(@setups)
    invariant are_after(@models, @rows, first + frame, @gauge, trackers)

    // The frames so far have their bits.
    invariant every done in 0..frame {
      every k, model in @models {
        has_bit(beginnings[done], k) == model.begins_call(band_readings(@rows, k), first + done)
      }
    }

    (levels, fluxes) = levels_and_fluxes(reading)
    measures = @gauge.measure(levels, fluxes)
    proof tracks_a_row(@models, @rows, first + frame, trackers, measures, @setups)
    beginnings[frame] = trackers.hear(measures, @setups)
  }

  @trackers = trackers
}

inline fn levels_and_fluxes(reading: Row) -> (Each, Each) {
  claim every k in 0..bank_size {
    identical((result.0[k], result.1[k]), (F64(reading[k]), F64(reading[bank_size + k])))
  }

  var levels = [0.0; bank_size], fluxes = [0.0; bank_size]
  for k in 0..bank_size {
    (levels[k], fluxes[k]) = (F64(reading[k]), F64(reading[bank_size + k]))
  }

  (levels, fluxes)
}

// Takes one frame in every lane, and returns a bit for each one in which a call begins.
inline fn TrackerLanes.hear(edit self, measures: Measures<bank_size>, setups: SetupLanes) -> u8 {
  claim every k in 0..bank_size {
    identical(
      (@get(k), has_bit(result, k)),
      (old self).get(k).after(measures.get(k), setups.get(k)),
    )
  }

  var begun: u8 = 0
  for k in 0..bank_size {
    invariant every j in k..bank_size {
      identical(@get(j), (old self).get(j)) and not has_bit(begun, j)
    }

    invariant every j in 0..k {
      identical(
        (@get(j), has_bit(begun, j)),
        (old self).get(j).after(measures.get(j), setups.get(j)),
      )
    }

    (tracker, begins) = @get(k).after(measures.get(k), setups.get(k))
    @set(k, tracker)
    begun |= if begins { u8(1) << k } else { 0 }
  }

  begun
}

pub spec fn has_bit(bits: u8, k: Int) -> Bool { 0 <= k < 8 and (bits >> k) & 1 != 0 }
