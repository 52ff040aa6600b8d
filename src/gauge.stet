// Measures each frame against the ones before it, in `n` bands side by side. That's the first step
// of a frame, live and in a rescan, and a Tracker takes the rest.

import ./backdrop {
  Backdrop, Growth, earlier_level_in, is_far_louder_in, is_rising_in, lap_hops_for, recent_peak_in,
  rise_hops_for,
}
import ./calls { trill_gap_for }
import ./flux { bins_of, frame_size_for }
import ./model { Model }
import ./threshold { Wind, wind_limit_in }
import ./tuning { SampleRate, Settings }

// One frame in one band.
pub data Measure {
  level: F64,
  flux: F64,
  last_level: F64,
  // The most of the level that can be wind.
  wind_limit: F64,
  // These four are as in a Growth.
  is_far_louder: Bool,
  is_rising: Bool,
  earlier_level: F64,
  recent_peak: F64,
}

// A Measure for each band, with each field in a vector.
pub data Measures<n> {
  levels: [F64; n],
  fluxes: [F64; n],
  last_levels: [F64; n],
  wind_limits: [F64; n],
  growth: Growth<n>,
}

pub inline fn Measures.get<n>(self, k: Size) -> Measure {
  require k < n

  Measure {
    level: @levels[k],
    flux: @fluxes[k],
    last_level: @last_levels[k],
    wind_limit: @wind_limits[k],
    is_far_louder: @growth.is_far_louder[k],
    is_rising: @growth.is_rising[k],
    earlier_level: @growth.earlier_levels[k],
    recent_peak: @growth.recent_peaks[k],
  }
}

// What the model makes of a frame that comes after these levels.
pub spec fn measure_of(model: Model, earlier: [F64], level: F64, flux: F64) -> Measure {
  levels = earlier + [level]
  Measure {
    level,
    flux,
    last_level: earlier.last() else 0.0,
    wind_limit: wind_limit_in(levels, model.bin_count()),
    is_far_louder: is_far_louder_in(levels, model.rise_hops(), model.lap_hops()),
    is_rising: is_rising_in(levels, model.rise_hops()),
    earlier_level: earlier_level_in(levels, model.rise_hops()),
    recent_peak: recent_peak_in(levels, model.rise_hops(), model.lap_hops()),
  }
}

pub type Gauge<n> { wind: Wind<n>, backdrop: Backdrop<n> }
  claim every k in 0..n { identical(@backdrop.levels_in(k), @wind.levels_in(k)) }

// Every level that a band has had.
pub spec fn Gauge.levels_in<n>(self, band: Int) -> [F64] {
  require 0 <= band < n

  @wind.levels_in(band)
}

pub spec fn Gauge.is_for<n>(self, band: Int, model: Model) -> Bool {
  require 0 <= band < n

  @wind.bin_counts[band] == model.bin_count()
    and @backdrop.rise_hops == model.rise_hops()
    and @backdrop.lap_hops[band] == model.lap_hops()
}

pub fn Gauge.new<n>(sample_rate: SampleRate, settings: [Settings; n]) -> Gauge<n> {
  require every each in settings { 2 * Int(each.band.high_hz) <= sample_rate }

  claim every k in 0..n {
    result.is_for(k, Model { sample_rate, settings: settings[k] })
      and result.levels_in(k).is_empty()
  }

  hop = frame_size_for(sample_rate) / 2
  var bin_counts = [Size(0); n], lap_hops = [Size(0); n]
  for k in 0..n {
    invariant every j in 0..k {
      model = Model { sample_rate, settings: settings[j] }
      bin_counts[j] == model.bin_count() and lap_hops[j] == model.lap_hops()
    }

    bins = bins_of(settings[k].band, sample_rate)
    bin_counts[k] = bins.last - bins.first + 1
    lap_hops[k] = lap_hops_for(trill_gap_for(settings[k], sample_rate, hop), hop)
  }

  proof rises_match(Model { sample_rate, settings: settings[0] })
  Gauge { wind: Wind(bin_counts), backdrop: Backdrop(rise_hops_for(sample_rate, hop), lap_hops) }
}

// Takes each band's next level and flux.
pub inline fn Gauge.measure<n>(edit self, levels: [F64; n], fluxes: [F64; n]) -> Measures<n> {
  claim every k in 0..n {
    identical(@levels_in(k), (old self).levels_in(k) + [levels[k]])
  }

  claim every k in 0..n {
    every model: Model {
      if (old self).is_for(k, model) {
        @is_for(k, model)
          and identical(
            result.get(k),
            measure_of(model, (old self).levels_in(k), levels[k], fluxes[k]),
          )
      }
    }
  }

  last_levels = @wind.latest_levels
  wind_limits = @wind.hear(levels)
  Measures { levels, fluxes, last_levels, wind_limits, growth: @backdrop.hear(levels) }
}

proof fn rises_match(model: Model) {
  claim rise_hops_for(model.sample_rate, model.hop()) == model.rise_hops()
}
