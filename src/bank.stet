// The thresholds and calls of eight bands, side by side in the lanes of a vector. Each lane follows
// the rules of a Threshold, a Calls, a Hold and a Watch, apart from the minimum gap.

part proofs/bank

import ./backdrop {
  Backdrop, earlier_level_in, is_far_louder_in, is_rising_in, lap_hops_for, recent_peak_in,
  rise_hops_for,
}
import ./calls { is_swelling, note_flux, trill_gap_for }
import ./flux { Reading, bins_of, frame_size_for }
import ./hold { Hold, HoldLimits, Sound, hold_frames_for, swell_multiple_for }
import ./model { Heard, Model }
import ./rows { Row }
import ./survey { bank_size }
import ./threshold { Pace, Wind, larger, smaller, wind_limit_in, within }
import ./tuning { SampleRate, Settings }
import ./watch { Watch }

type Each = [F64; bank_size]

pub type Bank {
  floors: Each,
  ceilings: Each,
  margins: Each,
  thresholds: Each,
  pace: Pace,
  wind: Wind<bank_size>,
  backdrop: Backdrop<bank_size>,
  // How many frames a call lasts after a rise, and how many of those are left.
  call_lengths: [Size; bank_size],
  frames_left: [Size; bank_size] = [0; bank_size],
  lowest_thresholds: Each = [0.0; bank_size],
  are_in_first_rise: [Bool; bank_size] = [false; bank_size],
  have_cut_in: [Bool; bank_size] = [false; bank_size],
  holds: Holds = Holds {},
  hold_frames: [Size; bank_size],
  swell_multiples: Each,
  watches: Watches = Watches {},
  // One for each band that's in use.
  pub readonly models: ProofOnly<List<Model>>,
  // The readings of every frame so far.
  pub readonly rows: ProofOnly<List<Row>> = proof_only([]),
}
  claim @models.size <= bank_size
  // Each band's threshold is within that band's own limits, and is the one that it has live.
  claim every k, model in @models {
    model.settings.floor <= @threshold(k) <= model.settings.ceiling
  }
  claim every k, model in @models {
    identical(@threshold(k), model.heard(band_readings(@rows, k)).threshold)
  }
  // What keeps that true.
  claim every k, model in @models {
    is_set_for(model, @floors[k], @ceilings[k], @margins[k], @call_lengths[k])
      and identical(@pace, model.pace())
      and @wind.bin_counts[k] == model.bin_count()
      and @backdrop.rise_hops == model.rise_hops()
      and @backdrop.lap_hops[k] == model.lap_hops()
      and @hold_frames[k] == model.hold_frames()
      and identical(@swell_multiples[k], model.swell_multiple())
  }
  claim every k, model in @models {
    heard = model.heard(band_readings(@rows, k))
    identical(@wind.levels_in(k), heard.levels)
      and identical(@backdrop.levels_in(k), heard.levels)
      and identical(@lowest_thresholds[k], heard.lowest_threshold)
      and @are_in_first_rise[k] == heard.is_in_first_rise
      and @have_cut_in[k] == heard.has_cut_in
      and identical(@holds.get(k).if_any(), heard.hold)
      and identical(@watches.get(k), heard.watch)
      and counts_down(model, heard, @rows.size, @frames_left[k])
  }
  claim every k in 0..bank_size { @floors[k] <= @thresholds[k] <= @ceilings[k] }
  claim every method {
    identical(@floors, old @floors)
      and identical(@ceilings, old @ceilings)
      and identical(@models, old @models)
  }

// A Hold for each band, with each field in a vector.
data Holds {
  frames_left: [Size; bank_size] = [0; bank_size],
  leaps: Each = [0.0; bank_size],
  earlier_thresholds: Each = [0.0; bank_size],
  wind_thresholds: Each = [0.0; bank_size],
  have_begun: [Bool; bank_size] = [false; bank_size],
}

inline fn Holds.get(self, k: Size) -> Hold {
  require k < bank_size

  Hold {
    frames_left: @frames_left[k],
    leap: @leaps[k],
    earlier_threshold: @earlier_thresholds[k],
    wind_threshold: @wind_thresholds[k],
    has_begun: @have_begun[k],
  }
}

inline fn Holds.set(edit self, k: Size, hold: Hold) {
  require k < bank_size

  (@frames_left[k], @leaps[k]) = (hold.frames_left, hold.leap)
  (@earlier_thresholds[k], @wind_thresholds[k]) = (hold.earlier_threshold, hold.wind_threshold)
  @have_begun[k] = hold.has_begun
}

// The same for a Watch.
data Watches {
  ages: [Size; bank_size] = [0; bank_size],
  are_first_sounds: [Bool; bank_size] = [true; bank_size],
  first_levels: Each = [0.0; bank_size],
  loudest: Each = [0.0; bank_size],
  earlier_thresholds: Each = [0.0; bank_size],
  steady_frames: [Size; bank_size] = [0; bank_size],
  tone_margins_left: [Size; bank_size] = [0; bank_size],
  quiet_frames: [Size; bank_size] = [0; bank_size],
}

inline fn Watches.get(self, k: Size) -> Watch {
  require k < bank_size

  Watch {
    age: @ages[k],
    is_first_sound: @are_first_sounds[k],
    first_level: @first_levels[k],
    loudest: @loudest[k],
    earlier_threshold: @earlier_thresholds[k],
    steady_frames: @steady_frames[k],
    tone_margin_left: @tone_margins_left[k],
    quiet_frames: @quiet_frames[k],
  }
}

inline fn Watches.set(edit self, k: Size, watch: Watch) {
  require k < bank_size

  (@ages[k], @are_first_sounds[k]) = (watch.age, watch.is_first_sound)
  (@first_levels[k], @tone_margins_left[k]) = (watch.first_level, watch.tone_margin_left)
  (@loudest[k], @earlier_thresholds[k]) = (watch.loudest, watch.earlier_threshold)
  (@steady_frames[k], @quiet_frames[k]) = (watch.steady_frames, watch.quiet_frames)
}

pub spec fn Bank.threshold(self, band: Int) -> F64 {
  require 0 <= band < bank_size

  @thresholds[band]
}

// One band's readings, from the rows of a stream's first frames.
pub spec fn band_readings(rows: [Row], band: Int) -> [Reading] {
  opaque

  require 0 <= band < bank_size

  claim result.size == rows.size
  claim every frame, reading in result {
    identical(reading, band_reading(rows[frame], frame, band))
  }

  range_list(0, rows.size).map(frame => band_reading(rows[frame], frame, band))
}

pub spec fn band_reading(row: Row, frame: Int, band: Int) -> Reading {
  require 0 <= band < bank_size

  Reading { level: F64(row[band]), flux: if frame < 2 { none } else { F64(row[bank_size + band]) } }
}

// With fewer than eight settings, the spare lanes repeat the last.
pub fn Bank.new(sample_rate: SampleRate, settings: [Settings]) -> Bank {
  require 1 <= settings.size <= bank_size
  require every each in settings { 2 * Int(each.band.high_hz) <= sample_rate }

  claim every k, each in settings {
    result.floors[k] == each.floor and result.ceilings[k] == each.ceiling
  }

  claim result.rows.is_empty() and result.models.size == settings.size
  claim every k, model in result.models {
    model.sample_rate == sample_rate and identical(model.settings, settings[k])
  }

  hop = frame_size_for(sample_rate) / 2
  var floors = [0.0; bank_size], ceilings = [0.0; bank_size], margins = [0.0; bank_size]
  var call_lengths = [Size(0); bank_size], bin_counts = [Size(0); bank_size]
  var lap_hops = [Size(0); bank_size], hold_frames = [Size(0); bank_size]
  var swell_multiples = [0.0; bank_size]
  for k in 0..bank_size {
    invariant every j in 0..k { 0.0 <= floors[j] <= ceilings[j] and lap_hops[j] > 0 }
    invariant every j in 0..min(k, settings.size) {
      model = Model { sample_rate, settings: settings[j] }
      is_set_for(model, floors[j], ceilings[j], margins[j], call_lengths[j])
        and bin_counts[j] == model.bin_count()
        and lap_hops[j] == model.lap_hops()
        and hold_frames[j] == model.hold_frames()
        and identical(swell_multiples[j], model.swell_multiple())
    }

    each = settings[min(k, settings.size - 1)]
    (floors[k], ceilings[k], margins[k]) = (each.floor, each.ceiling, each.margin)
    trill_gap = trill_gap_for(each, sample_rate, hop)
    (call_lengths[k], lap_hops[k]) = (trill_gap / hop, lap_hops_for(trill_gap, hop))
    bins = bins_of(each.band, sample_rate)
    bin_counts[k] = bins.last - bins.first + 1
    hold_frames[k] = hold_frames_for(sample_rate, trill_gap, hop)
    swell_multiples[k] = swell_multiple_for(bin_counts[k])
  }

  proof rises_match(Model { sample_rate, settings: settings[0] })
  Bank {
    floors,
    ceilings,
    margins,
    thresholds: floors,
    pace: Pace(F64(hop) / F64(sample_rate)),
    wind: Wind(bin_counts),
    backdrop: Backdrop(rise_hops_for(sample_rate, hop), lap_hops),
    call_lengths,
    hold_frames,
    swell_multiples,
    models: proof_only(
      range_list(0, settings.size).map(k => Model { sample_rate, settings: settings[k] })
    ),
  }
}

// Takes a reading that has no flux, from the start of the stream.
pub fn Bank.catch_up(edit self, reading: Row) {
  proved require @rows.size < 2

  claim identical(@rows, old @rows + [reading])

  prove every k, model in @models { catches_up(model, @rows, reading, k) } by {
    catching_up(model, @rows, reading, k)
  }

  var thresholds = @thresholds, watches = @watches
  for k in 0..bank_size {
    raised = larger(thresholds[k], @margins[k] * F64(reading[k]))
    thresholds[k] = within(raised, @floors[k], @ceilings[k])
    watches.set(k, watches.get(k).caught_up(F64(reading[k])))
  }

  (@thresholds, @watches) = (thresholds, watches)
  @rows = proof_only(@rows + [reading])
}

// Takes the next frames' readings. For each, it writes a bit for every band in which a call begins.
pub simd fn Bank.hear(edit self, readings: [Row], edit beginnings: [u8]) {
  require beginnings.size == readings.size
  proved require @rows.size >= 2

  spec first = old @rows.size

  claim identical(@rows, old @rows + readings)
  claim every frame, begun in beginnings {
    every k, model in @models {
      has_bit(begun, k) == model.begins_call(band_readings(@rows, k), first + frame)
    }
  }

  @rows = proof_only(@rows + readings)
  prove every k in 0..bank_size {
    identical(band_readings(@rows, k)[..first], band_readings(old @rows, k))
  }

  var thresholds = @thresholds, lowest = @lowest_thresholds, frames_left = @frames_left
  var are_in_first_rise = @are_in_first_rise
  var have_cut_in = @have_cut_in
  var holds = @holds
  var watches = @watches
  for frame, reading in readings {
    invariant every k in 0..bank_size { @floors[k] <= thresholds[k] <= @ceilings[k] }
    invariant every k, model in @models {
      is_after(
        model,
        band_readings(@rows, k),
        first + frame,
        thresholds[k],
        lowest[k],
        @wind.levels_in(k),
        frames_left[k],
        are_in_first_rise[k],
        have_cut_in[k],
        holds.get(k),
        watches.get(k),
      )
    }

    invariant every k in 0..@models.size { identical(@backdrop.levels_in(k), @wind.levels_in(k)) }

    // The frames so far have their bits.
    invariant every done in 0..frame {
      every k, model in @models {
        has_bit(beginnings[done], k) == model.begins_call(band_readings(@rows, k), first + done)
      }
    }

    spec (were, were_lowest, had_left, earlier) = (thresholds, lowest, frames_left, @wind)
    spec (were_in_first_rise, had_cut_in, were_held, had_watched) =
      (are_in_first_rise, have_cut_in, holds, watches)
    var levels = [0.0; bank_size], fluxes = [0.0; bank_size]
    for k in 0..bank_size {
      (levels[k], fluxes[k]) = (F64(reading[k]), F64(reading[bank_size + k]))
    }

    last_levels = @wind.latest_levels
    wind_limits = @wind.hear(levels)
    growth = @backdrop.hear(levels)
    var begun: u8 = 0
    for k in 0..bank_size {
      invariant every j in k..bank_size {
        identical(thresholds[j], were[j])
          and identical(lowest[j], were_lowest[j])
          and frames_left[j] == had_left[j]
          and are_in_first_rise[j] == were_in_first_rise[j]
          and have_cut_in[j] == had_cut_in[j]
          and identical(holds.get(j), were_held.get(j))
          and identical(watches.get(j), had_watched.get(j))
          and not has_bit(begun, j)
      }

      invariant every j in 0..min(k, @models.size) {
        is_after(
          @models[j],
          band_readings(@rows, j),
          first + frame + 1,
          thresholds[j],
          lowest[j],
          @wind.levels_in(j),
          frames_left[j],
          are_in_first_rise[j],
          have_cut_in[j],
          holds.get(j),
          watches.get(j),
        ) and has_bit(begun, j) == @models[j].begins_call(band_readings(@rows, j), first + frame)
      }

      var hold = holds.get(k)
      was_in_call = frames_left[k] > 0
      is_open =
        was_in_call | hold.has_just_paused(growth.recent_peaks[k], wind_limits[k], thresholds[k])
      lowest[k] = if was_in_call { lowest[k] } else { hold.wind_threshold }
      lowest[k] = if is_open { smaller(lowest[k], thresholds[k]) } else { thresholds[k] }
      is_note = fluxes[k] > note_flux(thresholds[k], lowest[k], wind_limits[k])
      is_loud = (fluxes[k] > thresholds[k])
        & is_swelling(levels[k], last_levels[k], thresholds[k], @ceilings[k])
      is_rise = if is_open { is_note } else { is_loud }
      begins =
        is_loud & ((not was_in_call) | (growth.is_far_louder[k] & (not are_in_first_rise[k])))
      begun |= if begins { u8(1) << k } else { 0 }
      are_in_first_rise[k] = begins | (are_in_first_rise[k] & growth.is_rising[k])
      frames_left[k] = if is_rise { @call_lengths[k] } else { max(frames_left[k] - 1, 0) }
      have_cut_in[k] = if begins { was_in_call } else { have_cut_in[k] }
      sound = Sound {
        level: levels[k],
        flux: fluxes[k],
        earlier_level: growth.earlier_levels[k],
        recent_peak: growth.recent_peaks[k],
        wind_limit: wind_limits[k],
        is_loud,
        has_cut_in: have_cut_in[k] & was_in_call,
      }

      limits = HoldLimits {
        frames: @hold_frames[k],
        swell_multiple: @swell_multiples[k],
        margin: @margins[k],
        floor: @floors[k],
      }

      (watch, is_found) = watches.get(k).after(sound, thresholds[k], @wind.lull_multiples[k], @pace)
      watches.set(k, watch)
      most = hold.hear(sound, watch, is_found, thresholds[k], limits, @pace)
      holds.set(k, hold)
      proof if k < @models.size {
        tracks_a_frame(
          @models[k],
          band_readings(@rows, k),
          first + frame,
          fluxes[k],
          were[k],
          were_lowest[k],
          earlier.levels_in(k),
          had_left[k],
          were_in_first_rise[k],
          had_cut_in[k],
          were_held.get(k),
          had_watched.get(k),
          hold,
          most,
        )
      }

      target = watch.margin(@margins[k]) * smaller(levels[k], wind_limits[k])
      next = smaller(most, @pace.step(thresholds[k], target, was_in_call | is_rise))
      thresholds[k] = within(next, @floors[k], @ceilings[k])
    }

    beginnings[frame] = begun
  }

  (@thresholds, @lowest_thresholds, @frames_left) = (thresholds, lowest, frames_left)
  (@are_in_first_rise, @have_cut_in, @holds, @watches) =
    (are_in_first_rise, have_cut_in, holds, watches)
}

pub spec fn has_bit(bits: u8, k: Int) -> Bool { 0 <= k < 8 and (bits >> k) & 1 != 0 }
