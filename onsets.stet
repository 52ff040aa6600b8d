// Detects the onsets of bird calls in a field recorder's stream, block by block.
//
// Nothing that this file exports or imports may say `waits`. In a crate with an async function,
// the code around every call may allocate, which is why rescan.stet is a crate of its own.

part src/clipper

must not panic

import ./src/backdrop { Backdrop, lap_hops_for, rise_hops_for }
import ./src/calls { Calls, Frame, is_swelling, min_gap_for, trill_gap_for }
import ./src/clipping { Clipping, after_hearing, clipping_of, clips_in }
import ./src/clips { Clip, are_clips_for, are_long_enough }
import ./src/cutter { most_per_frame }
import ./src/flux { FluxMeter, Reading, reading_at }
import ./src/hold { Hold, HoldLimits, Sound, hold_frames_for, swell_multiple_for }
import ./src/model { Heard, Model, are_spaced }
import ./src/threshold { Threshold, smaller, wind_limit_in, within }
import ./src/tuning { Band, ClipSettings, SampleRate, Settings }
import ./src/watch { Watch }

// The band reaches above half the sample rate, where a recording holds nothing.
pub data BandTooHigh { high_hz: u32, sample_rate: SampleRate }

BandTooHigh is Shown {
  fn text(self) -> Text {
    "the band reaches {@high_hz} Hz, which is over half the sample rate of {@sample_rate}"
  }
}

pub fn check_band(band: Band, sample_rate: SampleRate) fails BandTooHigh {
  claim fails == (2 * band.high_hz > sample_rate)

  if 2 * Int(band.high_hz) > sample_rate { fail BandTooHigh { high_hz: band.high_hz, sample_rate } }
}

// Listens to one stream of samples, in one band.
pub type Detector {
  pub readonly sample_rate: SampleRate,
  meter: FluxMeter,
  adaptive: Threshold,
  backdrop: Backdrop<1>,
  calls: Calls,
  hold: Hold = Hold {},
  hold_limits: HoldLimits,
  watch: Watch = Watch {},
  delivered: Size = 0,
  // Says what it has to report. proved.stet has the rules that follow from that.
  pub readonly model: ProofOnly<Model>,
  // Every onset that `feed` has returned.
  pub readonly reported: ProofOnly<List<Size>> = proof_only([]),
}
  claim @model.sample_rate == @sample_rate and identical(@model.settings, @settings())
  // The rules that callers rely on.
  claim @reported == @model.onsets_in(@stream())
  claim identical(@threshold(), @heard().threshold)
  claim are_spaced(@reported, @sample_rate, @settings().min_gap_ms)
  claim every onset in @reported { onset < @samples_delivered() }
  claim @settings().floor <= @threshold() <= @settings().ceiling
  claim every method {
    identical(@settings(), old @settings()) and @sample_rate == old @sample_rate
  }
  // What keeps them true. The middle of the next frame is a hop or more past the last onset.
  claim @calls.last_onset == @reported.last()
  claim 1000 * @calls.min_gap >= @settings().min_gap_ms * @sample_rate
  claim @delivered + @meter.missing >= (@calls.last_onset else -@meter.hop()) + 2 * @meter.hop()
  // Its parts are set up as the model is, and have got as far.
  claim @delivered == @stream().size
  claim @meter.hop() == @model.hop() and @meter.bins == @model.bins()
  claim identical(@adaptive.pace, @model.pace())
    and @adaptive.wind.bin_counts[0] == @model.bin_count()
  claim identical(@adaptive.wind.levels_in(0), @heard().levels)
  claim @backdrop.rise_hops == @model.rise_hops() and @backdrop.lap_hops[0] == @model.lap_hops()
  claim identical(@backdrop.levels_in(0), @heard().levels)
  claim @calls.last_rise == @heard().last_rise
    and @calls.is_in_first_rise == @heard().is_in_first_rise
  claim @calls.has_cut_in == @heard().has_cut_in
  claim @hold_limits.are_for(@model) and identical(@hold.if_any(), @heard().hold)
  claim identical(@watch, @heard().watch)
  claim identical(@calls.lowest_threshold, @heard().lowest_threshold)
  claim @calls.min_gap == min_gap_for(@settings(), @sample_rate, @meter.hop())
  claim @calls.trill_gap == trill_gap_for(@settings(), @sample_rate, @meter.hop())

// Every sample that has been fed.
pub spec fn Detector.stream(self) -> [i16] { @meter.stream }

spec fn Detector.heard(self) -> Heard { @model.heard(@meter.readings()) }

spec fn Detector.latest_reading(self) -> Reading {
  reading_at(@stream(), @delivered - @latency(), @latency(), @meter.bins)
}

pub spec fn Detector.settings(self) -> Settings { @adaptive.settings }

// Sets aside all the memory that the detector will ever use.
export fn Detector.new(sample_rate: SampleRate, settings: Settings) -> Detector fails BandTooHigh {
  claim fails == (2 * settings.band.high_hz > sample_rate)
  claim if succeeds {
    identical(result.settings(), settings) and result.sample_rate == sample_rate
  }

  claim if succeeds {
    result.samples_delivered() == 0 and result.stream() == [] and result.reported == []
  }

  check_band(settings.band, sample_rate)
  meter = FluxMeter(sample_rate, settings.band)
  hop = meter.hop()
  trill_gap = trill_gap_for(settings, sample_rate, hop)
  Detector {
    sample_rate,
    adaptive: Threshold(settings, F64(hop) / F64(sample_rate), meter.bin_count()),
    hold_limits: HoldLimits {
      frames: hold_frames_for(sample_rate, trill_gap, hop),
      swell_multiple: swell_multiple_for(meter.bin_count()),
      margin: settings.margin,
      floor: settings.floor,
    },
    meter,
    backdrop: Backdrop(rise_hops_for(sample_rate, hop), [lap_hops_for(trill_gap, hop)]),
    calls: Calls(min_gap_for(settings, sample_rate, hop), trill_gap),
    model: proof_only(Model { sample_rate, settings }),
  }
}

// Takes the next block of the stream, which may have any length. Writes the onsets that it reveals
// to the start of `onsets`, and returns how many there are. Each is a sample's index, counted from
// the start of the stream. `onsets` has to have `room_for(block.size)` items or more.
export simd fn Detector.feed(edit self, block: [i16], edit onsets: [Size]) -> Size {
  require onsets.size >= @room_for(block.size), "onsets is shorter than room_for(block.len())"
  require @delivered + block.size <= Size.largest(), "the stream is too long to count"

  claim never allocates
  claim never frees
  claim never panics
  claim terminates

  claim result <= onsets.size and @reported == old @reported + onsets[..result]
  claim @samples_delivered() == old @samples_delivered() + block.size
  claim @stream() == old @stream() + block
  claim every onset in onsets[..result] { onset > old @samples_delivered() - @latency() }

  var count = 0, at = 0
  while at < block.size {
    // The count keeps up with the block, and the hop stays as it is.
    invariant @delivered == old @delivered + at and @latency() == old @latency()

    // The samples before `at` have been taken.
    invariant @stream() == old @stream() + block[..at]

    // All that they revealed has been written.
    invariant count <= onsets.size and @reported == old @reported + onsets[..count]
    invariant every onset in onsets[..count] { onset > old @delivered - @latency() }

    // Each onset takes a frame, and frames end a hop apart.
    invariant count * @latency() < at + @meter.missing
    decreases block.size - at

    end = min(at + @meter.missing, block.size)
    prefetch_hop(block, end)
    if @advance(block[at..end]) is some(frame) and frame.beginning is :onset {
      onsets[count] = @delivered - @latency()
      count += 1
    }

    at = end
  }

  count
}

// Returns how long a buffer `feed` needs for the onsets of any block of up to this many samples.
export fn Detector.room_for(self, block_size: Size) -> Size { block_size.ceil_div(@meter.hop()) }

// Returns how far before the start of its block an onset can be, in samples.
export fn Detector.latency(self) -> Size { @meter.hop() }

// Returns the number of samples that have been fed so far.
export fn Detector.samples_delivered(self) -> Size { @delivered }

// Returns the flux that a call would now have to exceed.
export fn Detector.threshold(self) -> F64 { @adaptive.value }

// Takes samples that reach no further than the end of the hop, and returns the frame that they
// complete, if it has a flux. An onset is placed at the middle of its frame.
inline fn Detector.advance(edit self, samples: [i16]) -> Frame? {
  require samples.size <= @meter.missing, @delivered + samples.size <= Size.largest()

  claim @delivered == old @delivered + samples.size and @latency() == old @latency()
  claim @stream() == old @stream() + samples
  claim @meter.missing
    == if samples.size == old @meter.missing {
      @latency()
    } else {
      old @meter.missing - samples.size
    }

  claim (result is not none)
    == (samples.size == old @meter.missing and @delivered >= 4 * @latency())
  claim if result is some(frame) {
    identical(@meter.readings(), old @meter.readings() + [@latest_reading()])
      and identical(
        frame,
        @model.frame_of((old self).heard(), @latest_reading(), @delivered - @latency()),
      )
  } else {
    @meter.readings().size < 3 or identical(@meter.readings(), old @meter.readings())
  }

  claim @reported
    == if result?.beginning == :onset {
      old @reported + [@delivered - @latency()]
    } else {
      old @reported
    }

  spec before = @heard()
  @delivered += samples.size
  reading = try @meter.add(samples)
  spec after = @model.next(before, reading, @delivered - @model.hop())
  prove @meter.readings().size * @model.hop() == @delivered - @model.hop()
  prove identical(@model.heard(@meter.readings()), after)
  proof unfold @model.next(before, reading, @delivered - @model.hop())
  flux = reading.flux else {
    @adaptive.catch_up(reading.level)
    @watch = @watch.caught_up(reading.level)
    return none
  }

  middle = @delivered - @meter.hop()
  was_in_call = @calls.is_in_call(middle)
  prove was_in_call == @model.is_in_call(before, middle)
  last_level = @adaptive.wind.latest_levels[0]
  may_begin = is_swelling(reading.level, last_level, @adaptive.value, @adaptive.settings.ceiling)
  wind_limit = @adaptive.gauge_wind(reading.level)
  prove identical(@adaptive.wind.levels_in(0), before.levels + [reading.level])
  growth = @backdrop.hear([reading.level])
  prove identical(@backdrop.levels_in(0), before.levels + [reading.level])
  has_just_paused = @hold.has_just_paused(growth.recent_peaks[0], wind_limit, @adaptive.value)
  under_held = if has_just_paused { some(@hold.wind_threshold) } else { none }
  beginning = @calls.hear(middle, flux, @adaptive.value, wind_limit, may_begin, growth, under_held)
  is_onset = beginning is :onset
  prove @calls.last_rise == after.last_rise and @calls.is_in_first_rise == after.is_in_first_rise
  prove after.onsets == if is_onset { @reported + [middle] } else { @reported }
  prove @calls.has_cut_in == after.has_cut_in
  prove @calls.is_in_call(middle) == (was_in_call or @model.is_rise(before, reading, flux, middle))
  sound = Sound {
    level: reading.level,
    flux,
    earlier_level: growth.earlier_levels[0],
    recent_peak: growth.recent_peaks[0],
    wind_limit,
    is_loud: flux > @adaptive.value and may_begin,
    has_cut_in: @calls.has_cut_in and was_in_call,
  }

  prove identical(sound, @model.sound_of(before, reading, flux, middle))
  proof unfold @model.watched(before.watch, before.threshold, sound)
  (watch, is_found) =
    @watch.after(sound, @adaptive.value, @adaptive.wind.lull_multiples[0], @adaptive.pace)
  @watch = watch
  prove identical((watch, is_found), @model.watched(before.watch, before.threshold, sound))
  proof unfold @model.held(before.hold, before.threshold, sound, watch, is_found)
  most = if @hold.frames_left > 0 or sound.is_loud or is_found {
    @hold.hear(sound, watch, is_found, @adaptive.value, @hold_limits, @adaptive.pace)
  } else {
    F64.infinity()
  }

  prove identical(
    (@hold.if_any(), most),
    @model.held(before.hold, before.threshold, sound, watch, is_found),
  )
  prove identical(@adaptive.value, before.threshold)
  prove identical(wind_limit, wind_limit_in(before.levels + [reading.level], @model.bin_count()))
  margin = watch.margin(@adaptive.settings.margin)
  spec target = margin * smaller(reading.level, wind_limit)
  spec stepped = @adaptive.pace.step(before.threshold, target, @calls.is_in_call(middle))
  prove identical(
    after.threshold,
    within(smaller(most, stepped), @settings().floor, @settings().ceiling),
  )
  @adaptive.follow(margin, reading.level, wind_limit, @calls.is_in_call(middle), most)
  prove identical(@adaptive.value, after.threshold)
  if is_onset { @reported = proof_only(@reported + [middle]) }
  Frame { level: reading.level, flux, beginning }
}

// Starts to bring the next 256 samples into the cache, while the hop before them is transformed.
inline fn prefetch_hop(block: [i16], at: Size) {
  for line in 0..8 { block.prefetch(at + 32 * line) }
}
