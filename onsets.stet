// Detects the onsets of bird calls in a field recorder's stream, block by block.
//
// Nothing that this file exports or imports may say `waits`. In a crate with an async function,
// the code around every call may allocate, which is why rescan.stet is a crate of its own.

part src/clipper, src/proofs/onsets

must not panic

import ./src/calls { Beginning, Frame, Spacing, min_gap_for }
import ./src/clipping { Clipping, after_hearing, clipping_of, clips_in }
import ./src/clips { Clip, are_clips_for, are_long_enough }
import ./src/cutter { most_per_frame }
import ./src/flux { FluxMeter, Reading, reading_at }
import ./src/gauge { Gauge }
import ./src/model { Heard, Model, are_spaced }
import ./src/tracker { BandSetup, Tracker, catches_up, tracks_a_frame }
import ./src/tuning { Band, ClipSettings, SampleRate, Settings }

// The band reaches above half the sample rate, where a recording holds nothing.
pub data BandTooHigh { high_hz: u32, sample_rate: SampleRate }

BandTooHigh is Shown {
  fn text(self) -> Text {
    "the band reaches {@high_hz} Hz, which is over half the sample rate of {@sample_rate}"
  }
}

pub fn check_band(band: Band, sample_rate: SampleRate) fails BandTooHigh {
  claim fails == (2 * band.high_hz > sample_rate)

  if 2 * Int(band.high_hz) > sample_rate { fail BandTooHigh { high_hz: band.high_hz, sample_rate } }
}

// Listens to one stream of samples, in one band.
pub type Detector {
  pub readonly sample_rate: SampleRate,
  meter: FluxMeter,
  setup: BandSetup,
  gauge: Gauge<1>,
  tracker: Tracker,
  spacing: Spacing,
  delivered: Size = 0,
  // Says what it has to report. proved.stet has the rules that follow from that.
  pub readonly model: ProofOnly<Model>,
  // Every onset that `feed` has returned.
  pub readonly reported: ProofOnly<List<Size>> = proof_only([]),
}
  claim @model.sample_rate == @sample_rate
  // The rules that callers rely on.
  claim @reported == @model.onsets_in(@stream())
  claim identical(@threshold(), @heard().threshold)
  claim are_spaced(@reported, @sample_rate, @settings().min_gap_ms)
  claim every onset in @reported { onset < @samples_delivered() }
  claim @settings().floor <= @threshold() <= @settings().ceiling
  claim every method {
    identical(@settings(), old @settings()) and @sample_rate == old @sample_rate
  }
  // What keeps them true. The middle of the next frame is a hop or more past the last onset.
  claim @spacing.last_onset == @reported.last()
  claim 1000 * @spacing.min_gap >= @settings().min_gap_ms * @sample_rate
  claim @delivered + @meter.missing >= (@spacing.last_onset else -@meter.hop()) + 2 * @meter.hop()
  // Its parts are set up as the model is, and have got as far.
  claim @delivered == @stream().size
  claim @meter.hop() == @model.hop() and @meter.bins == @model.bins()
  claim @setup.is_for(@model) and @gauge.is_for(0, @model)
  claim identical(@gauge.levels_in(0), @heard().levels)
  claim @tracker.has_heard(@model, @meter.readings())
  claim @spacing.min_gap == min_gap_for(@settings(), @sample_rate, @meter.hop())

// Every sample that has been fed.
pub spec fn Detector.stream(self) -> [i16] { @meter.stream }

spec fn Detector.heard(self) -> Heard { @model.heard(@meter.readings()) }

spec fn Detector.latest_reading(self) -> Reading {
  reading_at(@stream(), @delivered - @latency(), @latency(), @meter.bins)
}

pub spec fn Detector.settings(self) -> Settings { @model.settings }

// Sets aside all the memory that the detector will ever use.
export fn Detector.new(sample_rate: SampleRate, settings: Settings) -> Detector fails BandTooHigh {
  claim fails == (2 * settings.band.high_hz > sample_rate)
  claim if succeeds {
    identical(result.settings(), settings) and result.sample_rate == sample_rate
  }

  claim if succeeds {
    result.samples_delivered() == 0 and result.stream() == [] and result.reported == []
  }

  check_band(settings.band, sample_rate)
  meter = FluxMeter(sample_rate, settings.band)
  Detector {
    sample_rate,
    setup: BandSetup(sample_rate, settings),
    gauge: Gauge(sample_rate, [settings]),
    tracker: Tracker { threshold: settings.floor },
    spacing: Spacing(min_gap_for(settings, sample_rate, meter.hop())),
    meter,
    model: proof_only(Model { sample_rate, settings }),
  }
}

// Takes the next block of the stream, which may have any length. Writes the onsets that it reveals
// to the start of `onsets`, and returns how many there are. Each is a sample's index, counted from
// the start of the stream. `onsets` has to have `room_for(block.size)` items or more.
export simd fn Detector.feed(edit self, block: [i16], edit onsets: [Size]) -> Size {
  require onsets.size >= @room_for(block.size), "onsets is shorter than room_for(block.len())"
  require @delivered + block.size <= Size.largest(), "the stream is too long to count"

  claim never allocates
  claim never frees
  claim never panics
  claim terminates

  claim result <= onsets.size and @reported == old @reported + onsets[..result]
  claim @samples_delivered() == old @samples_delivered() + block.size
  claim @stream() == old @stream() + block
  claim every onset in onsets[..result] { onset > old @samples_delivered() - @latency() }

  var count = 0, at = 0
  while at < block.size {
    // The count keeps up with the block, and the hop stays as it is.
    invariant @delivered == old @delivered + at and @latency() == old @latency()

    // The samples before `at` have been taken.
    invariant @stream() == old @stream() + block[..at]

    // All that they revealed has been written.
    invariant count <= onsets.size and @reported == old @reported + onsets[..count]
    invariant every onset in onsets[..count] { onset > old @delivered - @latency() }

    // Each onset takes a frame, and frames end a hop apart.
    invariant count * @latency() < at + @meter.missing
    decreases block.size - at

    end = min(at + @meter.missing, block.size)
    prefetch_hop(block, end)
    if @advance(block[at..end]) is some(frame) and frame.beginning is :onset {
      onsets[count] = @delivered - @latency()
      count += 1
    }

    at = end
  }

  count
}

// Returns how long a buffer `feed` needs for the onsets of any block of up to this many samples.
export fn Detector.room_for(self, block_size: Size) -> Size { block_size.ceil_div(@meter.hop()) }

// Returns how far before the start of its block an onset can be, in samples.
export fn Detector.latency(self) -> Size { @meter.hop() }

// Returns the number of samples that have been fed so far.
export fn Detector.samples_delivered(self) -> Size { @delivered }

// Returns the flux that a call would now have to exceed.
export fn Detector.threshold(self) -> F64 { @tracker.threshold }

// Takes samples that reach no further than the end of the hop, and returns the frame that they
// complete, if it has a flux. An onset is placed at the middle of its frame.
inline fn Detector.advance(edit self, samples: [i16]) -> Frame? {
  require samples.size <= @meter.missing, @delivered + samples.size <= Size.largest()

  claim @delivered == old @delivered + samples.size and @latency() == old @latency()
  claim @stream() == old @stream() + samples
  claim @meter.missing
    == if samples.size == old @meter.missing {
      @latency()
    } else {
      old @meter.missing - samples.size
    }

  claim (result is not none)
    == (samples.size == old @meter.missing and @delivered >= 4 * @latency())
  claim if result is some(frame) {
    identical(@meter.readings(), old @meter.readings() + [@latest_reading()])
      and identical(
        frame,
        @model.frame_of((old self).heard(), @latest_reading(), @delivered - @latency()),
      )
  } else {
    @meter.readings().size < 3 or identical(@meter.readings(), old @meter.readings())
  }

  claim @reported
    == if result?.beginning == :onset {
      old @reported + [@delivered - @latency()]
    } else {
      old @reported
    }

  @delivered += samples.size
  reading = try @meter.add(samples)
  spec readings = @meter.readings()
  flux = reading.flux else {
    proof catches_up(@model, readings, @tracker, @setup)
    @tracker = @tracker.caught_up(reading.level, @setup)
    return none
  }

  measure = @gauge.measure([reading.level], [flux]).get(0)
  proof tracks_a_frame(@model, readings, readings.size - 1, @tracker, measure, @setup)
  (tracker, begins) = @tracker.after(measure, @setup)
  @tracker = tracker

  middle = @delivered - @meter.hop()
  proof reports_a_frame(@model, old @meter.readings(), reading, middle, @spacing)
  beginning: Beginning = if begins { @spacing.admit(middle) } else { :nothing }
  if beginning is :onset { @reported = proof_only(@reported + [middle]) }
  Frame { level: reading.level, flux, beginning }
}

// Starts to bring the next 256 samples into the cache, while the hop before them is transformed.
inline fn prefetch_hop(block: [i16], at: Size) {
  for line in 0..8 { block.prefetch(at + 32 * line) }
}
