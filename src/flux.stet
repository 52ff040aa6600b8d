// Turns a stream of samples into one reading of the band's level and spectral flux for each frame.
//
// A frame is 10 to 20 ms long, and a new one ends every half frame, which is called a hop.

part proofs/flux

import ./fft { Points, origin }
import ./spectrum { Analyzer, FrameSize, magnitude }
import ./sums { ordered_sum, sum_of_pairs }
import ./tuning { Band, SampleRate }

pub type Hop = Int where 8 <= it <= 8_192

// Both numbers are amplitudes, where 1 is a tone at full scale.
pub data Reading {
  // The root of the sum of the bins' squared magnitudes.
  level: F64,
  // The same sum over each bin's rise since the last frame that doesn't overlap this one. A sudden
  // note then shows nearly its whole amplitude, wherever it falls between two hops. The first two
  // frames have nothing to compare with.
  flux: F64?,
}

// A stream's readings: one for each whole frame. The middle of frame n is n + 1 hops in.
pub spec fn stream_readings(samples: [i16], hop: Hop, bins: Bins) -> [Reading] {
  opaque

  claim result.size == max(samples.size / hop - 1, 0)
  claim every n, reading in result {
    identical(reading, reading_at(samples, (n + 1) * hop, hop, bins))
  }

  range_list(1, samples.size / hop).map(n => reading_at(samples, n * hop, hop, bins))
}

pub spec fn reading_at(samples: [i16], middle: Int, hop: Hop, bins: Bins) -> Reading {
  now = band_at(samples, middle, hop, bins)
  before = band_at(samples, middle - 2 * hop, hop, bins)
  Reading {
    level: F64(level_of(now)),
    flux: if middle < 3 * hop { none } else { F64(flux_of(now, before)) },
  }
}

// The magnitudes of a band's bins, in the frame that has this middle.
pub spec fn band_at(samples: [i16], middle: Int, hop: Hop, bins: Bins) -> [F32] {
  (earlier, later) = (hop_at(samples, middle - hop, hop), hop_at(samples, middle, hop))
  range_list(bins.first, bins.last + 1).map(bin => magnitude(earlier, later, bin))
}

pub spec fn hop_at(samples: [i16], start: Int, hop: Hop) -> [i16] {
  claim result.size <= hop

  if 0 <= start <= samples.size - hop { samples[start..start + hop] } else { [] }
}

pub spec fn level_of(now: [F32]) -> F32 { ordered_sum(now.map(bin => bin * bin)).sqrt() }

pub spec fn flux_of(now: [F32], before: [F32]) -> F32 {
  require before.size == now.size

  ordered_sum(range_list(0, now.size).map(i => squared_rise(now[i], before[i]))).sqrt()
}

pub type FluxMeter {
  analyzer: Analyzer,
  state: List<Points>,
  // The start of a hop that came in an earlier block. Any other hop is read where it lies.
  partial: List<i16>,
  // How many more samples will complete the hop.
  pub readonly missing: Size,
  current: List<F32>,
  one_hop_ago: List<F32>,
  two_hops_ago: List<F32>,
  // The first hop is only half a frame, and the next two frames have no flux.
  pub readonly hops_until_flux: Size = 3,
  pub readonly bins: ProofOnly<Bins>,
  // Every sample that has been added.
  pub readonly stream: ProofOnly<List<i16>> = proof_only([]),
}
  claim @partial.size == @hop() and 1 <= @missing <= @hop()
  claim @state.size == @analyzer.state_size() and @current.size == @analyzer.magnitude_count()
  claim @one_hop_ago.size == @current.size and @two_hops_ago.size == @current.size
  claim @analyzer.first_bin() == @bins.first and @bin_count() == @bins.last - @bins.first + 1
  // What it keeps of the stream.
  claim @stream.size % @hop() == @hop() - @missing
  claim @partial[..@hop() - @missing] == @stream[@hop_start()..]
  claim @hops_until_flux == max(3 - @stream.size / @hop(), 0)
  claim @hops_until_flux == 3
    or @analyzer.remembers(@state, hop_at(@stream, @hop_start() - @hop(), @hop()))
  claim @hops_until_flux >= 2
    or identical(@band_in(@one_hop_ago), band_at(@stream, @hop_start() - @hop(), @hop(), @bins))
  claim @hops_until_flux >= 1
    or identical(
      @band_in(@two_hops_ago),
      band_at(@stream, @hop_start() - 2 * @hop(), @hop(), @bins),
    )

pub spec fn FluxMeter.readings(self) -> [Reading] { stream_readings(@stream, @hop(), @bins) }

pub data Bins { first: Size, last: Size } where first <= last

// A constant offset in the samples shows in bins 0 and 1, where it would pass for wind.
const lowest_bin = 2

pub fn bins_of(band: Band, sample_rate: SampleRate) -> Bins {
  require 2 * Int(band.high_hz) <= sample_rate

  claim result.last <= frame_size_for(sample_rate) / 2

  size = frame_size_for(sample_rate)
  first = max(nearest_bin(band.low_hz, size, sample_rate), lowest_bin)
  Bins { first, last: nearest_bin(band.high_hz, size, sample_rate) }
}

// A band's ends are rounded to the nearest bins, apart from the two lowest.
pub proof fn bins_match_the_band(band: Band, sample_rate: SampleRate) {
  require 2 * band.high_hz <= sample_rate

  bins = bins_of(band, sample_rate)
  is_too_low = band.low_hz * frame_size_for(sample_rate) < 2 * sample_rate

  claim is_nearest_bin(bins.last, band.high_hz, sample_rate)
  claim if is_too_low {
    bins.first == 2
  } else {
    is_nearest_bin(bins.first, band.low_hz, sample_rate)
  }
}

// Whether a frequency is within half a bin of this one.
spec fn is_nearest_bin(bin: Int, hz: Int, sample_rate: SampleRate) -> Bool {
  2 * (bin * sample_rate - hz * frame_size_for(sample_rate)).abs() <= sample_rate
}

pub fn FluxMeter.new(sample_rate: SampleRate, band: Band) -> FluxMeter {
  require 2 * Int(band.high_hz) <= sample_rate

  claim result.hop() == frame_size_for(sample_rate) / 2 and result.missing == result.hop()
  claim result.bins == bins_of(band, sample_rate) and result.stream == []

  size = frame_size_for(sample_rate)
  bins = bins_of(band, sample_rate)
  analyzer = Analyzer(size, bins.first, bins.last)
  zeros = List.filled(analyzer.magnitude_count(), F32(0))
  FluxMeter {
    state: List.filled(analyzer.state_size(), origin),
    analyzer,
    partial: List.filled(size / 2, i16(0)),
    missing: size / 2,
    current: zeros,
    one_hop_ago: zeros,
    two_hops_ago: zeros,
    bins: proof_only(bins),
  }
}

// Returns the number of samples from one reading to the next.
pub fn FluxMeter.hop(self) -> Hop { @analyzer.frame_size / 2 }

pub fn FluxMeter.bin_count(self) -> Size { @analyzer.bin_count }

// Adds samples to the hop, and returns a reading if they complete a frame.
pub inline fn FluxMeter.add(edit self, samples: [i16]) -> Reading? {
  require samples.size <= @missing

  spec ends_hop = samples.size == old @missing

  claim @hop() == old @hop()
  claim (result is not none) == (ends_hop and old @hops_until_flux < 3)
  claim @missing == if ends_hop { @hop() } else { old @missing - samples.size }
  claim @bins == old @bins and @stream == old @stream + samples
  claim identical(
    @readings(),
    old @readings() + if result is some(reading) { [reading] } else { [] },
  ) by {
    readings_stay(old @stream, samples, @hop(), @bins)
  }

  claim if result is some(reading) {
    identical(reading, reading_at(@stream, @stream.size - @hop(), @hop(), @bins))
  }

  spec begun = @hop_start()
  spec earlier = hop_at(@stream, begun - @hop(), @hop())
  proof {
    bands_stay(@stream, samples, begun - @hop(), @hop(), @bins)
    bands_stay(@stream, samples, begun - 2 * @hop(), @hop(), @bins)
    hops_count(@stream.size, samples.size, @hop())
  }

  @stream = proof_only(@stream + samples)
  hop = @partial.size
  if samples.size < hop {
    start = hop - @missing
    @partial[start..start + samples.size].copy_from(samples)
    if samples.size < @missing {
      @missing -= samples.size
      return none
    }

    @missing = hop
  }

  @analyzer.measure(
    if samples.size < hop { @partial[..] } else { samples },
    edit @state,
    edit @current,
  )
  (start, end) = (@analyzer.lead, @analyzer.lead + @analyzer.bin_count)
  prove (if samples.size < hop { @partial[..] } else { samples }) == hop_at(@stream, begun, hop)
  prove @hops_until_flux == 3
    or identical(@current[start..end], band_at(@stream, begun, hop, @bins))
  prove @hops_until_flux > 0
    or identical(@two_hops_ago[start..end], band_at(@stream, begun - 2 * hop, hop, @bins))
  prove (@hops_until_flux == 0) == (begun >= 3 * hop)
  (squares, squared_rises) = band_sums(@current[start..end], @two_hops_ago[start..end])
  (level, flux) = (squares.sqrt(), squared_rises.sqrt())
  swap(edit @two_hops_ago, edit @one_hop_ago)
  swap(edit @one_hop_ago, edit @current)
  if @hops_until_flux == 0 { return Reading { level, flux: F64(flux) } }

  @hops_until_flux -= 1
  if @hops_until_flux < 2 { Reading { level, flux: none } } else { none }
}

// Returns the sums of the bins' squares and of their squared rises.
inline fn band_sums(now: [F32], before: [F32]) -> (F32, F32) {
  require before.size == now.size

  claim identical(result.0.sqrt(), level_of(now))
    and identical(result.1.sqrt(), flux_of(now, before))

  (sum_of_pairs(now, now, (a, b) => a * b), sum_of_pairs(now, before, squared_rise))
}

pub inline fn squared_rise(now: F32, before: F32) -> F32 {
  change = now - before
  rise = if change > 0.0 { change } else { 0.0 }
  rise * rise
}

// Returns the smallest power of two that holds 10 ms of samples.
pub fn frame_size_for(sample_rate: SampleRate) -> FrameSize {
  claim never panics
  claim terminates
  claim 50 * result < sample_rate <= 100 * result

  var size: FrameSize = 16
  while 100 * size < sample_rate {
    decreases sample_rate - size

    size *= 2
  }

  size
}

fn nearest_bin(hz: u32, frame_size: FrameSize, sample_rate: SampleRate) -> Size {
  (2 * Int(hz) * frame_size + sample_rate) / (2 * sample_rate)
}
