// Turns a stream of samples into one reading of the band's level and spectral flux for each frame.
//
// A frame is 10 to 20 ms long, and a new one ends every half frame, which is called a hop.

import ./fft { Points, origin }
import ./spectrum { Analyzer, FrameSize }
import ./sums { sum_of_pairs }
import ./tuning { Band, SampleRate }

// Both numbers are amplitudes, where 1 is a tone at full scale.
pub data Reading {
  // The root of the sum of the bins' squared magnitudes.
  level: F64,
  // The same sum over each bin's rise since the last frame that doesn't overlap this one. A sudden
  // note then shows nearly its whole amplitude, wherever it falls between two hops. The first two
  // frames have nothing to compare with.
  flux: F64?,
}

pub type FluxMeter {
  analyzer: Analyzer,
  state: List<Points>,
  // The start of a hop that came in an earlier block. Any other hop is read where it lies.
  partial: List<i16>,
  // How many more samples will complete the hop.
  pub readonly missing: Size,
  current: List<F32>,
  one_hop_ago: List<F32>,
  two_hops_ago: List<F32>,
  // The first hop is only half a frame, and the next two frames have no flux.
  pub readonly hops_until_flux: Size = 3,
}
  claim @partial.size == @hop() and 1 <= @missing <= @hop()
  claim @state.size == @analyzer.state_size() and @current.size == @analyzer.magnitude_count()
  claim @one_hop_ago.size == @current.size and @two_hops_ago.size == @current.size

pub data Bins { first: Size, last: Size } where first <= last

// A constant offset in the samples shows in bins 0 and 1, where it would pass for wind.
const lowest_bin = 2

pub fn bins_of(band: Band, sample_rate: SampleRate) -> Bins {
  require 2 * Int(band.high_hz) <= sample_rate

  claim result.last <= frame_size_for(sample_rate) / 2

  size = frame_size_for(sample_rate)
  first = max(nearest_bin(band.low_hz, size, sample_rate), lowest_bin)
  Bins { first, last: nearest_bin(band.high_hz, size, sample_rate) }
}

pub fn FluxMeter.new(sample_rate: SampleRate, band: Band) -> FluxMeter {
  require 2 * Int(band.high_hz) <= sample_rate

  claim result.missing == result.hop()

  size = frame_size_for(sample_rate)
  bins = bins_of(band, sample_rate)
  analyzer = Analyzer(size, bins.first, bins.last)
  zeros = List.filled(analyzer.magnitude_count(), F32(0))
  FluxMeter {
    state: List.filled(analyzer.state_size(), origin),
    analyzer,
    partial: List.filled(size / 2, i16(0)),
    missing: size / 2,
    current: zeros,
    one_hop_ago: zeros,
    two_hops_ago: zeros,
  }
}

// Returns the number of samples from one reading to the next.
pub fn FluxMeter.hop(self) -> Size { @analyzer.frame_size / 2 }

pub fn FluxMeter.bin_count(self) -> Size { @analyzer.bin_count }

// Adds samples to the hop, and returns a reading if they complete a frame.
pub inline fn FluxMeter.add(edit self, samples: [i16]) -> Reading? {
  require samples.size <= @missing

  spec ends_hop = samples.size == old @missing

  claim @hop() == old @hop()
  claim (result is not none) == (ends_hop and old @hops_until_flux < 3)
  claim @missing == if ends_hop { @hop() } else { old @missing - samples.size }

  hop = @partial.size
  if samples.size < hop {
    start = hop - @missing
    @partial[start..start + samples.size].copy_from(samples)
    if samples.size < @missing {
      @missing -= samples.size
      return none
    }

    @missing = hop
  }

  @analyzer.measure(
    if samples.size < hop { @partial[..] } else { samples },
    edit @state,
    edit @current,
  )
  (start, end) = (@analyzer.lead, @analyzer.lead + @analyzer.bin_count)
  (squares, squared_rises) = band_sums(@current[start..end], @two_hops_ago[start..end])
  (level, flux) = (squares.sqrt(), squared_rises.sqrt())
  swap(edit @two_hops_ago, edit @one_hop_ago)
  swap(edit @one_hop_ago, edit @current)
  if @hops_until_flux == 0 { return Reading { level, flux: F64(flux) } }

  @hops_until_flux -= 1
  if @hops_until_flux < 2 { Reading { level, flux: none } } else { none }
}

// Returns the sums of the bins' squares and of their squared rises, in `math.sum`'s order.
inline fn band_sums(now: [F32], before: [F32]) -> (F32, F32) {
  require before.size == now.size

  (sum_of_pairs(now, now, (a, b) => a * b), sum_of_pairs(now, before, squared_rise))
}

pub inline fn squared_rise(now: F32, before: F32) -> F32 {
  change = now - before
  rise = if change > 0.0 { change } else { 0.0 }
  rise * rise
}

// Returns the smallest power of two that holds 10 ms of samples.
pub fn frame_size_for(sample_rate: SampleRate) -> FrameSize {
  claim 100 * result >= sample_rate

  var size: FrameSize = 16
  while 100 * size < sample_rate { size *= 2 }
  size
}

fn nearest_bin(hz: u32, frame_size: FrameSize, sample_rate: SampleRate) -> Size {
  (2 * Int(hz) * frame_size + sample_rate) / (2 * sample_rate)
}
