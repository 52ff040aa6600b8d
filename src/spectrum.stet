// Measures how loud each frequency of a band is, in one frame of samples.
//
// A frame of n real samples is transformed as n / 2 complex numbers, and only the band's bins are
// then untangled. Every stage of the FFT has the same shape (Pease's constant geometry), so one
// vector loop does them all.

import math { tau }

pub type FrameSize = Int where 16 <= it <= 16_384 and it.is_power_of_two()

// Complex numbers, with their parts in separate lists so that loops over them are vectorized.
type Points { real: List<F32>, imaginary: List<F32> } where real.size == imaginary.size

// The two points of the FFT's output that make up one bin, and the turn that combines them.
type Bin { at: Size, mirror_at: Size, cosine: F32, sine: F32 }

// The tables and scratch space for one size of frame and one band.
pub type Analyzer {
  pub readonly frame_size: FrameSize,
  pub readonly bin_count: Size,
  window: List<F32>,
  stages: List<Points>,
  bins: List<Bin>,
  points: Points,
  scratch: Points,
}
  claim @window.size == @frame_size and @bins.size == @bin_count
  claim 2 * @points.real.size == @frame_size and 2 * @scratch.real.size == @frame_size
  claim every turns in @stages { 4 * turns.real.size == @frame_size }
  claim every bin in @bins { 2 * bin.at < @frame_size and 2 * bin.mirror_at < @frame_size }

// Prepares to measure the bins `first..=last`. Bin k is the frequency of k cycles per frame.
pub fn Analyzer.new(frame_size: FrameSize, first: Size, last: Size) -> Analyzer {
  require first <= last <= frame_size / 2

  claim result.frame_size == frame_size and result.bin_count == last - first + 1

  point_count = frame_size / 2
  bin_count = last - first + 1
  zeros = List.filled(point_count, F32(0))
  Analyzer {
    frame_size,
    bin_count,
    window: hann_window(frame_size),
    stages: stage_turns(point_count),
    bins: List.filled_by(bin_count, i => Bin.new(first + i, point_count)),
    points: Points { real: zeros, imaginary: zeros },
    scratch: Points { real: zeros, imaginary: zeros },
  }
}

// Writes each bin's magnitude. They're scaled so that, for a steady tone inside the band, the root
// of the sum of their squares is the tone's amplitude as a fraction of full scale.
pub fn Analyzer.measure(edit self, frame: [i16], edit magnitudes: [F32]) {
  require frame.size == @frame_size, magnitudes.size == @bin_count

  claim @frame_size == old @frame_size and @bin_count == old @bin_count

  load(frame, @window, edit @points.real[..], edit @points.imaginary[..])
  for turns in @stages {
    butterflies(@points, turns, edit @scratch.real[..], edit @scratch.imaginary[..])
    swap(edit @points, edit @scratch)
  }

  for i, bin in @bins { magnitudes[i] = bin.magnitude(@points) }
}

// Returns a Hann window that also does the scaling that `measure` promises.
fn hann_window(size: FrameSize) -> List<F32> {
  // A tone's bin gets a quarter of the frame's size, and each neighbor gets half as much.
  scale = 4.0 / (F64(size) * F64(1.5).sqrt() * 32_768.0)
  List.filled_by(size, i => F32(scale * 0.5 * (1.0 - (tau * F64(i) / F64(size)).cos())))
}

// Returns the twiddle factors for each stage of an FFT of `point_count` points.
fn stage_turns(point_count: Size) -> List<Points> {
  var stages = List<Points>(), run = 1
  while run < point_count {
    angles = List.filled_by(point_count / 2, i => -tau * F64(i - i % run) / F64(point_count))
    stages.push(Points {
      real: angles.map(angle => F32(angle.cos())),
      imaginary: angles.map(angle => F32(angle.sin())),
    })

    run *= 2
  }

  stages
}

fn Bin.new(number: Size, point_count: Size) -> Bin {
  require number <= point_count, point_count > 0

  claim result.at < point_count and result.mirror_at < point_count

  angle = -tau * F64(number) / F64(2 * point_count)
  Bin {
    at: output_position(number % point_count, point_count),
    mirror_at: output_position((point_count - number) % point_count, point_count),
    cosine: F32(angle.cos()),
    sine: F32(angle.sin()),
  }
}

// The FFT leaves each point at its index with the bits reversed.
fn output_position(index: Size, point_count: Size) -> Size {
  require point_count > 0

  claim result < point_count

  var position = 0, rest = index, span = point_count
  while span > 1 {
    span /= 2
    if rest % 2 == 1 { position += span }
    rest /= 2
  }

  position
}

// Windows the frame. Even samples become real parts, and odd ones imaginary parts.
simd fn load(frame: [i16], window: [F32], edit real: [F32], edit imaginary: [F32]) {
  require frame.size == 2 * real.size, window.size == frame.size, imaginary.size == real.size

  for i in 0..real.size {
    real[i] = F32(frame[2 * i]) * window[2 * i]
    imaginary[i] = F32(frame[2 * i + 1]) * window[2 * i + 1]
  }
}

// Does one stage of the FFT.
simd fn butterflies(from: Points, turns: Points, edit real: [F32], edit imaginary: [F32]) {
  require from.real.size == 2 * turns.real.size
  require real.size == from.real.size, imaginary.size == real.size

  half = turns.real.size
  for i in 0..half {
    (a_real, a_imaginary) = (from.real[i], from.imaginary[i])
    (b_real, b_imaginary) = (from.real[half + i], from.imaginary[half + i])
    (x, y) = (a_real - b_real, a_imaginary - b_imaginary)
    real[2 * i] = a_real + b_real
    real[2 * i + 1] = x * turns.real[i] - y * turns.imaginary[i]
    imaginary[2 * i] = a_imaginary + b_imaginary
    imaginary[2 * i + 1] = x * turns.imaginary[i] + y * turns.real[i]
  }
}

// Separates the spectra of the even and odd samples at this bin, and combines them.
fn Bin.magnitude(self, points: Points) -> F32 {
  require @at < points.real.size, @mirror_at < points.real.size

  (a_real, a_imaginary) = (points.real[@at], points.imaginary[@at])
  (b_real, b_imaginary) = (points.real[@mirror_at], points.imaginary[@mirror_at])
  (odd_real, odd_imaginary) = (a_imaginary + b_imaginary, b_real - a_real)
  x = a_real + b_real + odd_real * @cosine - odd_imaginary * @sine
  y = a_imaginary - b_imaginary + odd_real * @sine + odd_imaginary * @cosine
  0.5 * (x * x + y * y).sqrt()
}
