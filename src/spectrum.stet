// Measures how loud each frequency of a band is, in each frame of a stream.
//
// A frame of n real samples is transformed as n / 2 complex numbers, and only the band's bins are
// then untangled. Frames overlap by half, and a half is called a hop.

import math { tau }
import ./fft { Points, origin }
import ./rows { Row, lanes, product, row_of }

pub type FrameSize = Int where 16 <= it <= 16_384 and it.is_power_of_two()

// The hop of the smallest FFT. A shorter one is spread out with zeros, which makes its spectrum
// repeat and changes nothing else.
const shortest_hop = 32

const square_hop = 256

// The tables for one size of frame and one band.
pub type Analyzer {
  pub readonly frame_size: FrameSize,
  pub readonly bin_count: Size,
  // Bins are measured in whole rows, so this many come before the band's first.
  pub readonly lead: Size,
  first_row: Size,
  // The turns that combine the spectra of the even and odd samples, for each of the band's rows.
  bin_turns: List<Points>,
  // Which rows of a square's spectrum those read.
  wanted: u8,
  window: List<Points>,
  // A square's turns are a constant, so it has none here.
  stages: List<fft.Stage>,
}
  claim @lead + @bin_count <= @magnitude_count()
  claim 32 * @window.size == max(@frame_size, 2 * shortest_hop) and @window.size % 2 == 0
  claim @first_row + @bin_turns.size <= @window.size + 1
  claim every stage in @stages { 2 * stage.turns.size == @window.size }

// Prepares to measure the bins `first..=last`. Bin k is the frequency of k cycles per frame.
pub fn Analyzer.new(frame_size: FrameSize, first: Size, last: Size) -> Analyzer {
  require first <= last <= frame_size / 2

  claim result.frame_size == frame_size and result.bin_count == last - first + 1

  hop = frame_size / 2
  row_count = max(hop, shortest_hop) / lanes
  first_row = first / lanes
  Analyzer {
    frame_size,
    bin_count: last - first + 1,
    lead: first % lanes,
    first_row,
    bin_turns: List.filled_by(last / lanes - first_row + 1, i => {
      fft.turns_by(frame_size, k => lanes * (first_row + i) + k)
    }),
    wanted: rows_read_by(first, last),
    window: List.filled_by(row_count, row => hann_window(frame_size, row)),
    stages: if hop == square_hop { [] } else { fft.stages_for(u16(row_count)) },
  }
}

// Returns how many magnitudes `measure` writes. The band's are `bin_count` of them, from `lead`.
pub fn Analyzer.magnitude_count(self) -> Int { lanes * @bin_turns.size }

// Returns the size of the state that `measure` needs for each stream.
pub fn Analyzer.state_size(self) -> Int {
  if @frame_size == 2 * square_hop { 24 } else { 5 * @window.size / 2 }
}

// Measures the frame that's made of the last call's hop, which `state` keeps, and this one. The
// magnitudes are scaled so that, for a steady tone inside the band, the root of the sum of their
// squares is the tone's amplitude as a fraction of full scale.
pub simd fn Analyzer.measure(self, hop: [i16], edit state: [Points], edit magnitudes: [F32]) {
  require 2 * hop.size == @frame_size, magnitudes.size == @magnitude_count()
  require state.size == @state_size()

  // The state is the spectrum, the last hop and, except for a square, the FFT's scratch space.
  (a, b) = (@window.size, @window.size + @window.size / 2)
  if hop.size == square_hop {
    transform_square(hop, @window, @wanted, edit state[16..24], edit state[..16])
  } else {
    if hop.size >= shortest_hop {
      load(hop, @window, edit state[a..b], edit state[b..])
    } else {
      load(spread_out(hop), @window, edit state[a..b], edit state[b..])
    }

    fft.transform(edit state[b..], @stages, edit state[..b][..a])
  }

  untangle(state[..a], @first_row, @bin_turns, edit magnitudes)
}

// Returns one row of a Hann window. It also does the scaling that `measure` promises, and undoes
// that of `points_in`.
fn hann_window(size: FrameSize, row: Size) -> Points {
  // A tone's bin gets a quarter of the frame's size, and each neighbor gets half as much.
  scale = 4.0 / (F64(size) * F64(1.5).sqrt() * 32_768.0 * 65_536.0)
  spacing = max(2 * shortest_hop / size, 1)
  var window = origin
  for k in 0..lanes {
    point = lanes * row + k
    if point % spacing != 0 { continue }

    at = F64(point / spacing) * 2.0
    window.real[k] = F32(scale * 0.5 * (1.0 - (tau * at / F64(size)).cos()))
    window.imaginary[k] = F32(scale * 0.5 * (1.0 - (tau * (at + 1.0) / F64(size)).cos()))
  }

  window
}

// A bin is made from the point with its own number, and from that point's mirror image.
fn rows_read_by(first: Size, last: Size) -> u8 {
  var wanted: u8 = 0
  for bin in first..=last {
    wanted |= u8(1) << (bin / lanes % 8)
    wanted |= u8(1) << ((128 - bin % 128) / lanes % 8)
  }

  wanted
}

inline fn spread_out(hop: [i16]) -> [i16; shortest_hop] {
  require hop.size is 8 | 16

  var spread = [i16(0); shortest_hop]
  if hop.size == 8 {
    for k in 0..shortest_hop {
      spread[k] = if k % 8 < 2 { hop[k / 8 * 2 + k % 2] } else { 0 }
    }
  } else {
    for k in 0..shortest_hop {
      spread[k] = if k % 4 < 2 { hop[k / 4 * 2 + k % 2] } else { 0 }
    }
  }

  spread
}

inline fn transform_square(
  hop: [i16],
  window: [Points],
  wanted: u8,
  edit last_hop: [Points],
  edit spectrum: [Points],
) {
  require hop.size == square_hop, window.size == 16, last_hop.size == 8, spectrum.size == 16

  // Each row of the last hop is read before the one that replaces it.
  fft.transform_square(i => {
    if i < 8 { return windowed(last_hop[i], window[i]) }

    points = points_in(hop, i - 8)
    last_hop[i - 8] = points
    windowed(points, window[i])
  }, wanted, edit spectrum)
}

simd fn load(hop: [i16], window: [Points], edit last_hop: [Points], edit points: [Points]) {
  require hop.size == 32 * last_hop.size, window.size == 2 * last_hop.size
  require points.size == window.size

  half = last_hop.size
  for i in 0..half {
    points[i] = windowed(last_hop[i], window[i])
    last_hop[i] = points_in(hop, i)
    points[half + i] = windowed(last_hop[i], window[half + i])
  }
}

// Even samples become real parts, and odd ones imaginary parts. Each is put in the top half of a
// word, which needs no shuffle and multiplies it by 65,536.
inline fn points_in(samples: [i16], row: Size) -> Points {
  require 32 * (row + 1) <= samples.size

  var pairs = [u32(0); lanes]
  for k in 0..lanes {
    at = 32 * row + 2 * k
    pairs[k] = u32(u16.wrap(samples[at])) | (u32(u16.wrap(samples[at + 1])) << 16)
  }

  Points {
    real: row_of(k => F32(i32.wrap(pairs[k] <<% 16))),
    imaginary: row_of(k => F32(i32.wrap(pairs[k] & 0xffff_0000))),
  }
}

inline fn windowed(points: Points, window: Points) -> Points {
  Points {
    real: product(points.real, window.real),
    imaginary: product(points.imaginary, window.imaginary),
  }
}

// Separates the spectra of the even and odd samples at each bin, and combines them.
inline fn untangle(spectrum: [Points], first_row: Size, turns: [Points], edit magnitudes: [F32]) {
  require spectrum.size > 0, first_row + turns.size <= spectrum.size + 1
  require magnitudes.size == lanes * turns.size

  // The spectrum repeats, so the row after its last is its first.
  for i, turn in turns {
    row = if first_row + i < spectrum.size { first_row + i } else { 0 }
    a = spectrum[row]
    (below, above) = (spectrum.size - 1 - row, if row > 0 { spectrum.size - row } else { 0 })
    b_real = mirrored(spectrum[below].real, spectrum[above].real)
    b_imaginary = mirrored(spectrum[below].imaginary, spectrum[above].imaginary)
    measured = row_of(k => {
      (odd_real, odd_imaginary) = (a.imaginary[k] + b_imaginary[k], b_real[k] - a.real[k])
      (cosine, sine) = (turn.real[k], turn.imaginary[k])
      x = a.real[k] + b_real[k] + odd_real * cosine - odd_imaginary * sine
      y = a.imaginary[k] - b_imaginary[k] + odd_real * sine + odd_imaginary * cosine
      0.5 * (x * x + y * y).sqrt()
    })

    for k in 0..lanes { magnitudes[lanes * i + k] = measured[k] }
  }
}

// Counts down from the first lane of `above`.
inline fn mirrored(below: Row, above: Row) -> Row {
  row_of(k => if k == 0 { above[0] } else { below[lanes - k] })
}
