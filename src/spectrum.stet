// Measures how loud each frequency of a band is, in each frame of a stream.
//
// A frame of n real samples is transformed as n / 2 complex numbers, and only the band's bins are
// then untangled. Frames overlap by half, and a half is called a hop.

part proofs/spectrum

import math { tau }
import ./fft { Point, Points, origin }
import ./rows { Row, lanes, product, row_of }

pub type FrameSize = Int where 16 <= it <= 16_384 and it.is_power_of_two()

// The hop of the smallest FFT. A shorter one is spread out with zeros, which makes its spectrum
// repeat and changes nothing else.
const shortest_hop = 32

const square_hop = 256

// The tables for one size of frame and one band.
pub type Analyzer {
  pub readonly frame_size: FrameSize,
  pub readonly bin_count: Size,
  // Bins are measured in whole rows, so this many come before the band's first.
  pub readonly lead: Size,
  first_row: Size,
  // The turns that combine the spectra of the even and odd samples, for each of the band's rows.
  bin_turns: List<Points>,
  // Which rows of a square's spectrum those read.
  wanted: u8,
  window: List<Points>,
  // A square's turns are a constant, so it has none here.
  stages: List<fft.Stage>,
}
  claim @lead + @bin_count <= @magnitude_count()
  claim 32 * @window.size == max(@frame_size, 2 * shortest_hop) and @window.size % 2 == 0
  claim @first_row + @bin_turns.size <= @window.size + 1
  claim @first_bin() + @bin_count <= @frame_size / 2 + 1
  claim identical(@window, window_for(@frame_size)) and identical(@stages, stages_for(@frame_size))
  claim every i, turns in @bin_turns { identical(turns, turns_for(@frame_size, @first_row + i)) }
  claim every bin in @first_bin()..@first_bin() + @bin_count { reads_wanted_rows(bin, @wanted) }

pub spec fn Analyzer.first_bin(self) -> Int { lanes * @first_row + @lead }

// The magnitude of a bin in the frame that two hops make. It depends on nothing else: not on the
// band, on earlier frames or on scratch space.
pub spec fn magnitude(earlier: [i16], later: [i16], bin: Int) -> F32 {
  opaque

  if earlier.size != later.size or not 0 <= bin <= later.size <= 8_192 { return 0.0 }

  size = FrameSize.of(2 * later.size) else return 0.0

  untangled_bin(
    spectrum_of(rows_in(earlier) + rows_in(later), size),
    turns_for(size, bin / lanes),
    bin,
  )
}

// Prepares to measure the bins `first..=last`. Bin k is the frequency of k cycles per frame.
pub fn Analyzer.new(frame_size: FrameSize, first: Size, last: Size) -> Analyzer {
  require first <= last <= frame_size / 2

  claim result.frame_size == frame_size and result.bin_count == last - first + 1
  claim result.first_bin() == first

  first_row = first / lanes
  Analyzer {
    frame_size,
    bin_count: last - first + 1,
    lead: first % lanes,
    first_row,
    bin_turns: List.filled_by(
      last / lanes - first_row + 1,
      i => turns_for(frame_size, first_row + i),
    ),
    wanted: rows_read_by(first, last),
    window: window_for(frame_size),
    stages: stages_for(frame_size),
  }
}

fn row_count_for(size: FrameSize) -> u16 { u16(max(size / 2, shortest_hop) / lanes) }

fn turns_for(size: FrameSize, row: Size) -> Points { fft.turns_by(size, k => lanes * row + k) }

fn window_for(size: FrameSize) -> List<Points> {
  claim result.size == row_count_for(size)

  List.filled_by(row_count_for(size), row => hann_window(size, row))
}

fn stages_for(size: FrameSize) -> List<fft.Stage> {
  claim every stage in result { stage.fits(row_count_for(size)) }

  if size == 2 * square_hop { [] } else { fft.stages_for(row_count_for(size)) }
}

// Returns how many magnitudes `measure` writes. The band's are `bin_count` of them, from `lead`.
pub fn Analyzer.magnitude_count(self) -> Int { lanes * @bin_turns.size }

// Returns the size of the state that `measure` needs for each stream.
pub fn Analyzer.state_size(self) -> Int {
  if @frame_size == 2 * square_hop { 24 } else { 5 * @window.size / 2 }
}

// Whether `state` is that of a stream whose last hop was this one.
pub spec fn Analyzer.remembers(self, state: [Points], hop: [i16]) -> Bool {
  state.size == @state_size()
    and 2 * hop.size == @frame_size
    and identical(@last_hop_in(state), rows_in(hop))
}

// Measures the frame that's made of the last call's hop, which `state` keeps, and this one. The
// magnitudes are scaled so that, for a steady tone inside the band, the root of the sum of their
// squares is the tone's amplitude as a fraction of full scale.
pub simd fn Analyzer.measure(self, hop: [i16], edit state: [Points], edit magnitudes: [F32]) {
  require 2 * hop.size == @frame_size, magnitudes.size == @magnitude_count()
  require state.size == @state_size()

  claim @remembers(state, hop)
  claim every earlier: List<i16> {
    if @remembers(old state, earlier) {
      every i in 0..@bin_count {
        identical(magnitudes[@lead + i], magnitude(earlier, hop, @first_bin() + i))
      }
    }
  }

  @transform(hop, edit state)
  spectrum = state[..@window.size]
  untangle(spectrum, @first_row, @bin_turns, edit magnitudes)

  prove every earlier: List<i16> {
    every i in 0..@bin_count {
      if @remembers(old state, earlier) {
        identical(magnitudes[@lead + i], magnitude(earlier, hop, @first_bin() + i))
      }
    }
  } by {
    wanted_rows_suffice(earlier, hop, @frame_size, spectrum, @wanted, @first_bin() + i)
  }
}

// The state is the spectrum, the last hop and, except for a square, the FFT's scratch space.
inline fn Analyzer.transform(self, hop: [i16], edit state: [Points]) {
  require 2 * hop.size == @frame_size, state.size == @state_size()

  claim @remembers(state, hop)
  claim has_wanted_rows(
    state[..@window.size],
    spectrum_of(@last_hop_in(old state) + rows_in(hop), @frame_size),
    @wanted,
  )

  spec rows = @last_hop_in(state) + rows_in(hop)
  proof unfold spectrum_of(rows, @frame_size)

  (a, b) = (@window.size, @window.size + @window.size / 2)
  if hop.size == square_hop {
    prove identical(state[16..24] + rows_in(hop), rows) and a == 16
    transform_square(hop, @window, @wanted, edit state[16..24], edit state[..16])
  } else {
    if hop.size >= shortest_hop {
      load(hop, @window, edit state[a..b], edit state[b..])
    } else {
      load(spread_out(hop), @window, edit state[a..b], edit state[b..])
    }

    prove identical(state[b..], windowed_rows(rows, @window))
    fft.transform(edit state[b..], @stages, edit state[..b][..a])
  }
}

// Returns one row of a Hann window. It also does the scaling that `measure` promises, and undoes
// that of `points_in`.
fn hann_window(size: FrameSize, row: Size) -> Points {
  // A tone's bin gets a quarter of the frame's size, and each neighbor gets half as much.
  scale = 4.0 / (F64(size) * F64(1.5).sqrt() * 32_768.0 * 65_536.0)
  spacing = max(2 * shortest_hop / size, 1)
  var window = origin
  for k in 0..lanes {
    point = lanes * row + k
    if point % spacing != 0 { continue }

    at = F64(point / spacing) * 2.0
    window.real[k] = F32(scale * 0.5 * (1.0 - (tau * at / F64(size)).cos()))
    window.imaginary[k] = F32(scale * 0.5 * (1.0 - (tau * (at + 1.0) / F64(size)).cos()))
  }

  window
}

// A bin is made from the point with its own number, and from that point's mirror image.
fn rows_read_by(first: Size, last: Size) -> u8 {
  claim every bin in first..=last { reads_wanted_rows(bin, result) }

  var wanted: u8 = 0
  for bin in first..last + 1 {
    wanted |= u8(1) << (bin / lanes % 8)
    wanted |= u8(1) << ((128 - bin % 128) / lanes % 8)
  }

  wanted
}

inline fn spread_out(hop: [i16]) -> [i16; shortest_hop] {
  require hop.size is 8 | 16

  claim result == spread_of(hop)

  var spread = [i16(0); shortest_hop]
  if hop.size == 8 {
    for k in 0..shortest_hop {
      spread[k] = if k % 8 < 2 { hop[k / 8 * 2 + k % 2] } else { 0 }
    }
  } else {
    for k in 0..shortest_hop {
      spread[k] = if k % 4 < 2 { hop[k / 4 * 2 + k % 2] } else { 0 }
    }
  }

  spread
}

inline fn transform_square(
  hop: [i16],
  window: [Points],
  wanted: u8,
  edit last_hop: [Points],
  edit spectrum: [Points],
) {
  require hop.size == square_hop, window.size == 16, last_hop.size == 8, spectrum.size == 16

  claim identical(last_hop, rows_in(hop))
  claim every row in 0..16 {
    if fft.is_wanted(row, wanted) {
      identical(
        spectrum[row],
        fft.square_row(fft.quartets_of(windowed_rows(old last_hop + rows_in(hop), window)), row),
      )
    }
  }

  spec points = windowed_rows(last_hop + rows_in(hop), window)
  var quartets = [[origin; 4]; 4]
  for i in 0..4 {
    invariant every row in 0..8 {
      identical(last_hop[row], if row % 4 < i { points_in(hop, row) } else { (old last_hop)[row] })
    }

    invariant every j in 0..i { identical(quartets[j], fft.quartet_of(points, j)) }

    (low, high) = (points_in(hop, i), points_in(hop, i + 4))
    (p, q) = (windowed(last_hop[i], window[i]), windowed(last_hop[i + 4], window[i + 4]))
    (r, s) = (windowed(low, window[i + 8]), windowed(high, window[i + 12]))
    (last_hop[i], last_hop[i + 4]) = (low, high)
    prove identical(p, points[i]) and identical(q, points[i + 4])
    prove identical(r, points[i + 8]) and identical(s, points[i + 12])
    quartets[i] = fft.quartet(p, q, r, s, i)
  }

  prove identical(quartets, fft.quartets_of(points))
  fft.finish_square(quartets, wanted, edit spectrum)
}

simd fn load(hop: [i16], window: [Points], edit last_hop: [Points], edit points: [Points]) {
  require hop.size == 32 * last_hop.size, window.size == 2 * last_hop.size
  require points.size == window.size
  proved require 1 <= last_hop.size <= 256

  claim identical(last_hop, rows_in(hop))
  claim identical(points, windowed_rows(old last_hop + rows_in(hop), window))

  half = last_hop.size
  for i in 0..half {
    points[i] = windowed(last_hop[i], window[i])
    last_hop[i] = points_in(hop, i)
    points[half + i] = windowed(last_hop[i], window[half + i])
  }
}

// Even samples become real parts, and odd ones imaginary parts. Each is put in the top half of a
// word, which needs no shuffle and multiplies it by 65,536.
inline fn points_in(samples: [i16], row: Size) -> Points {
  require 32 * (row + 1) <= samples.size

  var pairs = [u32(0); lanes]
  for k in 0..lanes {
    at = 32 * row + 2 * k
    pairs[k] = u32(u16.wrap(samples[at])) | (u32(u16.wrap(samples[at + 1])) << 16)
  }

  Points {
    real: row_of(k => F32(i32.wrap(pairs[k] <<% 16))),
    imaginary: row_of(k => F32(i32.wrap(pairs[k] & 0xffff_0000))),
  }
}

inline fn windowed(points: Points, window: Points) -> Points {
  Points {
    real: product(points.real, window.real),
    imaginary: product(points.imaginary, window.imaginary),
  }
}

// Separates the spectra of the even and odd samples at each bin, and combines them.
inline fn untangle(spectrum: [Points], first_row: Size, turns: [Points], edit magnitudes: [F32]) {
  require spectrum.size > 0, first_row + turns.size <= spectrum.size + 1
  require magnitudes.size == lanes * turns.size

  claim every i in 0..magnitudes.size {
    if lanes * first_row + i <= lanes * spectrum.size {
      identical(magnitudes[i], untangled_bin(spectrum, turns[i / lanes], lanes * first_row + i))
    }
  }

  // The spectrum repeats, so the row after its last is its first.
  for i, turn in turns {
    invariant every j in 0..lanes * i {
      if lanes * first_row + j <= lanes * spectrum.size {
        identical(magnitudes[j], untangled_bin(spectrum, turns[j / lanes], lanes * first_row + j))
      }
    }

    row = if first_row + i < spectrum.size { first_row + i } else { 0 }
    a = spectrum[row]
    (below, above) = (spectrum.size - 1 - row, if row > 0 { spectrum.size - row } else { 0 })
    b = Points {
      real: mirrored(spectrum[below].real, spectrum[above].real),
      imaginary: mirrored(spectrum[below].imaginary, spectrum[above].imaginary),
    }

    measured = row_of(k => untangled(a.at(k), b.at(k), turn.at(k)))
    for k in 0..lanes { magnitudes[lanes * i + k] = measured[k] }
  }
}

// Returns a bin's magnitude from its own point, that point's mirror image and its turn.
inline fn untangled(a: Point, b: Point, turn: Point) -> F32 {
  (odd_real, odd_imaginary) = (a.imaginary + b.imaginary, b.real - a.real)
  x = a.real + b.real + odd_real * turn.real - odd_imaginary * turn.imaginary
  y = a.imaginary - b.imaginary + odd_real * turn.imaginary + odd_imaginary * turn.real
  0.5 * (x * x + y * y).sqrt()
}

// Counts down from the first lane of `above`.
inline fn mirrored(below: Row, above: Row) -> Row {
  row_of(k => if k == 0 { above[0] } else { below[lanes - k] })
}
