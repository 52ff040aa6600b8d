// Reads the level and flux of many bands from a stretch of a recording, with one FFT for each
// frame. The readings are exactly a FluxMeter's.
//
// Sixteen frames' magnitudes are transposed, so that each frame has a lane. A band's sums for all
// of them then take no longer than for one.

import ./fft { Points, origin }
import ./flux { Bins, squared_rise }
import ./rows { Row, lanes, product, row_of, sum, transpose, zeros }
import ./spectrum { Analyzer, FrameSize }
import ./sums { added, folded, ordered_sum, quarter, running }

// A row of readings is for one frame and a bank of this many bands. It has each band's level, and
// then each band's flux.
pub const bank_size = lanes / 2

// The most frames that are read at a time.
pub const most_frames = 4 * lanes

// One bank's rows of readings.
pub type Readings = [Row; most_frames]

// Each band's `start` counts from the first magnitude that the analyzer writes.
type Span { start: Size, count: Size }

pub type Survey { analyzer: Analyzer, bands: List<Span> }
  claim every band in @bands { band.start + band.count <= @analyzer.magnitude_count() }

// One bin in 16 frames.
type Column { magnitudes: Row, squared_rises: Row }

const silence = Column { magnitudes: zeros, squared_rises: zeros }

// The squares of the level and of the flux in 16 frames, or some of their terms.
type Sums { levels: Row, fluxes: Row }

const no_sums = Sums { levels: zeros, fluxes: zeros }

pub fn Survey.new(frame_size: FrameSize, bands: [Bins]) -> Survey {
  proved require every bins in bands { bins.last <= frame_size / 2 }

  claim result.hop() == frame_size / 2 and result.bank_count() == bands.size.ceil_div(bank_size)

  first = bands.map(bins => bins.first).min() else 0
  analyzer = Analyzer(frame_size, first, bands.map(bins => bins.last).max() else 0)
  Survey {
    bands: bands.map(bins => Span {
      start: bins.first - first + analyzer.lead,
      count: bins.last - bins.first + 1,
    }),
    analyzer,
  }
}

pub fn Survey.hop(self) -> Size { @analyzer.frame_size / 2 }

pub fn Survey.bank_count(self) -> Size { @bands.size.ceil_div(bank_size) }

// Takes 16-bit little-endian samples, and writes each bank's readings of their first `most_frames`
// frames. The first two fluxes mean nothing, and nor do the rows that the samples don't reach.
pub simd fn Survey.read(self, bytes: [u8], edit readings: [Readings]) {
  require readings.size == @bank_count()

  (hop, state_size, width) = (@hop(), @analyzer.state_size(), @analyzer.magnitude_count())

  // Scratch space goes on the stack if it's small, since the cores would have to take turns at the
  // heap, and would pass its blocks between their caches.
  if hop <= 256 and state_size <= 24 and width <= 128 {
    var samples = [i16(0); 256], state = [origin; 24]
    var magnitudes = [F32(0); lanes * 128], columns = [silence; 128]
    @read_with(
      bytes,
      edit readings,
      edit samples[..hop],
      edit state[..state_size],
      edit magnitudes[..lanes * width],
      edit columns[..width],
    )
  } else {
    var samples = List.filled(hop, i16(0)), state = List.filled(state_size, origin)
    var magnitudes = List.filled(lanes * width, F32(0)), columns = List.filled(width, silence)
    @read_with(bytes, edit readings, edit samples, edit state, edit magnitudes, edit columns)
  }
}

simd fn Survey.read_with(
  self,
  bytes: [u8],
  edit readings: [Readings],
  edit samples: [i16],
  edit state: [Points],
  edit magnitudes: [F32],
  edit columns: [Column],
) {
  require readings.size == @bank_count()
  require samples.size == @hop(), state.size == @analyzer.state_size()
  require columns.size == @analyzer.magnitude_count(), magnitudes.size == lanes * columns.size

  (hop_size, width) = (2 * samples.size, columns.size)
  if bytes.size < hop_size { return }

  decode(bytes, 0, edit samples)
  @analyzer.measure(samples, edit state, edit magnitudes[..width])
  var at = hop_size
  for group in 0..most_frames / lanes {
    if at + hop_size > bytes.size { return }

    for frame in 0..lanes {
      if at + hop_size > bytes.size { break }

      decode(bytes, at, edit samples)
      @analyzer.measure(samples, edit state, edit magnitudes.chunk(frame, width))
      at += hop_size
    }

    next_columns(magnitudes, edit columns)
    for bank in 0..@bank_count() {
      bands = @bands.chunk_up_to(bank, bank_size)
      read_bank(columns, bands, edit readings[bank].chunk(group, lanes))
    }
  }
}

inline fn decode(bytes: [u8], at: Size, edit samples: [i16]) {
  require at + 2 * samples.size <= bytes.size

  // Another core has just written the bytes, so they're asked for well ahead.
  for line in 0..8 { bytes.prefetch(at + 4 * samples.size + 64 * line) }

  hop = bytes[at..at + 2 * samples.size]
  for i in 0..samples.size { samples[i] = i16.wrap(hop.load_le16(2 * i)) }
}

// Moves the columns on by 16 frames. `magnitudes` has each of those frames' bins in turn.
simd fn next_columns(magnitudes: [F32], edit columns: [Column]) {
  require magnitudes.size == lanes * columns.size

  width = columns.size
  for square in 0..width / lanes {
    edit part = columns.chunk(square, lanes)
    transpose(
      frame => {
        row = magnitudes[frame * width + lanes * square..][..lanes]
        row_of(k => row[k])
      },
      (bin, now) => {
        last = part[bin].magnitudes
        before = row_of(k => if k < 2 { last[k + lanes - 2] } else { now[k - 2] })
        part[bin] = Column {
          magnitudes: now,
          squared_rises: row_of(k => squared_rise(now[k], before[k])),
        }
      },
    )
  }
}

simd fn read_bank(columns: [Column], bands: [Span], edit readings: [Row]) {
  require bands.size <= bank_size, readings.size == lanes
  proved require every band in bands { band.start + band.count <= columns.size }

  var totals = [zeros; lanes]
  for i, band in bands {
    sums = total(columns[band.start..band.start + band.count])
    totals[i] = row_of(k => sums.levels[k].sqrt())
    totals[bank_size + i] = row_of(k => sums.fluxes[k].sqrt())
  }

  transpose(i => totals[i], (frame, row) => { readings[frame] = row })
}

// Numbers the 32 sums: the levels', and then the fluxes'.
type Item = Int where 0 <= it < 2 * lanes

spec fn Sums.item(self, k: Item) -> F32 {
  if k < lanes { @levels[k] } else { @fluxes[k - lanes] }
}

spec fn terms_of(bins: [Column], k: Item) -> [F32] { bins.map(bin => bin.terms().item(k)) }

inline fn total(bins: [Column]) -> Sums {
  claim every k: Item { identical(result.item(k), ordered_sum(terms_of(bins, k))) }

  var sums = no_sums, done: Size = 0
  if bins.size >= 16 {
    var four = [no_sums; 4]
    for i in 0..4 { four[i] = total_of_every_fourth(bins, i) }

    sums = four[0].plus(four[2]).plus(four[1].plus(four[3]))
    done = bins.size / 4 * 4
  }

  spec start = sums
  for i, bin in bins[done..] {
    invariant every k: Item {
      identical(sums.item(k), added(start.item(k), terms_of(bins, k), done, 1, i))
    }

    sums = sums.plus(bin.terms())
  }

  sums
}

// Returns one of the last four running sums. Of the 32 that a long band starts with, it needs
// eight.
inline fn total_of_every_fourth(bins: [Column], first: Size) -> Sums {
  require bins.size >= 4, first < 4

  claim every k: Item { identical(result.item(k), quarter(terms_of(bins, k), first)) }

  count = bins.size / 4
  if count < 8 {
    var sums = bins[first].terms()
    for n in 1..count {
      invariant every k: Item {
        identical(sums.item(k), running(terms_of(bins, k), first, 4, n))
      }

      sums = sums.plus(bins[first + 4 * n].terms())
    }

    return sums
  }

  var eight = [no_sums; 8]
  for i in 0..8 { eight[i] = bins[first + 4 * i].terms() }
  for round in 1..count / 8 {
    invariant every i in 0..8 {
      every k: Item {
        identical(eight[i].item(k), running(terms_of(bins, k), first + 4 * i, 32, round))
      }
    }

    for i in 0..8 {
      eight[i] = eight[i].plus(bins[first + 4 * (8 * round + i)].terms())
    }
  }

  fold(edit eight, 4, bins, first)
  fold(edit eight, 2, bins, first)
  fold(edit eight, 1, bins, first)
  eight[0]
}

spec fn are_folded(sums: [Sums; 8], width: Int, bins: [Column], first: Int) -> Bool {
  width <= 8 and every i in 0..width {
    every k: Item {
      identical(sums[i].item(k), folded(terms_of(bins, k), first + 4 * i, 4 * width))
    }
  }
}

inline fn fold(edit sums: [Sums; 8], width: Size, bins: [Column], first: Size) {
  require width is 1 | 2 | 4, first < 4
  proved require are_folded(sums, 2 * width, bins, first)

  claim are_folded(sums, width, bins, first)

  for i in 0..width { sums[i] = sums[i].plus(sums[width + i]) }

  at = bins.size - bins.size % (8 * width)
  if at + 4 * width <= bins.size {
    for i in 0..width { sums[i] = sums[i].plus(bins[at + first + 4 * i].terms()) }
  }
}

inline fn Column.terms(self) -> Sums {
  Sums { levels: product(@magnitudes, @magnitudes), fluxes: @squared_rises }
}

inline fn Sums.plus(self, other: Sums) -> Sums {
  claim every k: Item { identical(result.item(k), @item(k) + other.item(k)) }

  Sums { levels: sum(@levels, other.levels), fluxes: sum(@fluxes, other.fluxes) }
}
