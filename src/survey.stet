// Reads the level and flux of many bands from a stretch of a recording, with one FFT for each
// frame. The readings are exactly a FluxMeter's.
//
// Sixteen frames' magnitudes are transposed, so that each frame has a lane. A band's sums for all
// of them then take no longer than for one.

part proofs/survey

import ./fft { Points, origin }
import ./flux { Bins, Hop, band_at, hop_at, reading_at, squared_rise }
import ./rows { Row, lanes, product, row_of, sum, transposed, zeros }
import ./spectrum { Analyzer, FrameSize, magnitude }
import ./sums { added, folded, ordered_sum, quarter, running }

// A row of readings is for one frame and a bank of this many bands. It has each band's level, and
// then each band's flux.
pub const bank_size = lanes / 2

// The most frames that are read at a time.
pub const most_frames = 4 * lanes

// One bank's rows of readings.
pub type Readings = [Row; most_frames]

// Each band's `start` counts from the first magnitude that the analyzer writes.
type BinRange { start: Size, count: Size }

pub type Survey {
  analyzer: Analyzer,
  bands: List<BinRange>,
  pub readonly bins: ProofOnly<List<Bins>>,
}
  claim every band in @bands { band.start + band.count <= @analyzer.magnitude_count() }
  claim @bins.size == @bands.size and every i, band in @bands { @is_range_of(band, @bins[i]) }

// The 16-bit little-endian samples that some bytes hold.
pub spec fn decoded(bytes: [u8]) -> [i16] {
  opaque

  claim result.size == bytes.size / 2
  claim every i, sample in result { sample == i16.wrap(bytes.load_le16(2 * i)) }

  range_list(0, bytes.size / 2).map(i => i16.wrap(bytes.load_le16(2 * i)))
}

// Whether a row has a band's reading of the frame whose middle is `middle` samples in.
pub spec fn has_reading(
  row: Row,
  band: Int,
  samples: [i16],
  middle: Int,
  hop: Hop,
  bins: Bins,
) -> Bool {
  opaque

  k = band % bank_size
  reading = reading_at(samples, middle, hop, bins)
  k >= 0
    and identical(F64(row[k]), reading.level)
    and if reading.flux is some(flux) { identical(F64(row[bank_size + k]), flux) } else { true }
}

// Whether each band has its readings of the first `count` frames of some samples.
pub spec fn Survey.has_read(self, readings: [Readings], samples: [i16], count: Int) -> Bool {
  readings.size == @bank_count() and every band, bins in @bins {
    every frame in 0..min(count, most_frames) {
      has_reading(
        readings[band / bank_size][frame],
        band,
        samples,
        (frame + 1) * @hop(),
        @hop(),
        bins,
      )
    }
  }
}

// One bin in 16 frames.
type Column { magnitudes: Row, squared_rises: Row }

const silence = Column { magnitudes: zeros, squared_rises: zeros }

// The squares of the level and of the flux in 16 frames, or some of their terms.
type Sums { levels: Row, fluxes: Row }

const no_sums = Sums { levels: zeros, fluxes: zeros }

pub fn Survey.new(frame_size: FrameSize, bands: [Bins]) -> Survey {
  proved require every bins in bands { bins.last <= frame_size / 2 }

  claim result.hop() == frame_size / 2 and result.bank_count() == bands.size.ceil_div(bank_size)
  claim result.bins == bands

  first = bands.map(bins => bins.first).min() else 0
  analyzer = Analyzer(frame_size, first, bands.map(bins => bins.last).max() else 0)
  Survey {
    bands: bands.map(bins => BinRange {
      start: bins.first - first + analyzer.lead,
      count: bins.last - bins.first + 1,
    }),
    analyzer,
    bins: proof_only(bands),
  }
}

pub fn Survey.hop(self) -> Hop { @analyzer.frame_size / 2 }

pub fn Survey.bank_count(self) -> Size { @bands.size.ceil_div(bank_size) }

// Takes 16-bit little-endian samples, and writes each bank's readings of their first `most_frames`
// frames. The first two fluxes mean nothing, and nor do the rows that the samples don't reach.
pub simd fn Survey.read(self, bytes: [u8], edit readings: [Readings]) {
  require readings.size == @bank_count()

  claim @has_read(readings, decoded(bytes), bytes.size / 2 / @hop() - 1)

  (hop, state_size, width) = (@hop(), @analyzer.state_size(), @analyzer.magnitude_count())

  // Scratch space goes on the stack if it's small, since the cores would have to take turns at the
  // heap, and would pass its blocks between their caches.
  if hop <= 256 and state_size <= 24 and width <= 128 {
    var samples = [i16(0); 256], state = [origin; 24]
    var magnitudes = [F32(0); lanes * 128], columns = [silence; 128]
    @read_with(
      bytes,
      edit readings,
      edit samples[..hop],
      edit state[..state_size],
      edit magnitudes[..lanes * width],
      edit columns[..width],
    )
  } else {
    var samples = List.filled(hop, i16(0)), state = List.filled(state_size, origin)
    var magnitudes = List.filled(lanes * width, F32(0)), columns = List.filled(width, silence)
    @read_with(bytes, edit readings, edit samples, edit state, edit magnitudes, edit columns)
  }
}

simd fn Survey.read_with(
  self,
  bytes: [u8],
  edit readings: [Readings],
  edit samples: [i16],
  edit state: [Points],
  edit magnitudes: [F32],
  edit columns: [Column],
) {
  require readings.size == @bank_count()
  require samples.size == @hop(), state.size == @analyzer.state_size()
  require columns.size == @analyzer.magnitude_count(), magnitudes.size == lanes * columns.size

  spec sound = decoded(bytes)
  spec count = bytes.size / 2 / @hop() - 1

  claim @has_read(readings, sound, count)

  (hop_size, width) = (2 * samples.size, columns.size)
  if bytes.size < hop_size { return }

  decode(bytes, 0, edit samples)
  @analyzer.measure(samples, edit state, edit magnitudes[..width])
  for group in 0..most_frames / lanes {
    invariant lanes * group >= count
      or @analyzer.remembers(state, hop_at(sound, lanes * group * @hop(), @hop()))
    invariant group == 0 or @has_columns(columns, sound, lanes * (group - 1), count)
    invariant @has_read(readings, sound, min(lanes * group, count))

    if (lanes * group + 2) * hop_size > bytes.size { return }

    @measure_group(bytes, lanes * group, width, edit samples, edit state, edit magnitudes)
    spec before = columns
    next_columns(magnitudes, edit columns)
    prove @has_columns(columns, sound, lanes * group, count)
    @read_group(columns, group, proof_only(sound), proof_only(count), edit readings)
  }
}

// Measures the 16 frames from `first`, or as many of them as there are.
inline fn Survey.measure_group(
  self,
  bytes: [u8],
  first: Size,
  width: Size,
  edit samples: [i16],
  edit state: [Points],
  edit magnitudes: [F32],
) {
  require first < most_frames, samples.size == @hop(), state.size == @analyzer.state_size()
  require width == @analyzer.magnitude_count(), magnitudes.size == lanes * width

  spec sound = decoded(bytes)
  spec count = bytes.size / 2 / @hop() - 1

  proved require first < count and @analyzer.remembers(state, hop_at(sound, first * @hop(), @hop()))

  claim first + lanes >= count
    or @analyzer.remembers(state, hop_at(sound, (first + lanes) * @hop(), @hop()))
  claim every frame in 0..min(lanes, count - first) {
    @has_magnitudes(magnitudes.chunk(frame, width), sound, first + frame)
  }

  hop_size = 2 * samples.size
  for frame in 0..lanes {
    invariant first + frame <= count
      and @analyzer.remembers(state, hop_at(sound, (first + frame) * @hop(), @hop()))
    invariant every done in 0..frame {
      @has_magnitudes(magnitudes.chunk(done, width), sound, first + done)
    }

    at = (first + frame + 1) * hop_size
    if at + hop_size > bytes.size { break }

    decode(bytes, at, edit samples)
    @analyzer.measure(samples, edit state, edit magnitudes.chunk(frame, width))
    prove @has_magnitudes(magnitudes.chunk(frame, width), sound, first + frame)
  }
}

// Writes every bank's readings of a group of 16 frames.
inline fn Survey.read_group(
  self,
  columns: [Column],
  group: Size,
  sound: ProofOnly<List<i16>>,
  count: ProofOnly<Int>,
  edit readings: [Readings],
) {
  require group < most_frames / lanes, readings.size == @bank_count()
  proved require @has_columns(columns, sound, lanes * group, count)
    and @has_rises(columns, sound, lanes * group, count)
  proved require @has_read(readings, sound, lanes * group)

  claim @has_read(readings, sound, min(lanes * (group + 1), count))

  for bank in 0..@bank_count() {
    invariant every band, bins in @bins {
      every frame in 0..if band / bank_size < bank {
        min(lanes * (group + 1), count)
      } else {
        lanes * group
      } {
        has_reading(
          readings[band / bank_size][frame],
          band,
          sound,
          (frame + 1) * @hop(),
          @hop(),
          bins,
        )
      }
    }

    bands = @bands.chunk_up_to(bank, bank_size)
    read_bank(columns, bands, edit readings[bank].chunk(group, lanes))
    prove every band, bins in @bins {
      every frame in lanes * group..min(lanes * (group + 1), count) {
        if band / bank_size == bank {
          has_reading(readings[bank][frame], band, sound, (frame + 1) * @hop(), @hop(), bins)
        }
      }
    } by {
      sums_are_readings(
        self,
        columns,
        sound,
        lanes * group,
        count,
        band,
        frame - lanes * group,
        readings[bank][frame],
      )
    }
  }
}

inline fn decode(bytes: [u8], at: Size, edit samples: [i16]) {
  require at + 2 * samples.size <= bytes.size
  proved require at % 2 == 0

  claim samples == decoded(bytes)[at / 2..at / 2 + samples.size]

  // Another core has just written the bytes, so they're asked for well ahead.
  for line in 0..8 { bytes.prefetch(at + 4 * samples.size + 64 * line) }

  hop = bytes[at..at + 2 * samples.size]
  for i in 0..samples.size { samples[i] = i16.wrap(hop.load_le16(2 * i)) }
}

// Moves the columns on by 16 frames. `magnitudes` has each of those frames' bins in turn.
simd fn next_columns(magnitudes: [F32], edit columns: [Column]) {
  require magnitudes.size == lanes * columns.size
  proved require columns.size % lanes == 0

  claim every bin, column in columns {
    follows(column, (old columns)[bin], magnitudes, bin, columns.size)
  }

  width = columns.size
  for square in 0..width / lanes {
    var frames = [zeros; lanes]
    for frame in 0..lanes {
      invariant every done in 0..frame {
        every k in 0..lanes {
          identical(frames[done][k], magnitudes[done * width + lanes * square + k])
        }
      }

      row = magnitudes[frame * width + lanes * square..][..lanes]
      frames[frame] = row_of(k => row[k])
    }

    bins = transposed(frames)
    for bin, edit column in columns.chunk(square, lanes) { column = column.next(bins[bin]) }
  }
}

inline fn Column.next(self, now: Row) -> Column {
  before = row_of(k => if k < 2 { @magnitudes[k + lanes - 2] } else { now[k - 2] })
  Column { magnitudes: now, squared_rises: row_of(k => squared_rise(now[k], before[k])) }
}

simd fn read_bank(columns: [Column], bands: [BinRange], edit readings: [Row]) {
  require bands.size <= bank_size, readings.size == lanes
  proved require every band in bands { band.start + band.count <= columns.size }

  claim every i, band in bands {
    every frame in 0..lanes {
      has_sums(readings[frame], i, columns[band.start..band.start + band.count], frame)
    }
  }

  var totals = [zeros; lanes]
  for i, band in bands {
    invariant every j, done in bands[..i] {
      every k in 0..lanes {
        bins = columns[done.start..done.start + done.count]
        identical(totals[j][k], ordered_sum(terms_of(bins, k)).sqrt())
          and identical(totals[bank_size + j][k], ordered_sum(terms_of(bins, lanes + k)).sqrt())
      }
    }

    sums = total(columns[band.start..band.start + band.count])

    totals[i] = row_of(k => sums.levels[k].sqrt())
    totals[bank_size + i] = row_of(k => sums.fluxes[k].sqrt())
  }

  for frame, row in transposed(totals) { readings[frame] = row }
}

// Adds up the bins in `ordered_sum`'s order.
inline fn total(bins: [Column]) -> Sums {
  claim every k: Item { identical(result.item(k), ordered_sum(terms_of(bins, k))) }

  var sums = no_sums, done: Size = 0
  if bins.size >= 16 {
    var four = [no_sums; 4]
    for i in 0..4 { four[i] = total_of_every_fourth(bins, i) }

    sums = four[0].plus(four[2]).plus(four[1].plus(four[3]))
    done = bins.size / 4 * 4
  }

  spec start = sums
  for i, bin in bins[done..] {
    invariant every k: Item {
      identical(sums.item(k), added(start.item(k), terms_of(bins, k), done, 1, i))
    }

    sums = sums.plus(bin.terms())
  }

  sums
}

// Returns one of the last four running sums. Of the 32 that a long band starts with, it needs
// eight.
inline fn total_of_every_fourth(bins: [Column], first: Size) -> Sums {
  require bins.size >= 4, first < 4

  claim every k: Item { identical(result.item(k), quarter(terms_of(bins, k), first)) }

  count = bins.size / 4
  if count < 8 {
    var sums = bins[first].terms()
    for n in 1..count {
      invariant every k: Item {
        identical(sums.item(k), running(terms_of(bins, k), first, 4, n))
      }

      sums = sums.plus(bins[first + 4 * n].terms())
    }

    return sums
  }

  var eight = [no_sums; 8]
  for i in 0..8 { eight[i] = bins[first + 4 * i].terms() }
  for round in 1..count / 8 {
    invariant every i in 0..8 {
      every k: Item {
        identical(eight[i].item(k), running(terms_of(bins, k), first + 4 * i, 32, round))
      }
    }

    for i in 0..8 {
      eight[i] = eight[i].plus(bins[first + 4 * (8 * round + i)].terms())
    }
  }

  fold(edit eight, 4, bins, first)
  fold(edit eight, 2, bins, first)
  fold(edit eight, 1, bins, first)
  eight[0]
}

inline fn fold(edit sums: [Sums; 8], width: Size, bins: [Column], first: Size) {
  require width is 1 | 2 | 4, first < 4
  proved require are_folded(sums, 2 * width, bins, first)

  claim are_folded(sums, width, bins, first)

  for i in 0..width { sums[i] = sums[i].plus(sums[width + i]) }

  at = bins.size - bins.size % (8 * width)
  if at + 4 * width <= bins.size {
    for i in 0..width { sums[i] = sums[i].plus(bins[at + first + 4 * i].terms()) }
  }
}

inline fn Column.terms(self) -> Sums {
  Sums { levels: product(@magnitudes, @magnitudes), fluxes: @squared_rises }
}

inline fn Sums.plus(self, other: Sums) -> Sums {
  claim every k: Item { identical(result.item(k), @item(k) + other.item(k)) }

  Sums { levels: sum(@levels, other.levels), fluxes: sum(@fluxes, other.fluxes) }
}
