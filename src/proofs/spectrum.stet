// What each step of `measure` works out, with no state and no scratch space.

part of spectrum

// The spectrum of a frame, from the rows of its samples.
spec fn spectrum_of(rows: [Points], size: FrameSize) -> [Points] {
  opaque

  require rows.size == row_count_for(size)

  claim result.size == rows.size

  points = windowed_rows(rows, window_for(size))
  if size == 2 * square_hop {
    range_list(0, 16).map(row => fft.square_row(fft.quartets_of(points), row))
  } else {
    fft.transformed(points, stages_for(size))
  }
}

spec fn windowed_rows(rows: [Points], window: [Points]) -> [Points] {
  require rows.size == window.size

  range_list(0, rows.size).map(i => windowed(rows[i], window[i]))
}

spec fn rows_in(hop: [i16]) -> [Points] {
  require hop.size is 8 | 16 or shortest_hop <= hop.size <= 8_192

  claim result.size == max(hop.size / 32, 1)

  if hop.size < shortest_hop { return [points_in(spread_of(hop), 0)] }
  range_list(0, hop.size / 32).map(row => points_in(hop, row))
}

spec fn spread_of(hop: [i16]) -> [i16] {
  require hop.size is 8 | 16

  step = 2 * shortest_hop / hop.size
  range_list(0, shortest_hop).map(k => if k % step < 2 { hop[k / step * 2 + k % 2] } else { 0 })
}

spec fn untangled_bin(spectrum: [Points], turns: Points, bin: Int) -> F32 {
  require 0 <= bin <= lanes * spectrum.size, spectrum.size > 0

  count = lanes * spectrum.size
  (own, mirror) = if bin == 0 or bin == count { (0, 0) } else { (bin, count - bin) }
  untangled(
    spectrum[own / lanes].at(own % lanes),
    spectrum[mirror / lanes].at(mirror % lanes),
    turns.at(bin % lanes),
  )
}

spec fn Analyzer.last_hop_in(self, state: [Points]) -> [Points] {
  require state.size == @state_size()

  state[@window.size..@window.size + @window.size / 2]
}

// Whether a square's FFT writes both of the rows that a bin is made from.
spec fn reads_wanted_rows(bin: Int, wanted: u8) -> Bool {
  bin >= 0
    and fft.is_wanted(bin / lanes % 16, wanted)
    and fft.is_wanted((256 - bin % 256) / lanes % 16, wanted)
}

// Whether a spectrum is right in the rows that were asked for. Only a square leaves any out.
spec fn has_wanted_rows(part: [Points], whole: [Points], wanted: u8) -> Bool {
  part.size == whole.size and every row in 0..whole.size {
    if whole.size != 16 or fft.is_wanted(row, wanted) { identical(part[row], whole[row]) }
  }
}

proof fn wanted_rows_suffice(
  earlier: [i16],
  later: [i16],
  size: FrameSize,
  part: [Points],
  wanted: u8,
  bin: Int,
) {
  require 2 * earlier.size == size, 2 * later.size == size, 0 <= bin <= later.size
  require has_wanted_rows(part, spectrum_of(rows_in(earlier) + rows_in(later), size), wanted)
  require reads_wanted_rows(bin, wanted)

  claim identical(
    untangled_bin(part, turns_for(size, bin / lanes), bin),
    magnitude(earlier, later, bin),
  )

  unfold magnitude(earlier, later, bin)
}
