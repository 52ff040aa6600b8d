// A complex FFT, with 16 consecutive points in each row.
//
// It's radix 2 with decimation in frequency, and rounds exactly as the textbook one does. A higher
// radix or a fused multiply-add would change the last bits, and with them the odd onset.
//
// A square of 16 rows, which is a frame at 25,601 to 51,200 samples a second, just fits in the
// registers, and has a version of its own.

part proofs/fft

import math { tau }
import ./rows { Lane, Row, dealt, difference, flipped, lanes, product, sum, zeros, zipped }

// Sixteen complex numbers.
pub data Points { real: Row, imaginary: Row }

pub data Point { real: F32, imaginary: F32 }

pub inline fn Points.at(self, k: Lane) -> Point {
  Point { real: @real[k], imaginary: @imaginary[k] }
}

pub const origin = Points { real: zeros, imaginary: zeros }

// Returns turns of `count(k)` steps clockwise in each lane k, where `steps` make a circle.
pub fn turns_by(steps: Size, count: fn(Lane) -> Int) -> Points {
  var turns = origin
  for k in 0..lanes {
    angle = -tau * F64(count(k)) / F64(steps)
    (turns.real[k], turns.imaginary[k]) = (F32(angle.cos()), F32(angle.sin()))
  }

  turns
}

// One stage of `transform`. It writes `run` sums and `run` differences in turn.
pub data Stage { run: Size, turns: List<Points> } where run is 1 | 2 | 4 | 8 or run >= lanes

// Whether the stage's runs fill that many rows exactly.
pub spec fn Stage.fits(self, row_count: Int) -> Bool {
  2 * @turns.size == row_count and (@run < lanes or @turns.size % (@run / lanes) == 0)
}

pub fn stages_for(row_count: u16) -> List<Stage> {
  proved require row_count >= 2 and row_count.is_power_of_two()
  claim every stage in result { stage.fits(row_count) }

  point_count = lanes * Int(row_count)
  var stages = List<Stage>(), run = 1
  while run < point_count {
    invariant run.is_power_of_two()

    proof if run >= lanes { smaller_power_divides(u16(run / lanes), row_count / 2) }
    turns = List.filled_by(
      row_count / 2,
      row => turns_by(point_count, k => (lanes * row + k) / run * run),
    )
    stages.push(Stage { run, turns })
    run *= 2
  }

  stages
}

// Transforms any power of two of rows, from 2 up, and uses `points` as scratch. This is Stockham's
// form, in which every stage combines the two halves and the result comes out in order.
pub simd fn transform(edit points: [Points], stages: [Stage], edit spectrum: [Points]) {
  require spectrum.size == points.size
  proved require every stage in stages { stage.fits(points.size) }

  claim identical(spectrum, transformed(old points, stages))

  // The stages go back and forth, and the last has to write the spectrum.
  if stages.size % 2 == 0 {
    for i, row in points { spectrum[i] = row }
  }

  for number, stage in stages {
    invariant identical(
      if (stages.size - number) % 2 == 1 { points } else { spectrum },
      transformed(old points, stages[..number]),
    )

    if (stages.size - number) % 2 == 1 {
      do_stage(points, stage.run, stage.turns, edit spectrum)
    } else {
      do_stage(spectrum, stage.run, stage.turns, edit points)
    }
  }
}

simd fn do_stage(from: [Points], run: Size, turns: [Points], edit to: [Points]) {
  require from.size == 2 * turns.size, to.size == from.size
  require run is 1 | 2 | 4 | 8 or run >= lanes
  proved require run < lanes or turns.size % (run / lanes) == 0

  claim identical(to, staged(from, run, turns))

  match run {
    1 => stage_within_rows(from, 1, turns, edit to)
    2 => stage_within_rows(from, 2, turns, edit to)
    4 => stage_within_rows(from, 4, turns, edit to)
    8 => stage_within_rows(from, 8, turns, edit to)
    else => {
      rows = run / lanes
      var start: Size = 0
      while start + rows <= turns.size {
        for i in start..start + rows {
          invariant every row in 0..start + i {
            identical(to[row], staged_row(from, run, turns, row))
          }

          invariant every row in 2 * start + rows..start + rows + i {
            identical(to[row], staged_row(from, run, turns, row))
          }

          proof runs_of(start, rows, i)
          (to[start + i], to[start + rows + i]) =
            butterfly(from[i], from[turns.size + i], turns[start])
        }

        start += rows
      }
    }
  }
}

inline fn stage_within_rows(from: [Points], run: Size, turns: [Points], edit to: [Points]) {
  require from.size == 2 * turns.size, to.size == from.size, run is 1 | 2 | 4 | 8

  claim identical(to, staged(from, run, turns))

  for i, turn in turns {
    invariant every row in 0..2 * i { identical(to[row], staged_row(from, run, turns, row)) }

    (sums, differences) = butterfly(from[i], from[turns.size + i], turn)
    (to[2 * i], to[2 * i + 1]) = zipped_points(sums, differences, run)
  }
}

inline fn zipped_points(a: Points, b: Points, run: Size) -> (Points, Points) {
  require run is 1 | 2 | 4 | 8

  real = zipped(a.real, b.real, run)
  imaginary = zipped(a.imaginary, b.imaginary, run)
  (Points { real: real.0, imaginary: imaginary.0 }, Points { real: real.1, imaginary: imaginary.1 })
}

// In a square, the stage that combines rows which are `distance` apart has the turns in
// `distance..2 * distance`.
const square_turns = [origin] + [1, 2, 4, 8].flat_map(
  distance => List.filled_by(distance, i => turns_by(32 * distance, k => lanes * i + k))
)

const sixteenths = turns_by(16, k => k)

// Transforms a square of 256 points from its four quartets, nearly all in registers. It writes row
// i of `spectrum` only if bit i % 8 of `wanted` is set.
//
// The early stages combine whole rows. The last four would combine a row's own lanes, so the rows
// are transposed first, in the order that undoes the FFT's reversal of bits.
pub inline fn finish_square(quartets: [[Points; 4]; 4], wanted: u8, edit spectrum: [Points]) {
  require spectrum.size == 16

  claim every row in 0..16 {
    if is_wanted(row, wanted) { identical(spectrum[row], square_row(quartets, row)) }
  }

  finish(nearly_finished(halfway_of(quartets)), wanted, edit spectrum)
}

// Does the first two stages for rows i, i + 4, i + 8 and i + 12.
pub inline fn quartet(p: Points, q: Points, r: Points, s: Points, i: Size) -> [Points; 4] {
  require i < 4

  (a, c) = butterfly(p, r, square_turns[8 + i])
  (b, d) = butterfly(q, s, square_turns[12 + i])
  (e, f) = butterfly(a, b, square_turns[4 + i])
  (g, h) = butterfly(c, d, square_turns[4 + i])
  [e, f, g, h]
}

// Does the next two stages, and half of the transposition.
inline fn halfway_of(quartets: [[Points; 4]; 4]) -> [Points; 16] {
  var halfway = [origin; 16]
  for i in 0..4 {
    (a, c) = butterfly(quartets[0][i], quartets[2][i], square_turns[2])
    (b, d) = butterfly(quartets[1][i], quartets[3][i], square_turns[3])
    (e, f) = butterfly(a, b, square_turns[1])
    (g, h) = butterfly(c, d, square_turns[1])
    deal(e, f, g, h, i, edit halfway)
  }

  halfway
}

// Begins to transpose one quarter of a square.
inline fn deal(a: Points, b: Points, c: Points, d: Points, quarter: Size, edit to: [Points; 16]) {
  require quarter < 4

  real = dealt(a.real, c.real, b.real, d.real)
  imaginary = dealt(a.imaginary, c.imaginary, b.imaginary, d.imaginary)
  for i in 0..4 {
    to[4 * i + quarter] = Points { real: real[i], imaginary: imaginary[i] }
  }
}

// Completes the transposition, and does two more stages.
inline fn nearly_finished(halfway: [Points; 16]) -> [Points; 16] {
  var points = [origin; 16]
  for i in 0..4 {
    (p, q, r, s) = (halfway[4 * i], halfway[4 * i + 2], halfway[4 * i + 1], halfway[4 * i + 3])
    real = flipped(p.real, q.real, r.real, s.real)
    imaginary = flipped(p.imaginary, q.imaginary, r.imaginary, s.imaginary)
    (a, c) = even_butterfly(
      Points { real: real[0], imaginary: imaginary[0] },
      Points { real: real[2], imaginary: imaginary[2] },
      i,
    )
    (b, d) = even_butterfly(
      Points { real: real[1], imaginary: imaginary[1] },
      Points { real: real[3], imaginary: imaginary[3] },
      4 + i,
    )
    (points[i], points[i + 8]) = even_butterfly(a, b, 2 * i)
    (points[i + 4], points[i + 12]) = even_butterfly(c, d, 2 * i)
  }

  points
}

// Whether `transform_square` writes a row.
pub spec fn is_wanted(row: Lane, wanted: u8) -> Bool { (wanted >> (row % 8)) & 1 != 0 }

// Does the last two stages for the wanted rows.
inline fn finish(points: [Points; 16], wanted: u8, edit spectrum: [Points]) {
  require spectrum.size == 16

  claim every row in 0..8 {
    if is_wanted(row, wanted) {
      identical((spectrum[row], spectrum[row + 8]), last_pair(points, row))
    }
  }

  for i in 0..4 {
    invariant every row in 0..8 {
      if row % 4 < i and is_wanted(row, wanted) {
        identical((spectrum[row], spectrum[row + 8]), last_pair(points, row))
      }
    }

    if (wanted >> i) & 1 != 0 { (spectrum[i], spectrum[i + 8]) = last_pair(points, i) }
    if (wanted >> (i + 4)) & 1 != 0 {
      (spectrum[i + 4], spectrum[i + 12]) = last_pair(points, i + 4)
    }
  }
}

// Returns a row of the spectrum's first half, and the same row of its second.
inline fn last_pair(points: [Points; 16], row: Size) -> (Points, Points) {
  require row < 8

  at = 4 * (row % 4)
  (a, b, c, d) = (points[at], points[at + 1], points[at + 2], points[at + 3])
  if row < 4 {
    even_butterfly(a.plus(c), b.plus(d), 0)
  } else {
    even_butterfly(a.minus(c), b.minus(d).turned(4), 0)
  }
}

inline fn butterfly(a: Points, b: Points, turns: Points) -> (Points, Points) {
  (a.plus(b), a.minus(b).times(turns))
}

// A butterfly that turns every lane alike.
inline fn even_butterfly(a: Points, b: Points, steps: Lane) -> (Points, Points) {
  (a.plus(b), a.minus(b).turned(steps))
}

// Turns every point clockwise by a number of sixteenths. The shortcuts here round no differently.
// A quarter turn has none, since its cosine isn't quite 0.
inline fn Points.turned(self, steps: Lane) -> Points {
  if steps == 0 { return self }

  (cosine, sine) = (sixteenths.real[steps], sixteenths.imaginary[steps])
  if steps != 2 and steps != 6 {
    return @times(Points { real: [cosine; lanes], imaginary: [sine; lanes] })
  }

  (x, y) = (product(@real, [cosine; lanes]), product(@imaginary, [cosine; lanes]))
  if steps == 2 {
    Points { real: sum(x, y), imaginary: difference(y, x) }
  } else {
    Points { real: difference(x, y), imaginary: sum(x, y) }
  }
}

inline fn Points.plus(self, other: Points) -> Points {
  Points { real: sum(@real, other.real), imaginary: sum(@imaginary, other.imaginary) }
}

inline fn Points.minus(self, other: Points) -> Points {
  Points { real: difference(@real, other.real), imaginary: difference(@imaginary, other.imaginary) }
}

inline fn Points.times(self, other: Points) -> Points {
  Points {
    real: difference(product(@real, other.real), product(@imaginary, other.imaginary)),
    imaginary: sum(product(@real, other.imaginary), product(@imaginary, other.real)),
  }
}
