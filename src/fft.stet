// A complex FFT, with 16 consecutive points in each row.
//
// It's radix 2 with decimation in frequency, and rounds exactly as the textbook one does. A higher
// radix or a fused multiply-add would change the last bits, and with them the odd onset.
//
// The early stages combine whole rows. The last four would combine a row's own lanes, so the rows
// are transposed first, in the order that undoes the FFT's reversal of bits.

import math { tau }
import ./rows { Lane, Row, dealt, difference, flipped, lanes, product, row_of, sum, zeros }

// Sixteen complex numbers.
pub data Points { real: Row, imaginary: Row }

pub const origin = Points { real: zeros, imaginary: zeros }

// Returns the turns by `first..first + 16` steps clockwise, where `steps` make a circle.
pub fn turns_from(first: Size, steps: Size) -> Points {
  var turns = origin
  for k in 0..lanes {
    angle = -tau * F64(first + k) / F64(steps)
    (turns.real[k], turns.imaginary[k]) = (F32(angle.cos()), F32(angle.sin()))
  }

  turns
}

// Returns the twiddle factors for an FFT of this many rows. The stage that combines rows which are
// `span` apart has those in `span..2 * span`.
pub fn stage_turns(row_count: Size) -> List<Points> {
  claim result.size == row_count

  var turns = List.filled(row_count, origin), span = 1
  while 2 * span <= row_count {
    for i in 0..span { turns[span + i] = turns_from(lanes * i, 2 * lanes * span) }
    span *= 2
  }

  turns
}

const square_turns = stage_turns(16)
const sixteenths = turns_from(0, 16)

// Transforms a square of 256 points, nearly all in registers. It takes row i from `point(i)`, and
// writes row i of `spectrum` only if bit i % 8 of `wanted` is set.
pub inline fn transform_square(point: fn(Lane) -> Points, wanted: u8, edit spectrum: [Points]) {
  require spectrum.size == 16

  var points = [origin; 16], halfway = [origin; 16]
  for i in 0..4 {
    (a, c) = butterfly(point(i), point(i + 8), square_turns[8 + i])
    (b, d) = butterfly(point(i + 4), point(i + 12), square_turns[12 + i])
    (points[i], points[i + 4]) = butterfly(a, b, square_turns[4 + i])
    (points[i + 8], points[i + 12]) = butterfly(c, d, square_turns[4 + i])
  }

  for i in 0..4 {
    (a, c) = butterfly(points[4 * i], points[4 * i + 2], square_turns[2])
    (b, d) = butterfly(points[4 * i + 1], points[4 * i + 3], square_turns[3])
    (e, f) = butterfly(a, b, square_turns[1])
    (g, h) = butterfly(c, d, square_turns[1])
    deal(e, f, g, h, i, edit halfway)
  }

  finish(halfway, wanted, (i, row) => { spectrum[i] = row })
}

// Transforms any power of two of rows, from 16 up. It uses `points` as scratch.
pub simd fn transform(edit points: [Points], turns: [Points], edit spectrum: [Points]) {
  require turns.size == points.size, spectrum.size == points.size

  var span = points.size / 2
  while span > 0 {
    var start: Size = 0
    while start + 2 * span <= points.size {
      for i in 0..span {
        (a, b) = (start + i, start + span + i)
        (points[a], points[b]) = butterfly(points[a], points[b], turns[span + i])
      }

      start += 2 * span
    }

    span /= 2
  }

  // The rows of one square of the spectrum are `step` apart, both before and after.
  step = points.size / 16
  for square in 0..step {
    first = with_bits_reversed(square, step)
    var halfway = [origin; 16]
    for i in 0..4 {
      at = first + 4 * i * step
      deal(
        points[at],
        points[at + step],
        points[at + 2 * step],
        points[at + 3 * step],
        i,
        edit halfway,
      )
    }

    finish(halfway, 0xff, (i, row) => { spectrum[square + i * step] = row })
  }
}

// Begins to transpose one quarter of a square.
inline fn deal(a: Points, b: Points, c: Points, d: Points, quarter: Size, edit to: [Points; 16]) {
  require quarter < 4

  real = dealt(a.real, c.real, b.real, d.real)
  imaginary = dealt(a.imaginary, c.imaginary, b.imaginary, d.imaginary)
  for i in 0..4 {
    to[4 * i + quarter] = Points { real: real[i], imaginary: imaginary[i] }
  }
}

// Completes the transposition, does the last four stages, and passes each wanted row to `put`.
inline fn finish(halfway: [Points; 16], wanted: u8, put: fn(Lane, Points)) {
  var points = [origin; 16]
  for i in 0..4 {
    (p, q, r, s) = (halfway[4 * i], halfway[4 * i + 2], halfway[4 * i + 1], halfway[4 * i + 3])
    real = flipped(p.real, q.real, r.real, s.real)
    imaginary = flipped(p.imaginary, q.imaginary, r.imaginary, s.imaginary)
    (a, c) = even_butterfly(
      Points { real: real[0], imaginary: imaginary[0] },
      Points { real: real[2], imaginary: imaginary[2] },
      i,
    )
    (b, d) = even_butterfly(
      Points { real: real[1], imaginary: imaginary[1] },
      Points { real: real[3], imaginary: imaginary[3] },
      4 + i,
    )
    (points[i], points[i + 8]) = even_butterfly(a, b, 2 * i)
    (points[i + 4], points[i + 12]) = even_butterfly(c, d, 2 * i)
  }

  for i in 0..4 {
    (a, b, c, d) = (points[4 * i], points[4 * i + 1], points[4 * i + 2], points[4 * i + 3])
    if (wanted >> i) & 1 != 0 {
      (sums, differences) = even_butterfly(a.plus(c), b.plus(d), 0)
      put(i, sums)
      put(i + 8, differences)
    }

    if (wanted >> (i + 4)) & 1 != 0 {
      (sums, differences) = even_butterfly(a.minus(c), b.minus(d).turned(4), 0)
      put(i + 4, sums)
      put(i + 12, differences)
    }
  }
}

inline fn butterfly(a: Points, b: Points, turns: Points) -> (Points, Points) {
  (a.plus(b), a.minus(b).times(turns))
}

// A butterfly that turns every lane alike.
inline fn even_butterfly(a: Points, b: Points, steps: Lane) -> (Points, Points) {
  (a.plus(b), a.minus(b).turned(steps))
}

// Turns every point clockwise by a number of sixteenths. The shortcuts here round no differently.
// A quarter turn has none, since its cosine isn't quite 0.
inline fn Points.turned(self, steps: Lane) -> Points {
  if steps == 0 { return self }

  (cosine, sine) = (sixteenths.real[steps], sixteenths.imaginary[steps])
  if steps != 2 and steps != 6 {
    return @times(Points { real: [cosine; lanes], imaginary: [sine; lanes] })
  }

  (x, y) = (product(@real, [cosine; lanes]), product(@imaginary, [cosine; lanes]))
  if steps == 2 {
    Points { real: sum(x, y), imaginary: difference(y, x) }
  } else {
    Points { real: difference(x, y), imaginary: sum(x, y) }
  }
}

inline fn Points.plus(self, other: Points) -> Points {
  Points { real: sum(@real, other.real), imaginary: sum(@imaginary, other.imaginary) }
}

inline fn Points.minus(self, other: Points) -> Points {
  Points { real: difference(@real, other.real), imaginary: difference(@imaginary, other.imaginary) }
}

inline fn Points.times(self, other: Points) -> Points {
  Points {
    real: difference(product(@real, other.real), product(@imaginary, other.imaginary)),
    imaginary: sum(product(@real, other.imaginary), product(@imaginary, other.real)),
  }
}

fn with_bits_reversed(index: Size, count: Size) -> Size {
  require count > 0

  claim result < count

  var position = 0, rest = index, span = count
  while span > 1 {
    span /= 2
    if rest % 2 == 1 { position += span }
    rest /= 2
  }

  position
}
