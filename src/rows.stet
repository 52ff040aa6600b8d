// Sixteen numbers side by side, each in its own lane. In a `simd fn` a row stays in vector
// registers, and each function here is an instruction or a few.

pub const lanes = 16

pub type Lane = Int where 0 <= it < lanes
pub type Row = [F32; lanes]

pub const zeros: Row = [0.0; lanes]

// Returns the row that has `f(k)` in lane k.
pub inline fn row_of(f: pure fn(Lane) -> F32) -> Row {
  claim every k in 0..lanes { identical(result[k], f(k)) }

  var row = zeros
  for k in 0..lanes { row[k] = f(k) }
  row
}

pub inline fn sum(a: Row, b: Row) -> Row { row_of(k => a[k] + b[k]) }
pub inline fn difference(a: Row, b: Row) -> Row { row_of(k => a[k] - b[k]) }
pub inline fn product(a: Row, b: Row) -> Row { row_of(k => a[k] * b[k]) }

// Takes `run` lanes from each row in turn.
pub inline fn zipped(a: Row, b: Row, run: Size) -> (Row, Row) {
  require run is 1 | 2 | 4 | 8

  var low = zeros, high = zeros
  for k in 0..lanes {
    from = k / (2 * run) * run + k % run
    low[k] = if k / run % 2 == 0 { a[from] } else { b[from] }
    high[k] = if k / run % 2 == 0 { a[8 + from] } else { b[8 + from] }
  }

  (low, high)
}

// Returns the columns of a square of 16 rows.
pub inline fn transposed(rows: [Row; lanes]) -> [Row; lanes] {
  claim every i in 0..lanes {
    every k in 0..lanes { identical(result[i][k], rows[k][i]) }
  }

  var halfway = [[zeros; 4]; 4], columns = [zeros; lanes]
  for i in 0..4 {
    halfway[i] = dealt(rows[i], rows[i + 4], rows[i + 8], rows[i + 12])
  }

  for i in 0..4 {
    invariant every done in 0..lanes {
      every k in 0..lanes {
        if done % 4 < i { identical(columns[done][k], rows[k][done]) }
      }
    }

    four = flipped(halfway[0][i], halfway[1][i], halfway[2][i], halfway[3][i])
    for j in 0..4 { columns[i + 4 * j] = four[j] }
  }

  columns
}

// This is the first half of a transposition. Row i of the result has lanes i, i + 4, i + 8 and
// i + 12 of `a`, then the same of `b`, and so on.
pub inline fn dealt(a: Row, b: Row, c: Row, d: Row) -> [Row; 4] {
  claim every i in 0..4 {
    every k in 0..lanes { identical(result[i][k], [a, b, c, d][k / 4][k % 4 * 4 + i]) }
  }

  (ab_even, ab_odd) = unzipped(a, b)
  (cd_even, cd_odd) = unzipped(c, d)
  (first, third) = unzipped(ab_even, cd_even)
  (second, fourth) = unzipped(ab_odd, cd_odd)
  [first, second, third, fourth]
}

// This is the second half. It transposes each square of four rows by four lanes.
pub inline fn flipped(a: Row, b: Row, c: Row, d: Row) -> [Row; 4] {
  claim every i in 0..4 {
    every k in 0..lanes { identical(result[i][k], [a, b, c, d][k % 4][k / 4 * 4 + i]) }
  }

  (ac_low, ac_high) = zipped_fours(a, c)
  (bd_low, bd_high) = zipped_fours(b, d)
  (first, second) = zipped_fours(ac_low, bd_low)
  (third, fourth) = zipped_fours(ac_high, bd_high)
  [first, second, third, fourth]
}

// Returns the even lanes of both rows, and the odd ones.
inline fn unzipped(a: Row, b: Row) -> (Row, Row) {
  (
    row_of(k => if k < 8 { a[2 * k] } else { b[2 * k - 16] }),
    row_of(k => if k < 8 { a[2 * k + 1] } else { b[2 * k - 15] }),
  )
}

// Takes a lane from each row in turn, within each group of four lanes.
inline fn zipped_fours(a: Row, b: Row) -> (Row, Row) {
  (
    row_of(k => if k % 2 == 0 { a[k / 4 * 4 + k / 2 % 2] } else { b[k / 4 * 4 + k / 2 % 2] }),
    row_of(k => if k % 2 == 0 {
      a[k / 4 * 4 + k / 2 % 2 + 2]
    } else {
      b[k / 4 * 4 + k / 2 % 2 + 2]
    }),
  )
}
