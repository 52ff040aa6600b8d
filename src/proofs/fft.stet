// What each step of the FFT works out, with no scratch space. The arithmetic is the code's own, so
// these say where each row comes from. That the result is a Fourier transform is only tested.

part of fft

// The rows that the stages make of `points`, one stage after another.
pub spec fn transformed(points: [Points], stages: [Stage]) -> [Points] {
  claim result.size == points.size

  last = stages.last() else return points
  from = transformed(points, stages[..stages.size - 1])
  if last.fits(points.size) { staged(from, last.run, last.turns) } else { from }
}

// The rows that a stage makes of `from`.
spec fn staged(from: [Points], run: Size, turns: [Points]) -> [Points] {
  require from.size == 2 * turns.size, run is 1 | 2 | 4 | 8 or run >= lanes

  range_list(0, from.size).map(row => staged_row(from, run, turns, row))
}

spec fn staged_row(from: [Points], run: Size, turns: [Points], row: Int) -> Points {
  require 0 <= row < from.size == 2 * turns.size, run is 1 | 2 | 4 | 8 or run >= lanes

  rows = max(run / lanes, 1)
  start = row / (2 * rows) * rows
  i = start + row % rows
  if not 0 <= start <= i < turns.size { return origin }

  both = butterfly(from[i], from[turns.size + i], turns[start])
  (first, second) = if run < lanes { zipped_points(both.0, both.1, run) } else { both }
  if row < 2 * start + rows { first } else { second }
}

// Where `staged_row` looks for the sum and the difference that row `i` makes.
proof fn runs_of(start: Int, rows: Int, i: Int) {
  require rows > 0, start % rows == 0, 0 <= start <= i < start + rows

  claim (start + i) / (2 * rows) * rows == start and (start + i) % rows == i - start
  claim (start + rows + i) / (2 * rows) * rows == start and (start + rows + i) % rows == i - start
}

proof fn smaller_power_divides(small: u16, large: u16) {
  require small.is_power_of_two(), large.is_power_of_two(), small <= large

  claim large % small == 0
}

pub spec fn quartets_of(points: [Points]) -> [[Points; 4]; 4] {
  require points.size == 16

  [quartet_of(points, 0), quartet_of(points, 1), quartet_of(points, 2), quartet_of(points, 3)]
}

pub spec fn quartet_of(points: [Points], i: Int) -> [Points; 4] {
  require points.size == 16, 0 <= i < 4

  quartet(points[i], points[i + 4], points[i + 8], points[i + 12], i)
}

// A row of a square's spectrum.
pub spec fn square_row(quartets: [[Points; 4]; 4], row: Lane) -> Points {
  pair = last_pair(nearly_finished(halfway_of(quartets)), row % 8)
  if row < 8 { pair.0 } else { pair.1 }
}
