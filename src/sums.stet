// Adds up a band's bins. The order affects the last bits, so a live detector and a rescan both keep
// to `ordered_sum`'s, which is also `math.sum`'s.

// With 16 terms or more, all but the last few go into four sums, which are added in pairs.
pub spec fn ordered_sum(terms: [F32]) -> F32 {
  opaque

  if terms.size < 16 { return added(0.0, terms, 0, 1, terms.size) }

  four = (quarter(terms, 0) + quarter(terms, 2)) + (quarter(terms, 1) + quarter(terms, 3))
  added(four, terms, terms.size / 4 * 4, 1, terms.size % 4)
}

pub spec fn quarter(terms: [F32], lane: Int) -> F32 {
  if terms.size < 32 { running(terms, lane, 4, terms.size / 4) } else { folded(terms, lane, 4) }
}

// One of `width` sums. There are 32 at first. Whenever they're folded in half, each takes one more
// term if that many are left.
pub spec fn folded(terms: [F32], lane: Int, width: Int) -> F32 {
  decreases 32 - width

  if not 0 < width <= 16 { return running(terms, lane, 32, terms.size / 32) }

  pair = folded(terms, lane, 2 * width) + folded(terms, lane + width, 2 * width)
  left = terms.size % (2 * width)
  if left < width { pair } else { pair + term_at(terms, terms.size - left + lane) }
}

// The sum of `count` terms that are `step` apart.
pub spec fn running(terms: [F32], first: Int, step: Int, count: Int) -> F32 {
  added(term_at(terms, first), terms, first + step, step, count - 1)
}

// Adds `count` terms that are `step` apart to a sum, one after another.
pub spec fn added(sum: F32, terms: [F32], first: Int, step: Int, count: Int) -> F32 {
  if count <= 0 { return sum }

  added(sum, terms, first, step, count - 1) + term_at(terms, first + step * (count - 1))
}

spec fn term_at(terms: [F32], at: Int) -> F32 { terms.get(at) else 0.0 }

// Returns the sum of `term` of each pair of items.
pub inline fn sum_of_pairs(a: [F32], b: [F32], term: pure fn(F32, F32) -> F32) -> F32 {
  require b.size == a.size

  spec terms = range_list(0, a.size).map(i => term(a[i], b[i]))

  claim identical(result, ordered_sum(terms))

  var sum = F32(0), done: Size = 0
  if a.size >= 16 {
    four = if a.size < 32 { four_sums(a, b, term) } else { folded_sums(a, b, term) }
    sum = (four[0] + four[2]) + (four[1] + four[3])
    done = a.size / 4 * 4
  }

  spec start = sum
  for i in done..a.size {
    invariant identical(sum, added(start, terms, done, 1, i - done))

    sum += term(a[i], b[i])
  }

  sum
}

inline fn four_sums(a: [F32], b: [F32], term: pure fn(F32, F32) -> F32) -> [F32; 4] {
  require 16 <= a.size < 32, b.size == a.size

  spec terms = range_list(0, a.size).map(i => term(a[i], b[i]))

  claim every k in 0..4 { identical(result[k], quarter(terms, k)) }

  var sums = [F32(0); 4]
  for k in 0..4 { sums[k] = term(a[k], b[k]) }
  for round in 1..7 {
    invariant 4 * round <= a.size
    invariant every k in 0..4 { identical(sums[k], running(terms, k, 4, round)) }

    at = 4 * round
    if at + 4 > a.size { break }
    for k in 0..4 { sums[k] += term(a[at + k], b[at + k]) }
  }

  sums
}

inline fn folded_sums(a: [F32], b: [F32], term: pure fn(F32, F32) -> F32) -> [F32; 4] {
  require a.size >= 32, b.size == a.size

  spec terms = range_list(0, a.size).map(i => term(a[i], b[i]))

  claim every k in 0..4 { identical(result[k], quarter(terms, k)) }

  var sums = [F32(0); 32]
  for k in 0..32 { sums[k] = term(a[k], b[k]) }
  for round in 1..a.size / 32 {
    invariant every k in 0..32 { identical(sums[k], running(terms, k, 32, round)) }

    for k in 0..32 { sums[k] += term(a[32 * round + k], b[32 * round + k]) }
  }

  fold(edit sums, 16, a, b, term)
  fold(edit sums, 8, a, b, term)
  fold(edit sums, 4, a, b, term)
  [sums[0], sums[1], sums[2], sums[3]]
}

inline fn fold(
  edit sums: [F32; 32],
  width: Size,
  a: [F32],
  b: [F32],
  term: pure fn(F32, F32) -> F32,
) {
  require width is 4 | 8 | 16, b.size == a.size

  spec terms = range_list(0, a.size).map(i => term(a[i], b[i]))

  proved require every k in 0..2 * width { identical(sums[k], folded(terms, k, 2 * width)) }

  claim every k in 0..width { identical(sums[k], folded(terms, k, width)) }

  for k in 0..width { sums[k] += sums[width + k] }

  at = a.size - a.size % (2 * width)
  if at + width <= a.size {
    for k in 0..width { sums[k] += term(a[at + k], b[at + k]) }
  }
}
