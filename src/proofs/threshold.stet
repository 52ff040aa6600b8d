// What Wind's laps hold. A NaN would make the order of comparisons matter, so these keep Wind's.

part of threshold

spec fn lull_in(levels: [F64]) -> F64 {
  lap = max(levels.size - 1, 0) / lull_hops * lull_hops
  lowest = lowest_since(levels, lap, levels.size)
  if levels.size % lull_hops == 0 { return lowest }

  smaller(lowest, lowest_until(levels, levels.size - lull_hops, lap))
}

// The lowest of `levels[from..to]`, going forward.
spec fn lowest_since(levels: [F64], from: Int, to: Int) -> F64 {
  if not 0 <= from < to <= levels.size { return F64.infinity() }

  smaller(lowest_since(levels, from, to - 1), levels[to - 1])
}

// The same, going backward.
spec fn lowest_until(levels: [F64], from: Int, to: Int) -> F64 {
  decreases to - from

  if not 0 <= from < to <= levels.size { return F64.infinity() }
  if from + 1 == to { return levels[from] }

  smaller(levels[from], lowest_until(levels, from + 1, to))
}

spec fn is_lowest(lowest: F64, levels: [F64], from: Int, to: Int) -> Bool {
  require 0 <= from, to <= levels.size

  (every i in from..to { lowest <= levels[i] }) and any i in from..to { lowest == levels[i] }
}

proof fn both_find_the_lowest(levels: [F64], from: Int, to: Int) {
  require 0 <= from < to <= levels.size, every level in levels { not level.is_nan() }
  decreases to - from

  claim is_lowest(lowest_since(levels, from, to), levels, from, to)
  claim is_lowest(lowest_until(levels, from, to), levels, from, to)

  if from + 1 < to {
    both_find_the_lowest(levels, from, to - 1)
    both_find_the_lowest(levels, from + 1, to)
  }
}

proof fn lowest_until_stays(levels: [F64], next: F64, from: Int, to: Int) {
  require to <= levels.size

  about lowest_until(levels + [next], from, to)

  claim identical(lowest_until(levels + [next], from, to), lowest_until(levels, from, to))
}

proof fn lowest_since_stays(levels: [F64], next: F64, from: Int, to: Int) {
  require to <= levels.size

  about lowest_since(levels + [next], from, to)

  claim identical(lowest_since(levels + [next], from, to), lowest_since(levels, from, to))
}

spec fn Wind.keeps_track_of<n>(self, k: Int) -> Bool {
  require 0 <= k < n

  all = @levels_in(k)
  lap = all.size - all.size % lull_hops
  identical(@lull_multiples[k], lull_multiple(@bin_counts[k]))
    and identical(@lowest_of_lap[k], lowest_since(all, lap, all.size))
    and every i in 0..lull_hops {
      identical(
        @levels[i][k],
        if lap + i < all.size { all[lap + i] } else { lowest_until(all, lap - lull_hops + i, lap) },
      )
    }
}
