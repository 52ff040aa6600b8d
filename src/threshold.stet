// The threshold is the flux that a call has to exceed. This has the wind's level in the band, which
// it follows, and the pace that it moves at.

part proofs/threshold

// The threshold rises quickly enough to stay ahead of a gust, and falls slowly enough to bridge the
// lulls in one. These are the time constants.
const rise_seconds = 0.04
const fall_seconds = 0.5

// Wind doesn't pause as a bird does, so it's taken to be at most a few times the lowest level in
// this many hops. Otherwise a trill that began softly and swelled would pass for a gust.
const lull_hops = 16

// During a call the level is mostly the bird's, so the threshold only creeps up. It can't stand
// still, or a wind that set in at that moment would keep the call going for good.
const creep_decibels_per_second = 20.0

// The amplitude of one step of a sample. Creeping starts from here, since it couldn't from 0.
const smallest_amplitude = 1.0 / 32_768.0

// How fast a threshold moves in one hop.
pub type Pace {
  // The share of the distance to its target that it covers.
  rise_share: F64,
  fall_share: F64,
  // The most that it's multiplied by during a call.
  creep_factor: F64,
}

pub fn Pace.new(hop_seconds: F64) -> Pace {
  Pace {
    rise_share: 1.0 - (-hop_seconds / rise_seconds).exp(),
    fall_share: 1.0 - (-hop_seconds / fall_seconds).exp(),
    creep_factor: F64(10).pow(creep_decibels_per_second * hop_seconds / 20.0),
  }
}

// Moves a value one hop's worth toward its target.
pub inline fn Pace.step(self, value: F64, target: F64, is_in_call: Bool) -> F64 {
  // The rise's share is the larger, so this picks it for a positive distance, with no branch.
  distance = target - value
  next = value + larger(distance * @rise_share, distance * @fall_share)
  if is_in_call {
    smaller(next, larger(value, smallest_amplitude) * @creep_factor)
  } else {
    next
  }
}

// Lets a value fall for one hop. It stops short of 0, since the tiniest floats are slow.
pub inline fn Pace.sink(self, value: F64) -> F64 {
  larger(value - value * @fall_share, smallest_amplitude)
}

// The most of the last of a band's levels that can be wind.
pub spec fn wind_limit_in(levels: [F64], bin_count: Size) -> F64 {
  opaque

  lull_multiple(bin_count) * lull_in(levels)
}

// The lull that limits the wind is the lowest of the last 16 levels, if none is a NaN.
pub proof fn a_lull_is_the_lowest_level(levels: [F64]) {
  require levels.size > 0, every level in levels { not level.is_nan() }

  claim is_lowest(lull_in(levels), levels, max(levels.size - 16, 0), levels.size)

  lap = (levels.size - 1) / lull_hops * lull_hops
  both_find_the_lowest(levels, lap, levels.size)
  if 0 <= levels.size - lull_hops < lap {
    both_find_the_lowest(levels, levels.size - lull_hops, lap)
  }
}

// The fewer bins a band has, the deeper its level dips by chance.
pub fn lull_multiple(bin_count: Size) -> F64 { 4.0 + 12.0 / F64(bin_count) }

// Tells the wind from the sounds that pause, in `n` bands side by side.
pub type Wind<n> {
  lull_multiples: [F64; n],
  // Levels come in laps of `lull_hops`. Before `position` are this lap's. From there on, each is
  // the lowest that the last lap had from that position to its end.
  levels: [[F64; n]; lull_hops] = [[F64.infinity(); n]; lull_hops],
  position: Size = 0,
  lowest_of_lap: [F64; n] = [F64.infinity(); n],
  pub readonly latest_levels: [F64; n] = [0.0; n],
  pub readonly bin_counts: ProofOnly<[Size; n]>,
  history: ProofOnly<List<[F64; n]>> = proof_only([]),
} where position < lull_hops
  claim @position == @history.size % lull_hops
  claim every k in 0..n { @keeps_track_of(k) }
  claim every k in 0..n { identical(@latest_levels[k], @levels_in(k).last() else 0.0) }

// Every level that a band has had.
pub spec fn Wind.levels_in<n>(self, band: Int) -> [F64] {
  require 0 <= band < n

  @history.map(levels => levels[band])
}

pub fn Wind.new<n>(bin_counts: [Size; n]) -> Wind<n> {
  claim result.bin_counts == bin_counts and every k in 0..n { result.levels_in(k).is_empty() }

  var lull_multiples = [0.0; n]
  for k in 0..n { lull_multiples[k] = lull_multiple(bin_counts[k]) }
  Wind { lull_multiples, bin_counts: proof_only(bin_counts) }
}

// Takes each band's next level, and returns the most of it that can be wind.
pub inline fn Wind.hear<n>(edit self, levels: [F64; n]) -> [F64; n] {
  claim @bin_counts == old @bin_counts
  claim every k in 0..n {
    identical(@levels_in(k), (old self).levels_in(k) + [levels[k]])
  }

  claim every k in 0..n {
    identical(result[k], wind_limit_in(@levels_in(k), @bin_counts[k]))
  }

  spec before = self
  @history = proof_only(@history + [levels])
  spec lap = before.history.size - @position
  prove every k in 0..n { identical(@levels_in(k), before.levels_in(k) + [levels[k]]) }
  @latest_levels = levels
  var lowest = each_smaller(@lowest_of_lap, levels)
  @levels[@position] = levels
  if @position + 1 < lull_hops {
    @lowest_of_lap = lowest
    @position += 1
    lowest = each_smaller(lowest, @levels[@position])
  } else {
    for i in reverse 1..lull_hops {
      invariant every k in 0..n {
        every j in 0..lull_hops {
          identical(
            @levels[j][k],
            if j < i - 1 {
              @levels_in(k)[lap + j]
            } else {
              lowest_until(@levels_in(k), lap + j, lap + lull_hops)
            },
          )
        }
      }

      @levels[i - 1] = each_smaller(@levels[i - 1], @levels[i])
    }

    @lowest_of_lap = [F64.infinity(); n]
    @position = 0
  }

  prove every k in 0..n { identical(lowest[k], lull_in(@levels_in(k))) }
  for k in 0..n { lowest[k] = @lull_multiples[k] * lowest[k] }
  lowest
}

// Unlike `clamp`, this stays within the limits even for a NaN.
pub inline fn within(value: F64, floor: F64, ceiling: F64) -> F64 {
  smaller(larger(value, floor), ceiling)
}

// These take one instruction, which `min` and `max` don't. Given a NaN, they return `b`.
pub inline fn smaller(a: F64, b: F64) -> F64 {
  if a < b { a } else { b }
}

pub inline fn larger(a: F64, b: F64) -> F64 {
  if a > b { a } else { b }
}

inline fn each_smaller<n>(a: [F64; n], b: [F64; n]) -> [F64; n] {
  claim every k in 0..n { identical(result[k], smaller(a[k], b[k])) }

  var least = a
  for k in 0..n { least[k] = smaller(a[k], b[k]) }
  least
}
