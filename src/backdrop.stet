// Remembers how loud a band has been lately, to tell when a note is far louder than all of that.
//
// A sudden note takes a few frames to reach its full strength, so it's compared with the frames
// before those. That's its backdrop, which reaches back at least a trill gap further.

part proofs/backdrop

import ./flux { Hop }
import ./threshold { larger }
import ./tuning { SampleRate }

// A sudden note rises for up to 20 ms, and the frames blur that a little. It's rounded to the
// nearest hop, since if it were much longer, two quick notes would pass for one that's far louder.
const rise_ms = 22

// A hop is at least 5 ms.
const most_rise_hops = 4

pub type RiseHops = Int where 1 <= it <= most_rise_hops

// Ten times the amplitude has to count, and three times mustn't. This leaves room on both sides,
// since a level is too low for a short note, and for one at the edge of the band.
pub const far_louder = 5.0

// This is well under `far_louder`, so that a note that swells at about that pace is one rise.
const still_rising = 2.0

// Whether the last of a band's levels is over five times each one in its backdrop. That ends a rise
// before it, and is two laps long, and as much more as has passed of this lap.
pub spec fn is_far_louder_in(levels: [F64], rise_hops: Int, lap_hops: Int) -> Bool {
  opaque

  require levels.size > 0, rise_hops >= 0, lap_hops > 0

  now = levels.size - 1
  latest = now - rise_hops
  levels[now] * 0.2 > 0.0 and every i, level in levels {
    if latest - 2 * lap_hops - now % lap_hops <= i <= latest { not (level >= levels[now] * 0.2) }
  }
}

// Whether the last of a band's levels is over twice what it was a rise before.
pub spec fn is_rising_in(levels: [F64], rise_hops: Int) -> Bool {
  require levels.size > 0

  levels[levels.size - 1] * 0.5 > earlier_level_in(levels, rise_hops)
}

// The level a rise before the last.
pub spec fn earlier_level_in(levels: [F64], rise_hops: Int) -> F64 {
  levels.get(levels.size - 1 - rise_hops) else 0.0
}

// The highest level in the last one's backdrop, leaving out the earliest lap.
pub spec fn recent_peak_in(levels: [F64], rise_hops: Int, lap_hops: Int) -> F64 {
  opaque

  require levels.size > 0, lap_hops > 0

  end = levels.size - rise_hops
  highest_in(levels, end - 1 - lap_hops - (levels.size - 1) % lap_hops, end)
}

spec fn highest_in(levels: [F64], from: Int, to: Int) -> F64 {
  decreases to - from

  claim is_peak(result, levels, from, to)

  if to <= from { return 0.0 }

  larger(levels.get(to - 1) else 0.0, highest_in(levels, from, to - 1))
}

// How a frame's level compares with the ones before it, in `n` bands side by side.
pub data Growth<n> {
  // It's far louder than every frame of its backdrop.
  is_far_louder: [Bool; n],
  // It's still well over the latest of them.
  is_rising: [Bool; n],
  // The level a rise ago.
  earlier_levels: [F64; n],
  // The highest level in the later part of the backdrop, which is at least half a trill gap long.
  recent_peaks: [F64; n],
}

// A trill gap can last for days, so the backdrop is kept as just the peaks of three laps: two whole
// ones, which cover a trill gap between them, and the one that's under way.
pub type Backdrop<n> {
  pub readonly rise_hops: RiseHops,
  pub readonly lap_hops: [Size; n],
  // The levels that may not be in the backdrop yet, with the latest first.
  recent: [[F64; n]; most_rise_hops] = [[0.0; n]; most_rise_hops],
  positions: [Size; n] = [0; n],
  this_lap: [F64; n] = [0.0; n],
  last_lap: [F64; n] = [0.0; n],
  lap_before: [F64; n] = [0.0; n],
  history: ProofOnly<List<[F64; n]>> = proof_only([]),
}
  claim every k in 0..n { @lap_hops[k] > 0 and @keeps_track_of(k) }

// Every level that a band has had.
pub spec fn Backdrop.levels_in<n>(self, band: Int) -> [F64] {
  require 0 <= band < n

  @history.map(levels => levels[band])
}

pub fn rise_hops_for(sample_rate: SampleRate, hop: Hop) -> RiseHops {
  require 100 * hop < sample_rate <= 200 * hop

  (rise_ms * sample_rate + 500 * hop) / (1000 * hop)
}

// `trill_gap` is in samples. The spare hops take in a sound that only just reaches into it.
pub fn lap_hops_for(trill_gap: Size, hop: Hop) -> Size { trill_gap / (2 * hop) + 2 }

pub fn Backdrop.new<n>(rise_hops: RiseHops, lap_hops: [Size; n]) -> Backdrop<n> {
  proved require every hops in lap_hops { hops > 0 }

  claim result.rise_hops == rise_hops and result.lap_hops == lap_hops
  claim every k in 0..n { result.levels_in(k).is_empty() }

  Backdrop { rise_hops, lap_hops }
}

// Returns the highest level of at least the trill gap before the latest level's rise.
pub fn Backdrop.peak<n>(self, band: Size) -> F64 {
  require band < n

  larger(larger(@this_lap[band], @last_lap[band]), @lap_before[band])
}

// Takes each band's next level.
pub inline fn Backdrop.hear<n>(edit self, levels: [F64; n]) -> Growth<n> {
  claim @rise_hops == old @rise_hops and @lap_hops == old @lap_hops
  claim every k in 0..n {
    identical(@levels_in(k), (old self).levels_in(k) + [levels[k]])
  }

  claim every k in 0..n {
    result.is_far_louder[k] == is_far_louder_in(@levels_in(k), @rise_hops, @lap_hops[k])
      and result.is_rising[k] == is_rising_in(@levels_in(k), @rise_hops)
      and identical(result.earlier_levels[k], earlier_level_in(@levels_in(k), @rise_hops))
      and identical(result.recent_peaks[k], recent_peak_in(@levels_in(k), @rise_hops, @lap_hops[k]))
  }

  spec before = self
  @history = proof_only(@history + [levels])
  prove every k in 0..n { identical(@levels_in(k), before.levels_in(k) + [levels[k]]) }
  earlier = @recent[@rise_hops - 1]
  for i in reverse 1..most_rise_hops { @recent[i] = @recent[i - 1] }
  @recent[0] = levels

  var is_far_louder = [false; n], is_rising = [false; n], recent_peaks = [0.0; n]
  for k in 0..n {
    invariant every j in k..n { identical(@laps_of(j), before.laps_of(j)) }
    invariant every j in 0..k {
      @laps_of(j).are_of(@levels_in(j), @rise_hops, @lap_hops[j])
        and is_far_louder[j] == is_far_louder_in(@levels_in(j), @rise_hops, @lap_hops[j])
        and is_rising[j] == is_rising_in(@levels_in(j), @rise_hops)
        and identical(recent_peaks[j], recent_peak_in(@levels_in(j), @rise_hops, @lap_hops[j]))
    }

    proof one_more_level(
      before.laps_of(k),
      before.levels_in(k),
      levels[k],
      @rise_hops,
      @lap_hops[k],
    )
    this_lap = larger(earlier[k], @this_lap[k])
    recent_peaks[k] = larger(this_lap, @last_lap[k])
    peak = larger(recent_peaks[k], @lap_before[k])
    is_far_louder[k] = levels[k] * (1.0 / far_louder) > peak
    is_rising[k] = levels[k] * (1.0 / still_rising) > earlier[k]

    ends_lap = @positions[k] + 1 >= @lap_hops[k]
    @lap_before[k] = if ends_lap { @last_lap[k] } else { @lap_before[k] }
    @last_lap[k] = if ends_lap { this_lap } else { @last_lap[k] }
    @this_lap[k] = if ends_lap { 0.0 } else { this_lap }
    @positions[k] = if ends_lap { 0 } else { @positions[k] + 1 }
  }

  Growth { is_far_louder, is_rising, earlier_levels: earlier, recent_peaks }
}
