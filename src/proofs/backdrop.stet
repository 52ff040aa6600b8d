// Why three peaks can stand for every level of a backdrop.

part of backdrop

// What's kept of one band's laps.
spec data Laps { position: Int, this_lap: F64, last_lap: F64, lap_before: F64 }

spec fn Backdrop.laps_of<n>(self, k: Int) -> Laps {
  require 0 <= k < n

  Laps {
    position: @positions[k],
    this_lap: @this_lap[k],
    last_lap: @last_lap[k],
    lap_before: @lap_before[k],
  }
}

spec fn Backdrop.keeps_track_of<n>(self, k: Int) -> Bool {
  require 0 <= k < n, @lap_hops[k] > 0

  all = @levels_in(k)
  @laps_of(k).are_of(all, @rise_hops, @lap_hops[k]) and every i in 0..most_rise_hops {
    identical(@recent[i][k], all.get(all.size - 1 - i) else 0.0)
  }
}

spec fn Laps.are_of(self, levels: [F64], rise_hops: Int, lap_hops: Int) -> Bool {
  opaque

  require lap_hops > 0

  end = levels.size - rise_hops
  lap = end - @position
  @position == levels.size % lap_hops
    and is_peak(@this_lap, levels, lap, end)
    and is_peak(@last_lap, levels, lap - lap_hops, lap)
    and is_peak(@lap_before, levels, lap - 2 * lap_hops, lap - lap_hops)
}

// Whether it's the highest of 0 and the levels in `from..to`, apart from any NaN.
spec fn is_peak(peak: F64, levels: [F64], from: Int, to: Int) -> Bool {
  (peak > 0.0 or identical(peak, 0.0))
    and (every i, level in levels {
      if from <= i < to { not (level > peak) }
    })
    and (peak == 0.0 or any i, level in levels { from <= i < to and level == peak })
}

proof fn one_more_level(laps: Laps, levels: [F64], level: F64, rise_hops: Int, lap_hops: Int) {
  require rise_hops > 0, lap_hops > 0, laps.are_of(levels, rise_hops, lap_hops)

  all = levels + [level]
  this_lap = larger(levels.get(levels.size - rise_hops) else 0.0, laps.this_lap)
  recent_peak = larger(this_lap, laps.last_lap)
  peak = larger(recent_peak, laps.lap_before)
  next = if laps.position + 1 >= lap_hops {
    Laps { position: 0, this_lap: 0.0, last_lap: this_lap, lap_before: laps.last_lap }
  } else {
    Laps { ..laps, position: laps.position + 1, this_lap }
  }

  claim is_far_louder_in(all, rise_hops, lap_hops) == (level * 0.2 > peak)
  claim identical(recent_peak, recent_peak_in(all, rise_hops, lap_hops))
  claim next.are_of(all, rise_hops, lap_hops)

  // The three laps join up into the backdrop.
  end = all.size - rise_hops
  lap = end - 1 - laps.position
  prove is_peak(recent_peak, all, lap - lap_hops, end)
  prove is_peak(peak, all, lap - 2 * lap_hops, end)
}
