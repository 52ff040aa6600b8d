// Returns whether the last of the levels is far louder, with a rise of 3 hops and laps of 4.
fn ends_far_louder(levels: [F64]) -> Bool {
  lap_hops: [Size; 1] = [4]
  var backdrop = Backdrop(3, lap_hops), is_far_louder = false
  for level in levels { is_far_louder = backdrop.hear([level]).is_far_louder[0] }
  is_far_louder
}

test "a level is far louder if it's over five times its backdrop" {
  expect ends_far_louder([1.0, 0.0, 0.0, 5.1])
  expect not ends_far_louder([1.0, 0.0, 0.0, 5.0])
  expect not ends_far_louder([0.0, 0.0, 0.0, 0.0])
}

test "a note's own rise isn't part of its backdrop" {
  expect ends_far_louder([1.0, 3.0, 4.0, 6.0])
  expect not ends_far_louder([1.0, 3.0, 4.0, 6.0, 10.0])
}

test "a peak is remembered for two laps, and forgotten within three" {
  before = List.filled(each(0..8), 0.0)
  expect not ends_far_louder(before + [1.0] + List.filled(each(2..=10), 0.0) + [1.0])
  expect ends_far_louder(before + [1.0] + List.filled(14, 0.0) + [1.0])
}

test "a level is rising if it's over twice what it was a rise ago" (levels: [[u8; 2]; 20]) {
  lap_hops: [Size; 2] = [2, 7]
  rise_hops = each(1..=most_rise_hops)
  var backdrop = Backdrop(rise_hops, lap_hops)
  for i, pair in levels {
    growth = backdrop.hear([F64(pair[0]), F64(pair[1])])
    earlier = levels.get(i - rise_hops) else [0, 0]
    for k in 0..2 {
      expect growth.is_rising[k] == (Int(pair[k]) > 2 * Int(earlier[k]))
    }
  }
}

test "the recent peak ends a rise ago, and goes back one whole lap" (levels: [u8; 30]) {
  lap_hops: [Size; 1] = [4]
  var backdrop = Backdrop(3, lap_hops)
  for i, level in levels {
    growth = backdrop.hear([F64(level)])
    recent = levels[..max(i - 2, 0)].last_items(4 + i % 4 + 1)
    expect growth.earlier_levels[0] == F64(recent.last() else 0)
    expect growth.recent_peaks[0] == F64(recent.max() else 0)
  }
}

expect rise_hops_for(12_801, 128) == 2 and rise_hops_for(16_000, 128) == 3
expect rise_hops_for(25_600, 128) == 4 and rise_hops_for(48_000, 256) == 4
