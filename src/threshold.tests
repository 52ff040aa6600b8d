test "the wind's limit is a few times the lowest of the last 16 levels" (levels: [[u8; 2]; 50]) {
  bin_counts: [Size; 2] = [12, 3]
  var wind = Wind(bin_counts)
  for i, pair in levels {
    heard = wind.hear([F64(pair[0]), F64(pair[1])])
    for band, multiple in [5, 8] {
      lowest = levels[..i + 1].last_items(16).map(earlier => Int(earlier[band])).min() else 0
      expect heard[band] == F64(multiple * lowest)
    }
  }
}
