import ./tuning { Band }

const usual = Settings { band: Band { low_hz: 3_000, high_hz: 5_000 }, margin: 2.0, ceiling: 0.25 }

// Follows a steady level for a number of hops of 10 ms.
fn Threshold.hear(edit self, level: F64, hops: Int, is_in_call: Bool = false) {
  for _ in 0..hops {
    @follow(@settings.margin, level, @gauge_wind(level), is_in_call, F64.infinity())
  }
}

test "it settles at the margin times the wind's level, within its limits" {
  (level, expected) = each((0.0, 0.002), (0.01, 0.02), (0.9, 0.25))
  var threshold = Threshold(usual, 0.01, 20)
  threshold.catch_up(each(0.0, 1.0))
  threshold.hear(level, 1_000)
  expect (threshold.value - expected).abs() < 1e-6
}

test "it meets a gust in a tenth of a second, and takes a second to come down" {
  var threshold = Threshold(usual, 0.01, 20)
  threshold.hear(0.1, 10)
  expect 0.18 < threshold.value < 0.2

  threshold.hear(0.0, 10)
  expect threshold.value > 0.14

  threshold.hear(0.0, 90)
  expect threshold.value < 0.03
}

test "a loud call only raises it by 20 dB a second" {
  var threshold = Threshold(usual, 0.01, 20)
  threshold.hear(0.9, 100, is_in_call: true)
  expect (threshold.value - 0.02).abs() < 1e-9
}

test "a sound that keeps pausing isn't taken for wind" {
  var threshold = Threshold(usual, 0.01, 20)
  for _ in 0..20 {
    threshold.hear(0.001, 1)
    threshold.hear(0.1, 9)
  }

  expect threshold.value < 0.01
}

test "it creeps up from a floor of zero" {
  var threshold = Threshold(Settings { ..usual, floor: 0.0 }, 0.01, 20)
  threshold.hear(0.01, 400, is_in_call: true)
  expect threshold.value > 0.019
}

test "it starts where a wind that's already blowing puts it" {
  var threshold = Threshold(usual, 0.01, 20)
  threshold.catch_up(0.05)
  threshold.catch_up(0.04)
  expect threshold.value == 0.1
}

test "no level takes it outside its limits" (settings: Settings, steps: List<(F64, Bool)>) {
  var threshold = Threshold(settings, 0.01, 20)
  for (level, is_in_call) in steps {
    threshold.hear(level, 1, is_in_call)
    expect settings.floor <= threshold.value <= settings.ceiling
  }
}

test "the wind's limit is a few times the lowest of the last 16 levels" (levels: [[u8; 2]; 50]) {
  bin_counts: [Size; 2] = [12, 3]
  var wind = Wind(bin_counts)
  for i, pair in levels {
    heard = wind.hear([F64(pair[0]), F64(pair[1])])
    for band, multiple in [5, 8] {
      lowest = levels[..i + 1].last_items(16).map(earlier => Int(earlier[band])).min() else 0
      expect heard[band] == F64(multiple * lowest)
    }
  }
}
