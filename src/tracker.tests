import ./gauge { Gauge }
import ./tuning { Band }

const usual = Settings { band: Band { low_hz: 3_000, high_hz: 5_000 }, margin: 2.0, ceiling: 0.25 }

// A tracker that only moves its threshold, with hops of 10 ms.
type Threshold { setup: BandSetup, gauge: Gauge<1>, tracker: Tracker }

fn Threshold.new(settings: Settings) -> Threshold {
  in_band = Settings { ..settings, band: usual.band }
  Threshold {
    setup: BandSetup { ..BandSetup(12_800, in_band), pace: Pace(0.01) },
    gauge: Gauge(12_800, [in_band]),
    tracker: Tracker { threshold: settings.floor },
  }
}

fn Threshold.value(self) -> F64 { @tracker.threshold }

fn Threshold.catch_up(edit self, level: F64) { @tracker = @tracker.caught_up(level, @setup) }

// Follows a steady level for a number of hops.
fn Threshold.hear(edit self, level: F64, hops: Int, is_in_call: Bool = false) {
  for _ in 0..hops {
    measure = @gauge.measure([level], [0.0]).get(0)
    @tracker.move_threshold(measure, is_in_call, F64.infinity(), @setup)
  }
}

test "the threshold settles at the margin times the wind's level, within its limits" {
  (level, expected) = each((0.0, 0.002), (0.01, 0.02), (0.9, 0.25))
  var threshold = Threshold(usual)
  threshold.catch_up(each(0.0, 1.0))
  threshold.hear(level, 1_000)
  expect (threshold.value() - expected).abs() < 1e-6
}

test "it meets a gust in a tenth of a second, and takes a second to come down" {
  var threshold = Threshold(usual)
  threshold.hear(0.1, 10)
  expect 0.18 < threshold.value() < 0.2

  threshold.hear(0.0, 10)
  expect threshold.value() > 0.14

  threshold.hear(0.0, 90)
  expect threshold.value() < 0.03
}

test "a loud call only raises it by 20 dB a second" {
  var threshold = Threshold(usual)
  threshold.hear(0.9, 100, is_in_call: true)
  expect (threshold.value() - 0.02).abs() < 1e-9
}

test "a sound that keeps pausing isn't taken for wind" {
  var threshold = Threshold(usual)
  for _ in 0..20 {
    threshold.hear(0.001, 1)
    threshold.hear(0.1, 9)
  }

  expect threshold.value() < 0.01
}

test "it creeps up from a floor of zero" {
  var threshold = Threshold(Settings { ..usual, floor: 0.0 })
  threshold.hear(0.01, 400, is_in_call: true)
  expect threshold.value() > 0.019
}

test "it starts where a wind that's already blowing puts it" {
  var threshold = Threshold(usual)
  threshold.catch_up(0.05)
  threshold.catch_up(0.04)
  expect threshold.value() == 0.1
}

test "no level takes it outside its limits" (settings: Settings, steps: List<(F64, Bool)>) {
  var threshold = Threshold(settings)
  for (level, is_in_call) in steps {
    threshold.hear(level, 1, is_in_call)
    expect settings.floor <= threshold.value() <= settings.ceiling
  }
}
