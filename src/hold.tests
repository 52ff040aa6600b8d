const limits = HoldLimits { frames: 100, swell_multiple: 1.5, margin: 2.0, floor: 0.1 }

// Takes a steady frame, under a threshold of 50 unless it's loud, and returns the most for the
// next.
fn Hold.hear_steady(edit self, level: F64, earlier_level: F64, is_loud: Bool = false) -> F64 {
  sound = Sound {
    level,
    flux: 0.5,
    earlier_level,
    recent_peak: earlier_level,
    wind_limit: 100.0,
    is_loud,
    has_cut_in: false,
  }

  @hear(
    sound,
    Watch { is_first_sound: false },
    false,
    if is_loud { 2.0 } else { 50.0 },
    limits,
    Pace(0.01),
  )
}

test "only a loud frame of over three times the earlier level starts a hold" {
  (level, is_loud, starts) = each((3.1, true, true), (3.0, true, false), (9.0, false, false))
  var hold = Hold {}
  expect hold.hear_steady(level, 1.0, is_loud).is_finite() == starts
}

test "the threshold comes down with the level, to where it was, and then the hold is over" {
  var hold = Hold {}
  _ = hold.hear_steady(20.0, 1.0, is_loud: true)
  expect hold.hear_steady(1.0, 20.0) == 40.0
  expect hold.hear_steady(1.0, 5.0) == 10.0
  expect 1.9 < hold.hear_steady(0.5, 0.5) <= 2.0
  expect hold.hear_steady(0.5, 0.5) == F64.infinity()
}

test "a hold runs out" {
  var hold = Hold {}
  _ = hold.hear_steady(20.0, 1.0, is_loud: true)
  for _ in 1..100 { expect hold.hear_steady(20.0, 20.0) == 40.0 }
  expect hold.hear_steady(20.0, 20.0) == F64.infinity()
}

test "a noise that swells past its leap ends the hold, and a steady tone doesn't" {
  (flux, goes_on) = each((20.0, false), (0.5, true))
  var hold = Hold {}
  _ = hold.hear_steady(20.0, 1.0, is_loud: true)
  for _ in 1..settling_frames { _ = hold.hear_steady(20.0, 20.0) }
  sound = Sound {
    level: 40.0,
    flux,
    earlier_level: 30.0,
    recent_peak: 30.0,
    wind_limit: 100.0,
    is_loud: true,
    has_cut_in: false,
  }

  expect hold.hear(sound, Watch { is_first_sound: false }, false, 2.0, limits, Pace(0.01))
      .is_finite()
    == goes_on
}
