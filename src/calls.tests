import ./tracker { BandSetup, Tracker }
import ./tuning { Band }

const silence = Measure {
  level: 0.0,
  flux: 0.0,
  last_level: 0.0,
  wind_limit: 0.0,
  is_far_louder: false,
  is_rising: false,
  earlier_level: 0.0,
  recent_peak: 0.0,
}

// Returns the onsets in a drawing with a character for each frame. A # is over the threshold, a +
// is just under it, and a dot is far under it. A ^ is a # that's rising, and a ! is far louder too.
fn onsets_in(drawing: Str, min_gap: Size, trill_gap: Size) -> List<Int> {
  var calls = Calls {}, spacing = Spacing(min_gap), onsets = List<Int>()
  for at, mark in drawing.bytes {
    flux = match mark {
      '#' | '^' | '!' => 1.1
      '+' => 0.9
      else => 0.4
    }

    measure = Measure {
      ..silence,
      flux,
      wind_limit: 1.0,
      is_far_louder: mark == '!',
      is_rising: mark is '^' | '!',
    }

    begins = calls.hear(measure, flux > 1.0, 1.0, Hold {}, trill_gap)
    if begins and spacing.admit(at) is :onset { onsets.push(at) }
  }

  onsets
}

test "a trill is one call, though it outlasts the minimum gap" {
  expect onsets_in(".#..#..#..#..#..#", 4, 3) == [1]
}

test "a pause that's longer than the trill gap begins a new call" {
  expect onsets_in("#..#...#", 0, 3) == [0, 7]
}

test "a faint note keeps a call going, but doesn't begin one" {
  expect onsets_in("+..#..+..+..#....+", 0, 3) == [3]
}

test "onsets can be exactly the minimum gap apart, and no closer" {
  expect onsets_in("#....#...#", 5, 1) == [0, 5]
}

test "a call that begins within the minimum gap isn't reported late" {
  expect onsets_in("#..######..#", 5, 1) == [0, 11]
}

test "a far louder note begins a call while another goes on" {
  expect onsets_in("#..#.!..#..#..!", 4, 3) == [0, 5, 14]
}

test "a call's first note begins no other call while it rises" {
  expect onsets_in("#^!!^!#!!!!!", 2, 1) == [0, 7]
}

test "a far louder note within the minimum gap isn't reported late, and doesn't restart the gap" {
  expect onsets_in("#..#!!!#!", 5, 3) == [0, 8]
}

test "a flux of zero isn't a call, even at a threshold of zero" {
  setup = BandSetup(16_000, Settings { band: Band { low_hz: 3_000, high_hz: 5_000 }, floor: 0.0 })
  measure = Measure { ..silence, is_far_louder: true, is_rising: true }
  (_, begins) = Tracker { threshold: 0.0 }.after(measure, setup)
  expect not begins
}
