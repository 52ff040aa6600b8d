import ./calls { Beginning }
import ./tuning { Band }

// A hop is 8 samples and 5 ms, so the trill gap is 4 frames, and a call can pause for 18.
const rate = 1_600
const settings = Settings { band: Band { low_hz: 200, high_hz: 800 }, trill_gap_ms: 20 }

// Returns how many frames into a drawing its spans reach, with no lead-in. Each character is a
// frame, after 20 of a faint wind. A digit is a level, as rough as wind, and each is three times
// the last. A ! makes the next frame an onset, and a ? makes it a call that's dropped.
fn reach_in(drawing: Str, tail_ms: u32 = 0) -> Int {
  var spans = Spans(rate, settings, ClipSettings { lead_in_ms: 0, tail_ms })
  var frames = 0, beginning = Beginning.nothing
  for mark in (".".repeat(20) + drawing).bytes {
    if mark is '!' | '?' {
      beginning = if mark == '!' { :onset } else { :dropped }
      continue
    }

    level = 0.001 * F64(3).powi(mark.to_digit(10) else 0)
    _ = spans.hear(8 * frames, Frame { level, flux: 0.5 * level, beginning })
    (frames, beginning) = (frames + 1, :nothing)
  }

  spans.reach.end / 8 - 20
}

test "a held note lasts until it stops" {
  expect reach_in("!" + "4".repeat(500) + ".....") == 500
  expect reach_in("!4....") == 1
}

test "a trill lasts until its last note, even if that's far softer" {
  expect reach_in("!55...55...55.....") == 12
  expect reach_in("!55...222222222222222222222222.....") == 29
}

test "a note after too long a pause isn't more of the call" {
  expect reach_in("!44" + ".".repeat(17) + "44...") == 21
  expect reach_in("!44" + ".".repeat(18) + "44...") == 2
}

test "a call that fades is followed down to its bar" {
  expect reach_in("!" + ["4", "3", "2", "1", "0"].map(digit => digit.repeat(40)).join("")) == 160
}

test "a wind that has risen under a call isn't more of it" {
  expect reach_in("!55555555555555555555222222222222") == 20
}

test "a call ends though the cricket that was there before it goes on" {
  expect reach_in("22..22..22..!5555..22..22..22..") == 16
}

test "a cricket's own call goes on under a louder one" {
  expect reach_in("!22..22..22..!5555..22..22..22..") == 28
  expect reach_in("!222222222222!5555222222222222..") == 28
}

test "a dropped call is more of the last one only if it begins inside its span" {
  expect reach_in("!44......?4444......", tail_ms: 35) == 12 + 7
  expect reach_in("!44......?4444......", tail_ms: 30) == 2 + 6
}

test "the rise of a dropped call isn't more of the last one" {
  expect reach_in("!44......2?3444......") == 2
}
