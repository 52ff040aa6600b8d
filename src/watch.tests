// Returns the frames at which a call is found, in a drawing with a character for each. A = is a
// tone and a # is a noise, both at 1. A - is a tone and a + a noise at a half, and a dot is far
// under.
fn found_in(drawing: Str, is_first_sound: Bool = false) -> List<Int> {
  var watch = Watch { age: if is_first_sound { 0 } else { warm_up_frames }, is_first_sound }
  var levels = [1.0, 1.0].list()
  var found = List<Int>()
  for at, mark in drawing.bytes {
    level = match mark {
      '=' | '#' => 1.0
      '-' | '+' => 0.5
      else => 0.01
    }

    sound = Sound {
      level,
      flux: level * if mark is '=' | '-' { 0.1 } else { 0.5 },
      earlier_level: levels[at],
      recent_peak: levels[..at + 1].max() else 0.0,
      wind_limit: 100.0,
      is_loud: false,
      has_cut_in: false,
    }

    (next, is_found) = watch.after(sound, 2.5, 4.0, Pace(0.005))
    if is_found { found.push(at) }
    watch = next
    levels.push(level)
  }

  found
}

test "a tone is found from its tenth frame in a row" {
  expect found_in("#=========#===========#") == [20, 21]
}

test "a tone in the lull of a louder gust isn't" { expect found_in("###------------###") == [] }

test "a sound that stops at once is found when it has been quiet for eight frames" {
  expect found_in("###.......###............") == [20]
}

test "a gust that dies away isn't" { expect found_in("###++............") == [] }

test "the stream's first sound is found as soon as it stops, or is a tone however faint" {
  expect found_in("###.###", is_first_sound: true) == [3]
  expect found_in("###----------###", is_first_sound: true) == [12]
}

test "a sound that has gone on for a thousand frames is no longer the first" {
  expect found_in("#".repeat(999) + ".###", is_first_sound: true) == [999]
  expect found_in("#".repeat(1_000) + ".###", is_first_sound: true) == []
}
