// Returns the onsets in a drawing with a character for each frame. A # is over the threshold, a +
// is just under it, and a dot is far under it. A ^ is a # that's rising, and a ! is far louder too.
fn onsets_in(drawing: Str, min_gap: Size, trill_gap: Size) -> List<Int> {
  var calls = Calls(min_gap, trill_gap), onsets = List<Int>()
  for at, mark in drawing.bytes {
    flux = match mark {
      '#' | '^' | '!' => 1.1
      '+' => 0.9
      else => 0.4
    }

    growth = Growth { is_far_louder: [mark == '!'], is_rising: [mark is '^' | '!'] }
    if calls.hear(at, flux, 1.0, 1.0, true, growth) is :onset { onsets.push(at) }
  }

  onsets
}

test "a trill is one call, though it outlasts the minimum gap" {
  expect onsets_in(".#..#..#..#..#..#", 4, 3) == [1]
}

test "a pause that's longer than the trill gap begins a new call" {
  expect onsets_in("#..#...#", 0, 3) == [0, 7]
}

test "a faint note keeps a call going, but doesn't begin one" {
  expect onsets_in("+..#..+..+..#....+", 0, 3) == [3]
}

test "onsets can be exactly the minimum gap apart, and no closer" {
  expect onsets_in("#....#...#", 5, 1) == [0, 5]
}

test "a call that begins within the minimum gap isn't reported late" {
  expect onsets_in("#..######..#", 5, 1) == [0, 11]
}

test "a far louder note begins a call while another goes on" {
  expect onsets_in("#..#.!..#..#..!", 4, 3) == [0, 5, 14]
}

test "a call's first note begins no other call while it rises" {
  expect onsets_in("#^!!^!#!!!!!", 2, 1) == [0, 7]
}

test "a far louder note within the minimum gap isn't reported late, and doesn't restart the gap" {
  expect onsets_in("#..#!!!#!", 5, 3) == [0, 8]
}

test "a flux of zero isn't a call, even at a threshold of zero" {
  var calls = Calls(0, 0)
  growth = Growth { is_far_louder: [true], is_rising: [true] }
  expect calls.hear(0, 0.0, 0.0, 0.0, true, growth) == :nothing
}
