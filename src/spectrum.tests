import random
import sim
import ./odd
import ./plain

fn magnitudes_of(frame: [i16], first: Size, last: Size) -> List<F32> {
  analyzer = Analyzer(frame.size, first, last)
  var state = List.filled(analyzer.state_size(), origin)
  var magnitudes = List.filled(analyzer.magnitude_count(), F32(0))
  for hop in frame.chunks(frame.size / 2) { analyzer.measure(hop, edit state, edit magnitudes) }
  magnitudes[analyzer.lead..][..analyzer.bin_count]
}

fn expect_plain_magnitudes(frame: [i16], first: Size, last: Size) {
  for i, magnitude in magnitudes_of(frame, first, last) {
    expect (F64(magnitude) - plain.magnitude(frame, first + i)).abs() < 1e-6
  }
}

test "every bin of a small frame agrees with the plain transform" (frame: [i16; 16]) {
  expect_plain_magnitudes(frame, 0, 8)
}

test "the lowest, middle and highest bins agree at every size of frame" {
  size = 1 << each(4..15)
  var rng = random.new(size)
  frame = List.filled_by(size, _ => i16(rng.below(65_536) - 32_768))
  first = each(0, size / 5, size / 2 - 4)
  expect_plain_magnitudes(frame, first, first + 4)
}

test "a tone's magnitudes add up to its amplitude, on a bin or between two" {
  cycles = each(40.0, 40.25, 40.5)
  frame = List.filled_by(512, i => {
    i16((8192.0 * (tau * cycles * F64(i) / 512.0).sin()).to_int_clamped(-8192, 8192))
  })

  level = magnitudes_of(frame, 30, 50).sum(magnitude => magnitude * magnitude).sqrt()
  expect (level - 0.25).abs() < 0.001
}

test "the magnitudes are exactly a textbook FFT's, at every size of frame" {
  size = 1 << each(4..15)
  var rng = random.new(size)
  frame = List.filled_by(size, _ => i16(rng.below(65_536) - 32_768))
  expect magnitudes_of(frame, 0, size / 2) == plain.magnitudes(frame)
}

test "the magnitudes of any band and any sound are exactly a textbook FFT's" (shift: u8) {
  size = 16 << Int(shift % 8)
  frame = odd.any_sound(size, 4 * size)
  last = Sim.below(size / 2 + 1)
  first = Sim.below(last + 1)
  expect magnitudes_of(frame, first, last) == plain.magnitudes(frame)[first..last + 1]
}
