import sim
import ./plain

// Returns the clips of a drawing with a character for each frame of 10 samples. A letter is an
// onset, a # is more of its call, and a digit is the level of a call that has no span.
fn drawn_clips(
  drawing: Str,
  lead_in: Size,
  tail: Size,
  longest: Size,
  shortest: Size = 0,
) -> List<Clip> {
  require every i, mark in drawing.bytes {
    mark != '#' or (i > 0 and (drawing[i - 1] == '#' or drawing[i - 1].is_letter()))
  }

  lengths = Lengths { hop: 10, lead_in, tail, longest, shortest, trill_gap: 30, pause: 30 }
  var cutter = Cutter(lengths, 0), clips = List<Clip>(), onset = 0
  for mark in drawing.bytes {
    at = cutter.position()
    level = F64(mark.to_digit(10) else if mark == '.' { 0 } else { 1 })
    spans_end = if mark == '#' { lengths.span_end(onset, at + 10) } else { cutter.end }
    cutter.hear(Step { level, spans_end, is_onset: mark.is_letter() })
    clips.extend(cutter.draft.finished())
    if mark.is_letter() { onset = at }
  }

  clips + rest_of(cutter, cutter.position())
}

fn rest_of(cutter: Cutter, stream_size: Size) -> List<Clip> {
  cutter.ended_at(stream_size).finished().list()
}

fn clip(start: Size, end: Size, onset_count: Size, strength: F64 = 1.0) -> Clip {
  Clip { start, end, onset_count, strength }
}

test "spans that touch are joined, and those a sample apart aren't" {
  expect drawn_clips("...a#....b.......", 20, 20, 1_000) == [clip(10, 120, 2)]
  expect drawn_clips("...a#....b.......", 20, 19, 1_000) == [clip(10, 69, 1), clip(70, 119, 1)]
}

test "a span is kept inside the stream, and only then cut to the longest length" {
  expect drawn_clips(".a#########...b", 25, 20, 60) == [clip(0, 60, 1), clip(115, 150, 1)]
}

test "a long stretch is divided from its start, and its remainder may have no call" {
  expect drawn_clips(".a..b........", 10, 25, 60) == [clip(0, 60, 2), clip(60, 75, 0, 0.0)]
}

test "an onset at a division is in the later clip" {
  expect drawn_clips(".a..b........", 10, 20, 40) == [clip(0, 40, 1), clip(40, 70, 1)]
}

test "a call with no span counts toward the strength of a clip that it sounds in" {
  expect drawn_clips("..97..a....", 30, 0, 100) == [clip(30, 70, 1, 7.0)]
}

test "a short clip is lengthened to exactly the shortest, and a long enough one isn't" {
  expect drawn_clips(".a..............", 0, 5, 100, shortest: 73) == [clip(10, 83, 1)]
  expect drawn_clips(".a###...........", 0, 5, 100, shortest: each(44, 45)) == [clip(10, 55, 1)]
  expect drawn_clips(".a..............", 0, 5, 100, shortest: 100) == [clip(10, 110, 1)]
}

test "a divided stretch's remainder is lengthened, but only if it has one" {
  expect drawn_clips(".a..b.............", 10, 25, 60, shortest: 50)
    == [clip(0, 60, 2), clip(60, 110, 0, 0.0)]
  expect drawn_clips(".a..b.............", 10, 25, 75, shortest: 50) == [clip(0, 75, 2)]
}

test "a short clip stops at the next one's start, and the next lead-in isn't in its strength" {
  expect drawn_clips("..a...5.9.b...........", 20, 0, 200, shortest: 100)
    == [clip(0, 80, 1, 5.0), clip(80, 180, 1, 9.0)]
}

test "a short clip stops at the stream's end" {
  expect drawn_clips(".a.....7", 0, 0, 200, shortest: 100) == [clip(10, 80, 1, 7.0)]
}

test "any spans give exactly the plain clips, wherever the stream ends" (frame_count: u8) {
  hop = sim.one_of([8, 16])
  (lead_in, tail) = (sim.one_of([0, 8, Sim.below(60)]), sim.one_of([0, 8, Sim.below(60)]))
  longest = lead_in + tail + 1 + sim.one_of([0, 7, Sim.below(200)])
  (shortest, pause) = (sim.one_of([0, longest, Sim.below(longest)]), Sim.below(100))
  lengths = Lengths { hop, lead_in, tail, longest, shortest, trill_gap: 0, pause }
  var cutter = Cutter(lengths, 0), given = List<Clip>()
  var calls = List<plain.Call>(), levels = List<F64>()
  rarity = 1 + Sim.below(20)
  for frame in 0..Int(frame_count) {
    at = frame * hop
    var spans_end = cutter.end

    // At an onset, each earlier call either goes on or is over for good.
    latest_onset = calls.last()?.onset else 0
    for edit call in calls {
      if call.end > latest_onset and at - call.end <= pause and Sim.below(4) == 0 {
        call.end = at + hop
        spans_end = max(spans_end, lengths.span_end(call.onset, call.end))
      }
    }

    is_onset = Sim.below(rarity) == 0
    if is_onset { calls.push(plain.Call { onset: at, end: at + hop }) }
    levels.push(F64(Sim.below(2) * Sim.below(100)))
    cutter.hear(Step { level: levels[frame], spans_end, is_onset })
    given.extend(cutter.draft.finished())

    size = at + hop + Sim.below(hop)
    expect given + rest_of(cutter, size)
      == plain.cut(calls, levels, hop, size, lead_in, tail, longest, shortest)
  }
}
