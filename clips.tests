// Which clips are kept around clear calls.

import ./listening { clip_live, detect, expect_calls, expect_clips, pending_in, scene_clips }
import ./onsets { Clipper }
import ./src/clips { Clip }
import ./src/scenes { Scene, evenly, quiet_hedge, warbler }
import ./src/tuning { ClipSettings, Settings }

const rate = 48_000
const usual = ClipSettings {}

// Each note has its start, its end and its amplitude.
fn hedge_with(notes: [(F64, F64, F64)], seconds: F64 = 20.0) -> Scene {
  var scene = quiet_hedge(rate, seconds)
  for (start, end, amplitude) in notes { scene.add_note(start, end - start, 3_800.0, amplitude) }
  scene
}

test "a note, a whistle and a trill each get a clip of their own length, even in gusts" {
  var scene = Scene(rate, 20.0)
  gust = each(0.0, 0.004)
  scene.add_hiss(1, time => 0.001 + gust * time.sin().powi(2))
  scene.add_note(1.0, 0.15, 3_800.0, 0.1)
  scene.add_note(4.0, 3.0, 3_800.0, 0.3)
  scene.add_notes(evenly(20, 0.06, from: 10.0), 0.03, 3_800.0, 0.05)
  expected = [(0.75, 1.65, 1, 0.1), (3.75, 7.5, 1, 0.3), (9.75, 11.67, 1, 0.05)]
  expect_clips(scene_clips(scene), rate, expected)
}

test "a constant offset changes no onset and no clip" {
  var scene = hedge_with([(1.0, 1.15, 0.1)], seconds: 10.0)
  scene.add_offset(0.25)
  expect_calls(scene, [1.0])
  expect_clips(scene_clips(scene), rate, [(0.75, 1.65, 1, 0.1)])
}

test "close calls share a clip, unless there's no lead-in and no tail" {
  scene = hedge_with([(1.0, 1.15, 0.1), (1.8, 1.95, 0.1), (3.0, 3.15, 0.1)])
  expect_clips(scene_clips(scene), rate, [(0.75, 2.45, 2, 0.1), (2.75, 3.65, 1, 0.1)])

  bare = scene_clips(scene, ClipSettings { lead_in_ms: 0, tail_ms: 0 })
  expect_clips(bare, rate, [(1.0, 1.15, 1, 0.1), (1.8, 1.95, 1, 0.1), (3.0, 3.15, 1, 0.1)])
  expect bare.map(clip => F64(clip.start) / F64(rate)) == detect(scene)
}

test "a long stretch is divided into clips of the longest length" {
  scene = hedge_with(evenly(10, 1.0).map(at => (at, at + 0.5, 0.1)))
  clips = scene_clips(scene, ClipSettings { longest_ms: 4_000 })
  expect_clips(clips, rate, [(0.75, 4.75, 4, 0.1), (4.75, 8.75, 4, 0.1), (8.75, 11.0, 2, 0.1)])
  for i in 0..2 {
    expect clips[i].end - clips[i].start == 192_000 and clips[i + 1].start == clips[i].end
  }
}

test "a call that's divided gives its strength to both clips" {
  scene = hedge_with([(1.0, 3.0, 0.1), (3.5, 5.5, 0.3)])
  clips = scene_clips(scene, ClipSettings { longest_ms: 4_000 })
  expect_clips(clips, rate, [(0.75, 4.75, 2, 0.3), (4.75, 6.0, 0, 0.3)])
}

test "a dropped call lengthens the span that it begins in, and otherwise isn't kept" {
  var scene = hedge_with([(1.0, 1.1, 0.1), (1.4, 3.4, 0.3)])
  expect_clips(scene_clips(scene), rate, [(0.75, 3.9, 1, 0.3)])

  scene.add_note(4.5, 0.15, 3_800.0, 0.1)
  clips = scene_clips(scene, usual, Settings { ..warbler, min_gap_ms: 5_000 })
  expect_clips(clips, rate, [(0.75, 3.9, 1, 0.3)])
}

test "a call that lasts too long is cut at the longest clip" {
  clips = scene_clips(hedge_with([(1.0, 16.0, 0.1)]))
  expect_clips(clips, rate, [(0.75, 10.75, 1, 0.1)])
  expect clips[0].end - clips[0].start == 480_000
}

test "a loud call over a cricket ends when it does" {
  var scene = hedge_with([(15.0, 15.15, 0.3)])
  scene.add_cricket(evenly(19 * 8, 0.125))
  expect_clips(scene_clips(scene), rate, [(0.75, 10.75, 1, 0.01), (14.75, 15.65, 1, 0.3)])
}

test "clips stay inside the stream, and the last one comes by asking" {
  scene = hedge_with([(0.1, 0.25, 0.1), (1.5, 2.0, 0.1)], seconds: 2.0)
  expected = scene_clips(scene)
  expect_clips(expected, rate, [(0.0, 0.75, 1, 0.1), (1.25, 2.0, 1, 0.1)])
  expect expected[0].start == 0 and expected[1].end == 96_000

  var clipper = Clipper(rate, warbler, usual), given = List<Clip>()
  var onsets = List.filled(clipper.room_for(480), Size(0))
  var clips = List.filled(clipper.room_for_clips(480), Clip { start: 0, end: 0 })
  expect pending_in(clipper) == []
  for block in scene.samples().chunks(480) {
    found = clipper.feed(block, edit onsets, edit clips)
    given.extend(clips[..found.clip_count])
    expect pending_in(clipper).all(clip => clip.end <= clipper.samples_delivered())
    if clipper.samples_delivered() >= scene.index(1.35) { expect given == expected[..1] }
  }

  expect pending_in(clipper) == expected[1..]
}

test "an empty stream has no clips" { expect scene_clips(Scene(rate, 0.0)) == [] }

test "the longest clip may be just a millisecond more than the lead-in and the tail" {
  scene = hedge_with([(1.0, 2.0, 0.1)])
  clips = scene_clips(scene, ClipSettings { longest_ms: 751 })
  (onsets, _) = clip_live(scene.samples(), rate, warbler, usual, 1_024)
  expect clips.map(clip => (clip.start, clip.end - clip.start)) == [(onsets[0] - 12_000, 36_048)]
}

const three_seconds = ClipSettings { shortest_ms: 3_000 }

fn sizes_of(clips: [Clip]) -> List<Int> { clips.map(clip => clip.end - clip.start) }

test "a note and a trill are lengthened to the shortest clip, and a long whistle isn't" {
  var scene = hedge_with([(1.0, 1.15, 0.1), (6.0, 9.0, 0.3)])
  scene.add_notes(evenly(20, 0.06, from: 12.0), 0.03, 3_800.0, 0.05)
  (clips, before) = (scene_clips(scene, three_seconds), scene_clips(scene, usual))
  expect_clips(clips, rate, [(0.75, 3.75, 1, 0.1), (5.75, 9.5, 1, 0.3), (11.75, 14.75, 1, 0.05)])
  expect_clips(before, rate, [(0.75, 1.65, 1, 0.1), (5.75, 9.5, 1, 0.3), (11.75, 13.67, 1, 0.05)])
  expect sizes_of([clips[0], clips[2]]) == [144_000, 144_000] and clips[1] == before[1]
  expect clips.map(clip => clip.start) == before.map(clip => clip.start)
}

test "joined spans are measured together, and their clip comes once, after its new end" {
  scene = hedge_with([(1.0, 1.15, 0.1), (1.8, 1.95, 0.1)])
  expected = scene_clips(scene, three_seconds)
  expect_clips(expected, rate, [(0.75, 3.75, 2, 0.1)])
  expect sizes_of(expected) == [144_000]

  var clipper = Clipper(rate, warbler, three_seconds), given = List<Clip>()
  var onsets = List.filled(clipper.room_for(480), Size(0))
  var clips = List.filled(clipper.room_for_clips(480), Clip { start: 0, end: 0 })
  for block in scene.samples().chunks(480) {
    found = clipper.feed(block, edit onsets, edit clips)
    given.extend(clips[..found.clip_count])
    if clipper.samples_delivered() <= scene.index(3.5) { expect given == [] }
    if clipper.samples_delivered() >= scene.index(4.35) { expect given == expected }
  }
}

test "a short clip at the stream's start is lengthened from sample 0" {
  clips = scene_clips(hedge_with([(0.1, 0.25, 0.1)]), three_seconds)
  expect_clips(clips, rate, [(0.0, 3.0, 1, 0.1)])
  expect (clips[0].start, clips[0].end) == (0, 144_000)
}

test "the remainder of a divided stretch is lengthened" {
  scene = hedge_with(evenly(10, 1.0).map(at => (at, at + 0.5, 0.1)))
  clips = scene_clips(scene, ClipSettings { ..three_seconds, longest_ms: 4_000 })
  expect_clips(clips, rate, [(0.75, 4.75, 4, 0.1), (4.75, 8.75, 4, 0.1), (8.75, 11.75, 2, 0.1)])
  expect sizes_of(clips) == [192_000, 192_000, 144_000]
}

test "a dropped call in the added audio adds to a clip's strength, but not to its length" {
  scene = hedge_with([(1.0, 1.15, 0.1), (3.0, 5.0, 0.3)])
  clips = scene_clips(scene, three_seconds, Settings { ..warbler, min_gap_ms: 5_000 })
  expect_clips(clips, rate, [(0.75, 3.75, 1, 0.3)])
  expect sizes_of(clips) == [144_000]
}

test "the shortest clip is rounded down to whole samples" {
  var scene = quiet_hedge(44_100)
  scene.add_note(1.0, 0.15, 3_800.0, 0.1)
  clips = scene_clips(scene, ClipSettings { lead_in_ms: 0, tail_ms: 0, shortest_ms: 2_999 })
  expect_clips(clips, 44_100, [(1.0, 4.0, 1, 0.1)])
  expect sizes_of(clips) == [132_255]
  expect [F64(clips[0].start) / 44_100.0] == detect(scene)
}

test "a short clip isn't lengthened into the next one, or past the stream's end" {
  scene = hedge_with([(1.0, 1.15, 0.1), (3.0, 3.15, 0.3), (19.0, 19.15, 0.1)])
  clips = scene_clips(scene, three_seconds)
  expect_clips(clips, rate, [(0.75, 2.75, 1, 0.1), (2.75, 5.75, 1, 0.3), (18.75, 20.0, 1, 0.1)])
  expect clips[0].end == clips[1].start and clips[2].end == 960_000
}

test "a short clip isn't lengthened past the longest clip" {
  lengths = ClipSettings { longest_ms: 2_000, shortest_ms: each(2_000, 2_001, 4_294_967_295) }
  expect sizes_of(scene_clips(hedge_with([(1.0, 1.15, 0.1)]), lengths)) == [96_000]
}
