// Turns one band's frames into clips. The recorder and the desk both use it.

part proofs/clipping

import ./calls { Frame }
import ./clips { Clip, Lengths }
import ./cutter { Cutter, Step }
import ./flux { Reading }
import ./model { Model }
import ./spans { Spans }
import ./tuning { ClipSettings, SampleRate, Settings }

// The first frame that has a flux has its middle this many hops in.
const first_middle = 3

pub type Clipping { spans: Spans, pub readonly cutter: Cutter }
  claim @spans.lengths == @cutter.lengths
  claim @spans.end() == @cutter.end and @spans.is_before(@cutter.position())

pub fn Clipping.new(sample_rate: SampleRate, settings: Settings, clips: ClipSettings) -> Clipping {
  require 2 * Int(settings.band.high_hz) <= sample_rate

  claim never panics
  claim terminates
  claim result.cutter.lengths == Lengths(sample_rate, settings, clips)
  claim result.cutter.position() == first_middle * result.cutter.lengths.hop
  claim result.cutter.end == 0
  claim result.cutter.draft.given.is_empty() and result.cutter.draft.onsets.is_empty()

  spans = Spans(sample_rate, settings, clips)
  Clipping { cutter: Cutter(spans.lengths, first_middle * spans.lengths.hop), spans }
}

// Whether `other` has heard the same with no shortest clip, and keeps nothing that this doesn't.
pub spec fn Clipping.adds_shortest_to(self, other: Clipping) -> Bool {
  @spans.adds_shortest_to(other.spans) and @cutter.adds_shortest_to(other.cutter)
}

// Whether the end of another frame can be counted.
pub fn Clipping.has_room(self) -> Bool {
  @cutter.position() + @cutter.lengths.hop <= Size.largest()
}

// Takes the next frame. The cutter's draft then has the clips that it finished.
pub fn Clipping.hear(edit self, frame: Frame) {
  proved require @has_room()

  spec before = old @cutter.draft
  spec at = old @cutter.position()

  claim never panics
  claim terminates
  claim @cutter.lengths == old @cutter.lengths and @cutter.position() == at + @cutter.lengths.hop
  claim @cutter.draft.onsets
    == if frame.beginning is :onset { before.onsets + [at] } else { before.onsets }
  claim identical(@cutter.draft.given, before.given + @cutter.draft.finished())
  claim @cutter.draft.has_finished_since(at - @cutter.lengths.wait())

  @cutter.hear(@spans.hear(@cutter.position(), frame))
}

// A whole stream's clips: those that are given live, and then those that are pending at its end.
pub spec fn clips_in(model: Model, clips: ClipSettings, samples: [i16]) -> [Clip] {
  clipping_of(model, clips, model.readings_in(samples)).cutter.ended_at(samples.size).given
}

// What becomes of a stream's readings. It runs the code above on the model's frames, so whatever
// matches it depends on nothing but the samples and the settings.
pub spec fn clipping_of(model: Model, clips: ClipSettings, readings: [Reading]) -> Clipping {
  spec position = max(readings.size + 1, first_middle) * model.hop()

  claim result.cutter.lengths == Lengths(model.sample_rate, model.settings, clips)
  claim result.cutter.position() <= position
  claim if readings.size < first_middle { result.cutter.end == 0 }
  claim if position <= Size.largest() { result.cutter.position() == position }

  if readings.size < first_middle { return Clipping(model.sample_rate, model.settings, clips) }

  (earlier, reading) = (readings[..readings.size - 1], readings[readings.size - 1])
  frame = model.frame_of(model.heard(earlier), reading, readings.size * model.hop())
  after_hearing(clipping_of(model, clips, earlier), frame)
}

pub fn after_hearing(before: Clipping, frame: Frame) -> Clipping {
  var clipping = before
  if before.has_room() { clipping.hear(frame) }
  clipping
}

// Keeps all of a band's clips, for a rescan.
pub type Collector { pub readonly clipping: Clipping, clips: List<Clip> = [] }
  claim identical(@clips, @clipping.cutter.draft.given)

pub spec fn Collector.has_heard(
  self,
  model: Model,
  clips: ClipSettings,
  readings: [Reading],
) -> Bool {
  opaque

  identical(@clipping, clipping_of(model, clips, readings))
}

pub fn Collector.new(
  sample_rate: SampleRate,
  settings: Settings,
  clips: ClipSettings,
) -> Collector {
  require 2 * Int(settings.band.high_hz) <= sample_rate

  Collector { clipping: Clipping(sample_rate, settings, clips) }
}

pub fn Collector.hear(edit self, frame: Frame) {
  proved require @clipping.has_room()

  claim identical(@clipping, after_hearing(old @clipping, frame))

  @clipping.hear(frame)
  @clips.extend(@clipping.cutter.draft.finished())
}

// Returns the clips of a recording that ends before another frame.
pub fn Collector.all_clips(self, recording_size: Size) -> List<Clip> {
  proved require recording_size >= @clipping.cutter.position() or @clipping.cutter.end == 0

  claim identical(result, @clipping.cutter.ended_at(recording_size).given)

  @clips + @clipping.cutter.ended_at(recording_size).finished()
}
