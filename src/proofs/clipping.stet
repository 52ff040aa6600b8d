// Why a shortest clip loses no sample: two clippings hear the same frames, one with it and one
// without.

part of clipping

pub proof fn a_shortest_clip_only_adds(model: Model, clips: ClipSettings, readings: [Reading]) {
  decreases readings.size

  without = ClipSettings { ..clips, shortest_ms: 0 }

  claim clipping_of(model, clips, readings).adds_shortest_to(clipping_of(model, without, readings))

  if readings.size < first_middle { return }
  (earlier, reading) = (readings[..readings.size - 1], readings[readings.size - 1])
  a_shortest_clip_only_adds(model, clips, earlier)
  both_hear_a_frame(
    clipping_of(model, clips, earlier),
    clipping_of(model, without, earlier),
    model.frame_of(model.heard(earlier), reading, readings.size * model.hop()),
  )
}

proof fn both_hear_a_frame(lengthened: Clipping, without: Clipping, frame: Frame) {
  require lengthened.adds_shortest_to(without)

  claim after_hearing(lengthened, frame).adds_shortest_to(after_hearing(without, frame))

  if lengthened.has_room() { spans_ignore_the_shortest(lengthened, without, frame) }
}

proof fn spans_ignore_the_shortest(lengthened: Clipping, without: Clipping, frame: Frame) {
  require lengthened.adds_shortest_to(without), lengthened.has_room()

  claim spans_after(lengthened, frame).0.adds_shortest_to(spans_after(without, frame).0)
  claim identical(spans_after(lengthened, frame).1, spans_after(without, frame).1)
}

fn spans_after(before: Clipping, frame: Frame) -> (Spans, Step) {
  require before.has_room()

  var spans = before.spans
  step = spans.hear(before.cutter.position(), frame)
  (spans, step)
}
