// The stretches of a stream that are worth keeping.

// Positions are in samples, counted from the start of the stream.
pub data Clip {
  start: Size,
  // The first sample after the clip.
  end: Size,
  // This can be 0 where a long stretch was divided.
  onset_count: Size = 0,
  // The band's highest level while a call sounds in the clip, or 0 if none does. It's an amplitude,
  // where 1 is a tone at full scale.
  strength: F64 = 0.0,
}

pub fn Clip.has(self, sample: Int) -> Bool { @start <= sample < @end }

// Whether no clip is empty, and each one ends before the next starts, or just as it does.
pub spec fn are_in_order(clips: [Clip]) -> Bool {
  every later, clip in clips {
    clip.start < clip.end and every earlier in 0..later { clips[earlier].end <= clip.start }
  }
}
