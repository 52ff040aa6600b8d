// The stretches of a stream that are worth keeping.

import ./flux { Hop, frame_size_for }
import ./tuning { ClipSettings, SampleRate, Settings, samples_in }

// Positions are in samples, counted from the start of the stream.
pub data Clip {
  start: Size,
  // The first sample after the clip.
  end: Size,
  // This can be 0 where a long stretch was divided.
  onset_count: Size = 0,
  // The band's highest level while a call sounds in the clip, or 0 if none does. It's an amplitude,
  // where 1 is a tone at full scale.
  strength: F64 = 0.0,
}

pub fn Clip.has(self, sample: Int) -> Bool { @start <= sample < @end }

// Whether no clip is empty, and each one ends before the next starts, or just as it does.
pub spec fn are_in_order(clips: [Clip]) -> Bool {
  every later, clip in clips {
    clip.start < clip.end and every earlier in 0..later { clips[earlier].end <= clip.start }
  }
}

// Whether each of a stream's onsets is in exactly one clip, which counts it, and each clip is
// inside the stream and no longer than `longest`.
pub spec fn are_clips_for(clips: [Clip], onsets: [Size], stream_size: Int, longest: Int) -> Bool {
  are_in_order(clips)
    and (every onset in onsets {
      any clip in clips { clip.has(onset) }
    })
    and every clip in clips {
      clip.end <= stream_size
        and clip.end - clip.start <= longest
        and clip.onset_count == onsets.count(onset => clip.has(onset))
    }
}

// Whether each clip has the shortest length, or else has run into the next one or into `end`.
pub spec fn are_long_enough(clips: [Clip], shortest: Int, end: Int) -> Bool {
  every i, clip in clips {
    clip.end - clip.start >= shortest
      or clip.end == if i + 1 < clips.size { clips[i + 1].start } else { end }
  }
}

// A whistle hides the start of the next one for up to about this long after the trill gap, so a
// call waits that much longer for another note. With a hop more, it has to stay under 100 ms.
const spare_pause_ms = 70

// No setting is longer than this, in samples.
type Length = Int where 0 <= it <= 1 << 42

// One band's settings, in samples.
pub data Lengths {
  hop: Hop,
  lead_in: Length,
  tail: Length,
  longest: Length,
  shortest: Length,
  trill_gap: Length,
  // A call is over once it hasn't sounded for longer than this.
  pause: Length,
} where lead_in + tail < longest, shortest <= longest, trill_gap <= pause

pub fn Lengths.new(sample_rate: SampleRate, settings: Settings, clips: ClipSettings) -> Lengths {
  longest = Int(clips.longest_ms) * sample_rate / 1000
  Lengths {
    hop: frame_size_for(sample_rate) / 2,
    lead_in: Int(clips.lead_in_ms) * sample_rate / 1000,
    tail: Int(clips.tail_ms) * sample_rate / 1000,
    longest,
    // No clip may be longer than the longest, even if the shortest is set higher.
    shortest: min(Int(clips.shortest_ms) * sample_rate / 1000, longest),
    trill_gap: samples_in(settings.trill_gap_ms, sample_rate),
    pause: (Int(settings.trill_gap_ms) + spare_pause_ms) * sample_rate / 1000,
  }
}

// Whether `other` is the same, but with no shortest clip.
pub spec fn Lengths.adds_shortest_to(self, other: Lengths) -> Bool {
  other == Lengths { ..self, shortest: 0 }
}

// How long after a clip's end another note, or another onset's lead-in, can still add to it.
pub fn Lengths.wait(self) -> Size { max(@lead_in, @pause) }

// Returns where an onset's span starts.
pub fn Lengths.span_start(self, onset: Size) -> Size { max(onset - @lead_in, 0) }

// Returns where an onset's span ends if its call ends here, and the stream goes on.
pub fn Lengths.span_end(self, onset: Size, call_end: Size) -> Int {
  min(call_end + @tail, @span_start(onset) + @longest)
}
