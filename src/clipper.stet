// The live detector for a caller who wants clips.

part of onsets

// Listens to one stream of samples, in one band, and gives both the onsets and the clips to keep.
pub type Clipper {
  pub readonly detector: Detector,
  clipping: Clipping,
  pub readonly clip_settings: ProofOnly<ClipSettings>,
}
  claim identical(
    @clipping,
    clipping_of(@detector.model, @clip_settings, @detector.meter.readings()),
  )
  claim @clipping.cutter.draft.onsets == @detector.reported
  claim every method {
    identical(@detector.model, old @detector.model) and @clip_settings == old @clip_settings
  }

// Every clip that `feed` has returned.
pub spec fn Clipper.given(self) -> [Clip] { @clipping.cutter.draft.given }

// Whether a clip that comes after this many samples starts in the audio that's kept, and the
// stream isn't yet a lead-in, a trill gap and 100 ms past its end.
spec fn Clipper.is_in_time(self, clip: Clip, delivered: Int) -> Bool {
  wait_ms = @clip_settings.lead_in_ms + @detector.settings().trill_gap_ms + 100
  clip.start >= delivered - @samples_to_keep()
    and 1000 * (delivered - clip.end) < wait_ms * @detector.sample_rate
}

// How many items `feed` has written to the start of each buffer.
pub data Found { onset_count: Size, clip_count: Size }

// Sets aside all the memory that the clipper will ever use.
export fn Clipper.new(sample_rate: SampleRate, settings: Settings, clips: ClipSettings) -> Clipper
    fails BandTooHigh {
  claim fails == (2 * settings.band.high_hz > sample_rate)
  claim if succeeds {
    identical(result.detector.model, Model { sample_rate, settings })
      and result.clip_settings == clips
  }

  claim if succeeds { result.detector.stream() == [] and result.given().is_empty() }

  detector = Detector(sample_rate, settings)
  Clipper {
    detector,
    clipping: Clipping(sample_rate, settings, clips),
    clip_settings: proof_only(clips),
  }
}

// Takes the next block of the stream, which may have any length. Writes the onsets that it reveals
// to `onsets`, as a Detector does, and the clips that it finishes to `clips`. The two have to have
// at least `room_for(block.size)` and `room_for_clips(block.size)` items.
export simd fn Clipper.feed(
  edit self,
  block: [i16],
  edit onsets: [Size],
  edit clips: [Clip],
) -> Found {
  require onsets.size >= @room_for(block.size), "onsets is shorter than room_for(block.len())"
  require clips.size >= @room_for_clips(block.size),
    "clips is shorter than room_for_clips(block.len())"
  require @samples_delivered() + block.size <= Size.largest(), "the stream is too long to count"

  claim never allocates
  claim never frees
  claim never panics
  claim terminates

  spec start = old @detector.delivered

  claim @detector.stream() == old @detector.stream() + block
  claim result.onset_count <= onsets.size and result.clip_count <= clips.size
  claim @detector.reported == old @detector.reported + onsets[..result.onset_count]
  claim identical(@given(), (old self).given() + clips[..result.clip_count])
  claim every onset in onsets[..result.onset_count] { onset > start - @latency() }
  claim every clip in clips[..result.clip_count] {
    @is_in_time(clip, start) and clip.end <= @samples_delivered()
  }

  var onset_count = 0, clip_count = 0, at = 0
  while at < block.size {
    invariant @detector.delivered == start + at and @latency() == old @latency()
    invariant onset_count <= onsets.size and clip_count <= clips.size

    // The samples before `at` have been taken.
    invariant @detector.stream() == old @detector.stream() + block[..at]

    // All that they revealed has been written.
    invariant @detector.reported == old @detector.reported + onsets[..onset_count]
    invariant identical(@given(), (old self).given() + clips[..clip_count])

    // None of it came late.
    invariant every onset in onsets[..onset_count] { onset > start - @latency() }
    invariant every clip in clips[..clip_count] {
      @is_in_time(clip, start) and clip.end <= start + at
    }

    // Frames end a hop apart.
    invariant onset_count * @latency() < at + @detector.meter.missing
    invariant clip_count.ceil_div(most_per_frame) * @latency() < at + @detector.meter.missing
    decreases block.size - at

    end = min(at + @detector.meter.missing, block.size)
    prefetch_hop(block, end)
    if @advance(block[at..end]) is some(frame) {
      if frame.beginning is :onset {
        onsets[onset_count] = @samples_delivered() - @latency()
        onset_count += 1
      }

      finished = @clipping.cutter.draft.finished()
      clips[clip_count..clip_count + finished.size].copy_from(finished)
      clip_count += finished.size
    }

    at = end
  }

  Found { onset_count, clip_count }
}

// Writes the clips that `feed` hasn't given yet, as they'd be if the stream ended here, and returns
// how many there are. It changes nothing. `clips` has to have `room_for_clips(1)` items or more.
export fn Clipper.pending(self, edit clips: [Clip]) -> Size {
  require clips.size >= @room_for_clips(1), "clips is shorter than room_for_clips(1)"

  claim never allocates
  claim never frees
  claim never panics
  claim terminates

  spec longest = @clip_settings.longest_ms * @detector.sample_rate / 1000
  spec shortest = @clip_settings.shortest_ms * @detector.sample_rate / 1000

  claim result <= clips.size
  claim identical(
    @given() + clips[..result],
    clips_in(@detector.model, @clip_settings, @detector.stream()),
  )
  claim are_clips_for(@given() + clips[..result], @detector.reported, @samples_delivered(), longest)
  claim are_long_enough(@given() + clips[..result], min(shortest, longest), @samples_delivered())
  claim every clip in clips[..result] { @is_in_time(clip, @samples_delivered()) }

  rest = @clipping.cutter.ended_at(@samples_delivered())
  clips[..rest.finished().size].copy_from(rest.finished())
  rest.finished().size
}

// Returns how long a buffer `feed` needs for the onsets of any block of up to this many samples.
export fn Clipper.room_for(self, block_size: Size) -> Size { @detector.room_for(block_size) }

// Returns how long a buffer `feed` needs for the clips of any block of up to this many samples.
export fn Clipper.room_for_clips(self, block_size: Size) -> Size {
  most_per_frame * @room_for(block_size)
}

// Returns how far before the start of its block an onset can be, in samples.
export fn Clipper.latency(self) -> Size { @detector.latency() }

// Returns how far before the start of its block a clip can begin, in samples. A pending clip begins
// no further than that before the end of the stream.
export fn Clipper.samples_to_keep(self) -> Size {
  lengths = @clipping.cutter.lengths
  lengths.longest + lengths.wait() + lengths.hop
}

// Returns the number of samples that have been fed so far.
export fn Clipper.samples_delivered(self) -> Size { @detector.samples_delivered() }

// Returns the flux that a call would now have to exceed.
export fn Clipper.threshold(self) -> F64 { @detector.threshold() }

// Does what a detector's `advance` does, and passes the frame on.
inline fn Clipper.advance(edit self, samples: [i16]) -> Frame? {
  require samples.size <= @detector.meter.missing
  require @detector.delivered + samples.size <= Size.largest()

  spec was_missing = old @detector.meter.missing

  // These spare `feed` from looking inside, which makes its proof long and unsteady.
  claim @detector.delivered == old @detector.delivered + samples.size
  claim @detector.stream() == old @detector.stream() + samples and @latency() == old @latency()
  claim @detector.meter.missing
    == if samples.size == was_missing { @latency() } else { was_missing - samples.size }
  claim result is none or (samples.size == was_missing and @detector.delivered >= @latency())
  claim @detector.reported
    == if result?.beginning == :onset {
      old @detector.reported + [@detector.delivered - @latency()]
    } else {
      old @detector.reported
    }

  claim @samples_to_keep() == old @samples_to_keep()
  claim identical(
    @given(),
    (old self).given() + if result is none { [] } else { @clipping.cutter.draft.finished() },
  )
  claim if result is not none {
    every clip in @clipping.cutter.draft.finished() {
      @is_in_time(clip, @samples_delivered() - 1) and clip.end <= @samples_delivered()
    }
  }

  frame = try @detector.advance(samples)
  prove @clipping.cutter.position() == @detector.delivered - @detector.latency()
  spec before = @clipping
  spec readings = @detector.meter.readings()
  prove identical(readings[..readings.size - 1], old @detector.meter.readings())
  @clipping.hear(frame)
  prove identical(@clipping, after_hearing(before, frame))
  proof unfold clipping_of(@detector.model, @clip_settings, readings)
  prove identical(@clipping, clipping_of(@detector.model, @clip_settings, readings))
  frame
}
