// The live detector for a caller who wants clips.

part of onsets

// Listens to one stream of samples, in one band, and gives both the onsets and the clips to keep.
pub type Clipper { detector: Detector, clipping: Clipping }

// How many items `feed` has written to the start of each buffer.
pub data Found { onset_count: Size, clip_count: Size }

// Sets aside all the memory that the clipper will ever use.
export fn Clipper.new(sample_rate: SampleRate, settings: Settings, clips: ClipSettings) -> Clipper
    fails BandTooHigh {
  detector = Detector(sample_rate, settings)
  Clipper { detector, clipping: Clipping(sample_rate, settings, clips) }
}

// Takes the next block of the stream, which may have any length. Writes the onsets that it reveals
// to `onsets`, as a Detector does, and the clips that it finishes to `clips`. The two have to have
// at least `room_for(block.size)` and `room_for_clips(block.size)` items.
export simd fn Clipper.feed(
  edit self,
  block: [i16],
  edit onsets: [Size],
  edit clips: [Clip],
) -> Found {
  require onsets.size >= @room_for(block.size), "onsets is shorter than room_for(block.len())"
  require clips.size >= @room_for_clips(block.size),
    "clips is shorter than room_for_clips(block.len())"
  require @samples_delivered() + block.size <= Size.largest(), "the stream is too long to count"

  claim never allocates
  claim never frees
  claim never panics
  claim terminates

  var onset_count = 0, clip_count = 0, at = 0
  while at < block.size {
    decreases block.size - at

    end = min(at + @detector.meter.missing, block.size)
    prefetch_hop(block, end)
    if @detector.advance(block[at..end]) is some(frame) {
      if frame.beginning is :onset {
        onsets[onset_count] = @samples_delivered() - @latency()
        onset_count += 1
      }

      @clipping.hear(frame)
      finished = @clipping.cutter.finished()
      clips[clip_count..clip_count + finished.size].copy_from(finished)
      clip_count += finished.size
    }

    at = end
  }

  Found { onset_count, clip_count }
}

// Writes the clips that `feed` hasn't given yet, as they'd be if the stream ended here, and returns
// how many there are. It changes nothing. `clips` has to have `room_for_clips(1)` items or more.
export fn Clipper.pending(self, edit clips: [Clip]) -> Size {
  require clips.size >= @room_for_clips(1), "clips is shorter than room_for_clips(1)"

  claim never allocates
  claim never frees

  @clipping.cutter.write_rest(@samples_delivered(), edit clips)
}

// Returns how long a buffer `feed` needs for the onsets of any block of up to this many samples.
export fn Clipper.room_for(self, block_size: Size) -> Size { @detector.room_for(block_size) }

// Returns how long a buffer `feed` needs for the clips of any block of up to this many samples.
export fn Clipper.room_for_clips(self, block_size: Size) -> Size {
  most_per_frame * @room_for(block_size)
}

// Returns how far before the start of its block an onset can be, in samples.
export fn Clipper.latency(self) -> Size { @detector.latency() }

// Returns how far before the start of its block a clip can begin, in samples. A pending clip begins
// no further than that before the end of the stream.
export fn Clipper.samples_to_keep(self) -> Size {
  lengths = @clipping.cutter.lengths
  lengths.longest + lengths.wait() + lengths.hop
}

// Returns the number of samples that have been fed so far.
export fn Clipper.samples_delivered(self) -> Size { @detector.samples_delivered() }

// Returns the flux that a call would now have to exceed.
export fn Clipper.threshold(self) -> F64 { @detector.threshold() }
