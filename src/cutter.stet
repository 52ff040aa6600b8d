// Joins spans into stretches and divides those into clips, a frame at a time. Positions are in
// samples, and a frame stands for the hop after its middle.

import ./clips { Clip, Lengths }
import ./flux { Hop }
import ./threshold { larger }

// A span is no longer than a clip, so a frame can finish two clips of one stretch, and one more.
pub const most_per_frame = 3

// What a frame means for the clips.
pub data Step {
  // The band's level if a call sounds, or else 0.
  level: F64,
  // How far the spans of the onsets before this frame now reach.
  spans_end: Int,
  is_onset: Bool,
}

pub type Cutter {
  pub readonly lengths: Lengths,
  // How far the spans reach. That may be past the stream's end.
  pub readonly end: Int = 0,
  levels: Levels,
  draft: Draft,
}

// `position` is the middle of the first frame.
pub fn Cutter.new(lengths: Lengths, position: Size) -> Cutter {
  hop = lengths.hop
  Cutter {
    lengths,
    levels: Levels { hop, position, ring: List.filled(lengths.wait().ceil_div(hop) + 1, F32(0)) },
    draft: Draft { longest: lengths.longest },
  }
}

// Returns the middle of the next frame.
pub fn Cutter.position(self) -> Size { @levels.position }

// Takes the next frame. Earlier spans can only grow while their last clip waits for more.
pub inline fn Cutter.hear(edit self, step: Step) {
  proved require step.spans_end == @end
    or (step.spans_end > @end and @position() <= @end + @lengths.wait())

  at = @position()
  @levels.push(step.level)
  (@end, @draft.count) = (step.spans_end, 0)
  if step.is_onset {
    start = @lengths.span_start(at)
    if start > @end {
      @draft.extend_to(@end, @levels)
      @draft.restart_at(start)
    }

    @end = max(@end, @lengths.span_end(at, @position()))
    @draft.extend_to(at, @levels)
    @draft.clip.onset_count += 1
  }

  @draft.extend_to(min(@end, @position()), @levels)
  if @position() > @end + @lengths.wait() { @draft.restart_at(@end) }
}

// Returns the clips that the latest frame finished.
pub fn Cutter.finished(self) -> [Clip] { @draft.finished[..@draft.count] }

// Writes the clips that aren't finished, as they'd be if the stream ended before the next frame,
// and returns how many there are.
pub fn Cutter.write_rest(self, stream_size: Size, edit clips: [Clip]) -> Size {
  require clips.size >= most_per_frame

  var rest = Draft { ..@draft, count: 0 }
  rest.extend_to(min(@end, stream_size), @levels)
  rest.restart_at(rest.clip.end)
  clips[..rest.count].copy_from(rest.finished[..rest.count])
  rest.count
}

// The clip that's being made, as far as it's certain, and those that have just been finished.
type Draft {
  longest: Size,
  clip: Clip = Clip { start: 0, end: 0 },
  finished: [Clip; most_per_frame] = [Clip { start: 0, end: 0 }; most_per_frame],
  count: Size = 0,
}

// Keeps the samples up to `end`, and finishes each clip that reaches the longest length.
inline fn Draft.extend_to(edit self, end: Size, levels: Levels) {
  while @clip.end < end {
    decreases end - @clip.end

    to = min(end, @clip.start + @longest)
    @clip.strength = larger(levels.highest(@clip.end, to), @clip.strength)
    @clip.end = to
    if to - @clip.start == @longest { @restart_at(to) }
  }
}

// Finishes the clip, unless it's empty, and begins an empty one.
inline fn Draft.restart_at(edit self, start: Size) {
  if @clip.start < @clip.end {
    @finished[@count] = @clip
    @count += 1
  }

  @clip = Clip { start, end: start }
}

// The levels of the latest frames. A call with no span of its own can sound in what later turns out
// to be a lead-in, or a pause in another call.
type Levels {
  hop: Hop,
  // The end of the latest frame.
  position: Size,
  // A level is worked out in single precision, so nothing is lost.
  ring: List<F32>,
  latest: Size = 0,
}

inline fn Levels.push(edit self, level: F64) {
  @latest = if @latest + 1 < @ring.size { @latest + 1 } else { 0 }
  @ring[@latest] = F32(level)
  @position += @hop
}

// Returns the highest level from one sample to just before another. Samples after the latest frame
// have its level.
fn Levels.highest(self, from: Size, to: Size) -> F64 {
  var highest = 0.0
  for age in max(@position - to, 0) / @hop..=max(@position - 1 - from, 0) / @hop {
    slot = if age <= @latest { @latest - age } else { @latest - age + @ring.size }
    highest = larger(F64(@ring[slot]), highest)
  }

  highest
}
