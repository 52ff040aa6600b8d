// Joins spans into stretches, divides those into clips and lengthens the short ones, a frame at a
// time. Positions are in samples, and a frame stands for the hop after its middle.

import ./clips { Clip, Lengths, are_clips_for, are_in_order, are_long_enough }
import ./flux { Hop }
import ./threshold { larger }

// A span is no longer than a clip, so a frame can finish two clips of one stretch, and one more.
pub const most_per_frame = 3

// What a frame means for the clips.
pub data Step {
  // The band's level if a call sounds, or else 0.
  level: F64,
  // How far the spans of the onsets before this frame now reach.
  spans_end: Int,
  is_onset: Bool,
}

pub type Cutter {
  pub readonly lengths: Lengths,
  // How far the spans reach. That may be past the stream's end.
  pub readonly end: Int = 0,
  levels: Levels,
  pub readonly draft: Draft,
}
  claim @levels.hop == @lengths.hop and @levels.reach() >= @lengths.wait() + @lengths.hop
  claim @draft.longest == @lengths.longest and @draft.shortest == @lengths.shortest
  claim @draft.is_open()
  // Everything that's certain to be kept is in the draft, and one span is all that can be left.
  claim @draft.clip.end >= min(@end, @position()) and @end <= @draft.clip.end + @lengths.longest
  // A clip only gets past its spans where no later span can reach.
  claim @draft.clip.end <= max(min(@end, @position()), @position() - @lengths.wait())
  claim @end >= 0 and if @end == 0 { @draft.clip.end == 0 }
  claim @draft.clip.start == @draft.clip.end or @position() <= @draft.clip.end + @lengths.wait()
  claim @draft.clip.onset_count <= @position()
  claim @draft.has_lengthened()
  claim if @lengths.shortest == 0 and @draft.clip.start < @draft.clip.end {
    @draft.clip.end <= @end
  }

// `position` is the middle of the first frame.
pub fn Cutter.new(lengths: Lengths, position: Size) -> Cutter {
  claim result.lengths == lengths and result.position() == position and result.end == 0
  claim result.draft.given.is_empty() and result.draft.onsets.is_empty()

  hop = lengths.hop
  Cutter {
    lengths,
    levels: Levels { hop, position, ring: List.filled(lengths.wait().ceil_div(hop) + 1, F32(0)) },
    draft: Draft { longest: lengths.longest, shortest: lengths.shortest },
  }
}

// Returns the middle of the next frame.
pub fn Cutter.position(self) -> Size { @levels.position }

// Takes the next frame. Earlier spans can only grow while their last clip waits for more.
pub inline fn Cutter.hear(edit self, step: Step) {
  require @position() + @lengths.hop <= Size.largest()
  proved require step.spans_end == @end
    or (step.spans_end > @end and @position() <= @end + @lengths.wait())
  proved require step.spans_end <= min(@end, @position()) + @lengths.longest

  spec middle = old @position()

  claim @lengths == old @lengths and @position() == middle + @lengths.hop
  claim @end
    == if step.is_onset {
      max(step.spans_end, @lengths.span_end(middle, @position()))
    } else {
      step.spans_end
    }

  claim @draft.onsets
    == if step.is_onset { old @draft.onsets + [middle] } else { old @draft.onsets }
  claim identical(@draft.given, old @draft.given + @draft.finished())
  claim @draft.has_finished_since(middle - @lengths.wait())

  // Only a shortest clip adds anything to the spans.
  claim every sample: Int {
    is_due = (old self).draft.keeps(sample) or (old self).is_spanned_by(step, sample)
    if is_due { @draft.keeps(sample) } else { @lengths.shortest > 0 or not @draft.keeps(sample) }
  }

  (at, next) = (@position(), @position() + @lengths.hop)
  @levels.push(step.level)
  @draft.forget_finished()
  @end = step.spans_end
  if step.is_onset {
    start = @lengths.span_start(at)
    if start > @end {
      @draft.extend_to(@end, @levels)
      @draft.lengthen_toward(start, @levels)
      @draft.restart_at(start)
    }

    @end = max(@end, @lengths.span_end(at, next))
    @draft.extend_to(at, @levels)
    @draft.count_onset()
  }

  @draft.extend_to(min(@end, next), @levels)

  // Until the wait has passed, a sample may yet turn out to be in a span, such as the next lead-in.
  settled = next - @lengths.wait()
  if settled > @end {
    @draft.lengthen_toward(settled, @levels)
    if not @draft.is_short() { @draft.restart_at(@draft.clip.end) }
  }
}

// Whether the next frame makes it certain that a sample is in a span. Samples that were certain
// before it may be left out.
pub spec fn Cutter.is_spanned_by(self, step: Step, sample: Int) -> Bool {
  (at, next) = (@position(), @position() + @lengths.hop)
  (from, start) = (min(@end, at), @lengths.span_start(at))
  is_in_new_span = (if start > step.spans_end { start } else { from }) <= sample
    and sample < min(max(step.spans_end, min(next + @lengths.tail, start + @lengths.longest)), next)
  from <= sample < min(step.spans_end, next) or (step.is_onset and is_in_new_span)
}

// Whether `other` has the same spans but no shortest clip, and keeps nothing that this doesn't.
pub spec fn Cutter.adds_shortest_to(self, other: Cutter) -> Bool {
  @lengths.adds_shortest_to(other.lengths)
    and (@end, @position()) == (other.end, other.position())
    and every sample: Int {
      if other.draft.keeps(sample) { @draft.keeps(sample) }
    }
}

// Returns the draft as it would be if the stream ended before the next frame. Its finished clips
// are those that were still to come.
pub fn Cutter.ended_at(self, stream_size: Size) -> Draft {
  proved require stream_size >= @position() or @end == 0

  claim never panics
  claim terminates
  claim identical(result.given, @draft.given + result.finished())
  claim are_clips_for(result.given, @draft.onsets, stream_size, @lengths.longest)
  claim are_long_enough(result.given, @lengths.shortest, stream_size)
  claim every sample: Int {
    is_due = @draft.keeps(sample) or min(@end, @position()) <= sample < min(@end, stream_size)
    is_kept = any clip in result.given { clip.has(sample) }
    if is_due { is_kept } else { @lengths.shortest > 0 or not is_kept }
  }

  claim result.has_finished_since(@position() - @lengths.wait())

  var rest = @draft
  rest.forget_finished()
  rest.extend_to(min(@end, stream_size), @levels)
  rest.lengthen_toward(stream_size, @levels)
  rest.restart_at(rest.clip.end)
  rest
}

// The clip that's being made, as far as it's certain, and those that have just been finished.
pub type Draft {
  pub readonly longest: Size,
  pub readonly shortest: Size,
  clip: Clip = Clip { start: 0, end: 0 },
  done: [Clip; most_per_frame] = [Clip { start: 0, end: 0 }; most_per_frame],
  count: Size = 0,
  // Every clip that has been finished, and those before the latest few.
  pub readonly given: ProofOnly<List<Clip>> = proof_only([]),
  earlier: ProofOnly<List<Clip>> = proof_only([]),
  pub readonly onsets: ProofOnly<List<Size>> = proof_only([]),
}
  claim @count <= most_per_frame and identical(@given, @earlier + @done[..@count])
  claim @longest > 0 and 0 <= @clip.end - @clip.start <= @longest
  claim are_in_order(@given)
  claim @shortest <= @longest
  claim every clip in @given {
    clip.end <= @clip.start
      and clip.end - clip.start <= @longest
      and clip.onset_count == @onsets.count(onset => clip.has(onset))
  }
  claim every onset in @onsets {
    onset >= @clip.start or any clip in @given { clip.has(onset) }
  }
  claim @clip.onset_count == @onsets.count(onset => onset >= @clip.start)

pub fn Draft.finished(self) -> [Clip] { @done[..@count] }

pub spec fn Draft.keeps(self, sample: Int) -> Bool {
  @clip.has(sample) or any clip in @given { clip.has(sample) }
}

// Whether no clip that has just been finished ends before this.
pub spec fn Draft.has_finished_since(self, position: Int) -> Bool {
  every clip in @finished() { clip.end >= position }
}

// Whether the clip has room for more, and no onset lies beyond it.
spec fn Draft.is_open(self) -> Bool {
  @clip.end - @clip.start < @longest and every onset in @onsets { onset < @clip.end }
}

// Whether each finished clip is long enough, or has run into the next. An empty draft isn't a clip,
// so none can have run into that.
spec fn Draft.has_lengthened(self) -> Bool {
  are_long_enough(@given, @shortest, if @clip.start < @clip.end { @clip.start } else { -1 })
}

// An empty draft isn't a clip, so there's nothing to lengthen.
inline fn Draft.is_short(self) -> Bool { 0 < @clip.end - @clip.start < @shortest }

inline fn Draft.forget_finished(edit self) { (@count, @earlier) = (0, @given) }

// Counts an onset at the sample after the clip, which has to be kept next.
inline fn Draft.count_onset(edit self) {
  require @clip.onset_count < Size.largest()

  @clip.onset_count += 1
  @onsets = proof_only(@onsets + [@clip.end])
}

// Keeps the samples up to `end`, and finishes each clip that reaches the longest length.
inline fn Draft.extend_to(edit self, end: Size, levels: Levels) {
  proved require @clip.end - @clip.start < @longest
  proved require every onset in @onsets { onset <= @clip.end and onset < max(@clip.end, end) }
  proved require end <= @clip.end or levels.position - @clip.end <= levels.reach()
  proved require end - @clip.start < (most_per_frame + 1 - @count) * @longest

  spec was_long_enough = old are_long_enough(@given, @shortest, @clip.start)

  claim @follows(old self) and @is_open() and @clip.end == max(old @clip.end, end)
  claim if end <= old @clip.end { identical(self, old self) }
  claim if end > old @clip.end and was_long_enough { @has_lengthened() }
  claim every sample: Int {
    @keeps(sample) == ((old self).keeps(sample) or old @clip.end <= sample < end)
  }

  while @clip.end < end {
    invariant @follows(old self) and @clip.end - @clip.start < @longest
    invariant identical(self, old self) or old @clip.end < @clip.end <= end
    invariant if @clip.end > old @clip.end and was_long_enough { @has_lengthened() }
    invariant every sample: Int {
      @keeps(sample) == ((old self).keeps(sample) or old @clip.end <= sample < @clip.end)
    }

    decreases end - @clip.end

    to = min(end, @clip.start + @longest)
    @clip.strength = larger(levels.highest(@clip.end, to), @clip.strength)
    @clip.end = to
    if to - @clip.start == @longest { @restart_at(to) }
  }
}

// Keeps what a short clip lacks, but nothing from `limit` on.
inline fn Draft.lengthen_toward(edit self, limit: Size, levels: Levels) {
  if @is_short() { @extend_to(min(@clip.start + @shortest, limit), levels) }
}

// Whether the draft has only grown longer since then.
spec fn Draft.follows(self, before: Draft) -> Bool {
  @longest == before.longest
    and @shortest == before.shortest
    and @onsets == before.onsets
    and identical(@earlier, before.earlier)
    and @clip.end >= before.clip.end
    and @clip.onset_count <= before.clip.onset_count
    and @count >= before.count
    and @clip.start == before.clip.start + (@count - before.count) * @longest
    and every i in 0..@count {
      if i < before.count {
        @done[i].end == before.done[i].end
      } else {
        @done[i].end > before.clip.end
      }
    }
}

// Finishes the clip, unless it's empty, and begins an empty one.
inline fn Draft.restart_at(edit self, start: Size) {
  proved require @clip.start == @clip.end or @count < most_per_frame
  proved require start >= @clip.end and every onset in @onsets { onset < @clip.end }

  if @clip.start < @clip.end {
    @done[@count] = @clip
    @count += 1
    @given = proof_only(@given + [@clip])
  }

  @clip = Clip { start, end: start }
}

// The levels of the latest frames. A call with no span of its own can sound in what later turns out
// to be a lead-in, or a pause in another call.
type Levels {
  hop: Hop,
  // The end of the latest frame.
  position: Size,
  // A level is worked out in single precision, so nothing is lost.
  ring: List<F32>,
  latest: Size = 0,
}
  claim @latest < @ring.size

// How far back from `position` the levels go.
spec fn Levels.reach(self) -> Int { @ring.size * @hop }

inline fn Levels.push(edit self, level: F64) {
  require @position + @hop <= Size.largest()

  @latest = if @latest + 1 < @ring.size { @latest + 1 } else { 0 }
  @ring[@latest] = F32(level)
  @position += @hop
}

// Returns the highest level from one sample to just before another. Samples after the latest frame
// have its level.
fn Levels.highest(self, from: Size, to: Size) -> F64 {
  proved require @position - from <= @reach()

  var highest = 0.0
  for age in max(@position - to, 0) / @hop..=max(@position - 1 - from, 0) / @hop {
    slot = if age <= @latest { @latest - age } else { @latest - age + @ring.size }
    highest = larger(F64(@ring[slot]), highest)
  }

  highest
}
