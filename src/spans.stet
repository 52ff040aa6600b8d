// Follows each call to its end, to say how far the onsets' spans reach. Positions are in samples,
// and a frame stands for the hop after its middle.

import ./backdrop { Backdrop, lap_hops_for, rise_hops_for }
import ./calls { Frame, trill_gap_for }
import ./clips { Lengths }
import ./cutter { Step }
import ./flux { bins_of, frame_size_for }
import ./sounding { Loudness, Notes, Sounding, sink_factor_for }
import ./threshold { Wind }
import ./tuning { ClipSettings, SampleRate, Settings }

data Call {
  // The onset whose span it adds to, if any.
  onset: Size?,
  // The end of the latest frame that it sounded in.
  end: Size,
  sounding: Sounding,
}

pub type Spans {
  pub readonly lengths: Lengths,
  floor: F64,
  sink_factor: F64,
  // A rescan keeps the detector's own in vectors, a batch ahead, so these are apart from those.
  wind: Wind<1>,
  backdrop: Backdrop<1>,
  notes: Notes = Notes(),
  // The latest call that isn't over, and one that goes on under it.
  latest: Call? = none,
  under: Call? = none,
  reach: Reach = Reach {},
}

// How far any span reaches so far.
pub spec fn Spans.end(self) -> Int { @reach.end }

// Whether all that has been heard is before this position, and is in the spans.
pub spec fn Spans.is_before(self, at: Int) -> Bool {
  0 <= @reach.last_end <= @reach.end
    and @reach.end <= min(@reach.end, at) + @lengths.longest
    and (@reach.last_onset is not some(onset) or onset < min(at, @reach.end))
    and @has_counted(@latest, at)
    and @has_counted(@under, at)
}

// Whether `other` has heard the same, but has no shortest clip.
pub spec fn Spans.adds_shortest_to(self, other: Spans) -> Bool {
  @lengths.adds_shortest_to(other.lengths)
    and identical(other, Spans { ..self, lengths: other.lengths })
}

spec fn Spans.has_counted(self, maybe: Call?, at: Int) -> Bool {
  call = maybe else return true
  onset = call.onset else return call.end <= at
  onset < call.end <= at and @lengths.span_end(onset, call.end) <= @reach.end
}

// How far the last onset's span reaches so far, and how far any does.
data Reach { last_onset: Size? = none, last_end: Int = 0, end: Int = 0 }

pub fn Spans.new(sample_rate: SampleRate, settings: Settings, clips: ClipSettings) -> Spans {
  require 2 * Int(settings.band.high_hz) <= sample_rate

  claim result.lengths == Lengths(sample_rate, settings, clips)
  claim result.end() == 0 and every at: Size { result.is_before(at) }

  hop = frame_size_for(sample_rate) / 2
  bins = bins_of(settings.band, sample_rate)
  lap_hops = lap_hops_for(trill_gap_for(settings, sample_rate, hop), hop)
  Spans {
    lengths: Lengths(sample_rate, settings, clips),
    floor: settings.floor,
    sink_factor: sink_factor_for(F64(hop) / F64(sample_rate)),
    wind: Wind([bins.last - bins.first + 1]),
    backdrop: Backdrop(rise_hops_for(sample_rate, hop), [lap_hops]),
  }
}

// Takes the frame whose middle is at `at`.
pub inline fn Spans.hear(edit self, at: Size, frame: Frame) -> Step {
  require at + @lengths.hop <= Size.largest()
  proved require @is_before(at)

  spec next = at + old @lengths.hop
  spec had_reached = (old self).end()

  claim @lengths == old @lengths and @is_before(next)
  claim result.is_onset == (frame.beginning is :onset)
  claim @end()
    == if result.is_onset {
      max(result.spans_end, @lengths.span_end(at, next))
    } else {
      result.spans_end
    }

  // An earlier span only grows within a pause of its end.
  claim had_reached <= result.spans_end <= min(had_reached, at) + @lengths.longest
  claim result.spans_end == had_reached or at <= had_reached + @lengths.pause

  loudness = @notes.hear(frame, @wind.hear([frame.level])[0])
  is_far_louder = @backdrop.hear([frame.level]).is_far_louder[0]

  if @under is some(call) and at - call.end > @lengths.pause { @under = none }
  if @latest is some(call) and at - call.end > @lengths.pause { @latest = @under.take() }

  if frame.beginning is :nothing {
    level = if @follow(at, loudness) { loudness.highest() } else { 0.0 }
    return Step { level, spans_end: @reach.end, is_onset: false }
  }

  @make_way(at, is_far_louder)
  (is_onset, earlier_end) = (frame.beginning is :onset, @reach.end)
  if is_onset { @reach.last_onset = at }

  var call = Call {
    onset: if is_onset or at < @reach.last_end { @reach.last_onset } else { none },
    end: at,
    sounding: Sounding(loudness, @backdrop.peak(0), @floor),
  }

  @reach.prolong(edit call, at, @lengths)
  @latest = call
  Step { level: frame.level, spans_end: if is_onset { earlier_end } else { @reach.end }, is_onset }
}

// Takes a frame in which no call begins, and returns whether one sounds.
inline fn Spans.follow(edit self, at: Size, loudness: Loudness) -> Bool {
  require at + @lengths.hop <= Size.largest()

  var sounds = false
  if edit @latest is some(call) and call.sounding.is_heard_in(loudness, call.end < at) {
    call.sounding.hear(loudness, call.end < at, @sink_factor)
    @reach.prolong(edit call, at, @lengths)
    sounds = true
  }

  // The call underneath keeps its recent level, or it would take the other's for its own.
  if edit @under is some(call) and (sounds or call.sounding.is_heard_in(loudness, call.end < at)) {
    @reach.prolong(edit call, at, @lengths)
    sounds = true
  }

  sounds
}

// Keeps the latest call that goes on under one that begins. Any other is over.
fn Spans.make_way(edit self, at: Size, is_far_louder: Bool) {
  require at + @lengths.hop <= Size.largest()

  longest_pause = if is_far_louder { @lengths.trill_gap } else { 0 }
  if @under is some(call) and at - call.end > longest_pause { @under = none }
  if @latest is some(call) and at - call.end <= longest_pause { @under = call }

  if edit @under is some(call) {
    call.sounding.give_way(@backdrop.peak(0))
    @reach.prolong(edit call, at, @lengths)
  }
}

// Makes a call last through a frame, and lengthens its span.
inline fn Reach.prolong(edit self, edit call: Call, at: Size, lengths: Lengths) {
  require at + lengths.hop <= Size.largest()

  call.end = at + lengths.hop
  onset = call.onset else return
  span_end = lengths.span_end(onset, call.end)
  @end = max(@end, span_end)
  if call.onset == @last_onset { @last_end = span_end }
}
