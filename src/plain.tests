// Slow, obvious versions of the library's sums, for tests to compare it with. `magnitudes` and
// `detect` round just as the library has to, so their answers are compared to the last bit.
// Nothing here may use the library's code or its constants, or one slip would be in both.

import math { tau }
import ./clips { Clip }
import ./tuning { ClipSettings, Settings }

// Returns one bin's magnitude, by the definition of the Fourier transform under a Hann window.
pub fn magnitude(frame: [i16], bin: Int) -> F64 {
  size = F64(frame.size)
  var real = 0.0, imaginary = 0.0
  for i, sample in frame {
    phase = tau * F64(i) / size
    windowed = F64(sample) / 32_768.0 * (phase / 2.0).sin().powi(2)
    real += windowed * (phase * F64(bin)).cos()
    imaginary += windowed * (phase * F64(bin)).sin()
  }

  real.hypot(imaginary) * 4.0 / size / F64(1.5).sqrt()
}

// Returns the magnitudes of the bins `0..=frame.size / 2`, by a textbook FFT in single precision.
// Even samples are its real parts, and odd ones its imaginary parts.
pub fn magnitudes(frame: [i16]) -> List<F32> {
  size = F64(frame.size)
  scale = 4.0 / (size * F64(1.5).sqrt() * 32_768.0)
  windowed = List.filled_by(frame.size, i => {
    F32(frame[i]) * F32(scale * 0.5 * (1.0 - (tau * F64(i) / size).cos()))
  })

  count = frame.size / 2
  points = fft(List.filled_by(count, i => (windowed[2 * i], windowed[2 * i + 1])))
  List.filled_by(count + 1, bin => {
    (a, b) = (points[bin % count], points[(count - bin) % count])
    (cosine, sine) = turn(bin, frame.size)
    x = a.0 + b.0 + (a.1 + b.1) * cosine - (b.0 - a.0) * sine
    y = a.1 - b.1 + (a.1 + b.1) * sine + (b.0 - a.0) * cosine
    0.5 * (x * x + y * y).sqrt()
  })
}

fn fft(points: [(F32, F32)]) -> List<(F32, F32)> {
  decreases points.size

  if points.size <= 1 { return points.list() }

  half = points.size / 2
  var sums = List<(F32, F32)>(), differences = List<(F32, F32)>()
  for i in 0..half {
    (a, b) = (points[i], points[half + i])
    (x, y) = (a.0 - b.0, a.1 - b.1)
    (cosine, sine) = turn(i, points.size)
    sums.push((a.0 + b.0, a.1 + b.1))
    differences.push((x * cosine - y * sine, x * sine + y * cosine))
  }

  (even, odd) = (fft(sums), fft(differences))
  List.filled_by(points.size, i => if i % 2 == 0 { even[i / 2] } else { odd[i / 2] })
}

fn turn(step: Int, steps: Int) -> (F32, F32) {
  angle = -tau * F64(step) / F64(steps)
  (F32(angle.cos()), F32(angle.sin()))
}

// The onsets in a stream, and the threshold after each of its frames.
pub data Heard { onsets: List<Size> = [], thresholds: List<F64> = [], frames: List<Frame> = [] }

// The whole detector, a frame at a time. Each step below has a section of NOTES.md.
pub fn detect(samples: [i16], rate: Int, settings: Settings) -> Heard {
  setup = Setup(rate, settings)
  spectra = setup.spectra_of(samples)
  var heard = Heard {}, threshold = settings.floor
  var call = LatestCall {}, watch = Lookout {}, hold: Held? = none

  // The first two frames have no flux, and are taken for wind.
  for spectrum in spectra.first_items(2) {
    level = level_of(spectrum)
    watch.loudest = max(level, watch.loudest)
    threshold = max(threshold, settings.margin * level).clamp(settings.floor, settings.ceiling)
    heard.thresholds.push(threshold)
  }

  for number in 2..spectra.size {
    frame = measure(setup, spectra, number, heard.frames, threshold)
    hold = unless_run_out(setup, frame, hold)
    begins = call.follow(setup, frame, hold)
    if begins and not is_dropped(setup, frame, heard.onsets) { heard.onsets.push(frame.at) }

    watch.look_at(setup, frame)
    hold = hold_for(setup, frame, hold, watch)
    threshold = next_threshold(setup, frame, call, watch, hold)
    hold = unless_over(setup, frame, hold, watch)

    heard.frames.push(Frame { ..frame, begins })
    heard.thresholds.push(threshold)
  }

  heard
}

// `hop` and `trill_gap` are in samples.
data Setup {
  rate: Int,
  settings: Settings,
  hop: Int,
  trill_gap: Int,
  first_bin: Int,
  bin_count: Int,
}

fn Setup.new(rate: Int, settings: Settings) -> Setup {
  var hop = 8
  while 200 * hop < rate { hop *= 2 }

  trill_gap = max((Int(settings.trill_gap_ms) * rate).ceil_div(1000), hop)
  first_bin = max((4 * Int(settings.band.low_hz) * hop + rate) / (2 * rate), 2)
  last_bin = (4 * Int(settings.band.high_hz) * hop + rate) / (2 * rate)
  Setup { rate, settings, hop, trill_gap, first_bin, bin_count: last_bin - first_bin + 1 }
}

// Returns the band's magnitudes in each whole frame.
fn Setup.spectra_of(self, samples: [i16]) -> List<List<F32>> {
  List.filled_by(max(samples.size / @hop - 1, 0), n => {
    magnitudes(samples[n * @hop..(n + 2) * @hop])[@first_bin..][..@bin_count].list()
  })
}

// By how many times the wind's level can dip in this band.
fn Setup.deepest_dip(self) -> F64 { 4.0 + 12.0 / F64(@bin_count) }

// Measuring a frame

// A frame that has a flux.
pub data Frame {
  number: Int,
  at: Size,
  level: F64,
  flux: F64,
  // The threshold that it met.
  threshold: F64,
  wind_limit: F64,
  // The level 22 ms before it.
  earlier: F64,
  recent_peak: F64,
  // The highest level in the trill gap before it, as a clip measures that.
  backdrop: F64,
  is_loud: Bool,
  is_far_louder: Bool,
  is_tone: Bool,
  begins: Bool = false,
}

fn measure(
  setup: Setup,
  spectra: [List<F32>],
  number: Int,
  before: [Frame],
  threshold: F64,
) -> Frame {
  Setup { rate, hop, trill_gap, .. } = setup
  (now, then) = (spectra[number], spectra[number - 2])
  level = level_of(now)
  flux = level_of(List.filled_by(now.size, i => max(now[i] - then[i], 0.0)))
  lull = min(level, before.last_items(15).map(frame => frame.level).min() else level)
  is_louder = level >= 1.05 * (before.last()?.level else 0.0)

  // The backdrop ends a rise ago, and goes back two laps and the part that's passed of this one.
  (rise_hops, lap_hops) = ((44 * rate / (1000 * hop) + 1) / 2, trill_gap / hop / 2 + 2)
  past = before[..max(before.size + 1 - rise_hops, 0)]
  this_lap = before.size % lap_hops + 1
  Frame {
    number,
    at: (number + 1) * hop,
    level,
    flux,
    threshold,
    wind_limit: setup.deepest_dip() * lull,
    earlier: past.last()?.level else 0.0,
    recent_peak: peak_of(past.last_items(lap_hops + this_lap)),
    backdrop: peak_of(past.last_items(2 * lap_hops + this_lap % lap_hops)),
    is_loud: flux > threshold and (is_louder or threshold == setup.settings.ceiling),
    is_far_louder: 0.2 * level > peak_of(past.last_items(2 * lap_hops + this_lap)),
    is_tone: flux < 0.25 * level
      and before.last_items(9).count(frame => frame.flux < 0.25 * frame.level) == 9,
  }
}

fn level_of(spectrum: [F32]) -> F64 { F64(math.dot(spectrum, spectrum).sqrt()) }

fn peak_of(frames: [Frame]) -> F64 { frames.map(frame => frame.level).max() else 0.0 }

// Following the call

data LatestCall {
  // The position of the latest frame that began it or kept it going.
  last_note: Int? = none,
  lowest_threshold: F64 = 0.0,
  is_in_first_rise: Bool = false,
  // It began as a far louder note, while another call went on.
  has_cut_in: Bool = false,
  // It was going on when the latest frame came.
  was_going_on: Bool = false,
}

fn LatestCall.goes_on(self, setup: Setup, frame: Frame) -> Bool {
  @last_note is some(note) and frame.at - note <= setup.trill_gap
}

// Returns whether the frame begins a call.
fn LatestCall.follow(edit self, setup: Setup, frame: Frame, hold: Held?) -> Bool {
  Frame { flux, threshold, wind_limit, .. } = frame
  @was_going_on = @goes_on(setup, frame)
  lowest_so_far = if @was_going_on {
    some(@lowest_threshold)
  } else if hold is some(held) and held.has_just_paused(frame) {
    some(held.wind_threshold)
  } else {
    none
  }

  @lowest_threshold = min(lowest_so_far else threshold, threshold)
  is_note = flux > threshold or 2.0 * flux > max(@lowest_threshold, wind_limit)
  if lowest_so_far is not none and is_note { @last_note = frame.at }

  begins = frame.is_loud and (not @was_going_on or (frame.is_far_louder and not @is_in_first_rise))
  if begins { (@last_note, @has_cut_in) = (frame.at, @was_going_on) }
  @is_in_first_rise = begins or (@is_in_first_rise and frame.level > 2.0 * frame.earlier)
  begins
}

fn Held.has_just_paused(self, frame: Frame) -> Bool {
  @has_begun and frame.wind_limit < frame.recent_peak < frame.threshold
}

fn is_dropped(setup: Setup, frame: Frame, onsets: [Size]) -> Bool {
  onsets.any(onset => {
    1000 * (frame.at - onset) < Int(setup.settings.min_gap_ms) * setup.rate
      or frame.at - onset <= setup.trill_gap
  })
}

// Watching for a call whose start wasn't heard

data Lookout {
  loudest: F64 = 0.0,
  // The threshold when the latest new sound rose, which has sunk since.
  risen_threshold: F64 = 0.0,
  is_first_sound: Bool = true,
  first_level: F64 = 0.0,
  // These are the numbers of frames.
  last_tone: Int? = none,
  last_stop: Int? = none,
}

fn Lookout.look_at(edit self, setup: Setup, frame: Frame) {
  Frame { number, level, threshold, .. } = frame
  @loudest = max(level, setup.sunk(@loudest))
  is_new = number >= 10 and level > 2.0 * frame.earlier and level > 1.3 * frame.recent_peak
  @risen_threshold = if is_new { threshold } else { min(setup.sunk(@risen_threshold), threshold) }

  if number < 10 { @first_level = @loudest }
  if is_new or number >= 1_002 or not (0.5 * @first_level <= @loudest <= 2.0 * @first_level) {
    @is_first_sound = false
  }

  if frame.is_tone { @last_tone = number }

  stays_quiet =
    @last_stop is some(stop) and number - stop < 8 and is_far_under(setup, level, @loudest)
  if not stays_quiet {
    @last_stop = if @is_stop(setup, frame) { number } else { none }
  }
}

fn Lookout.is_stop(self, setup: Setup, frame: Frame) -> Bool {
  before = if frame.number < 10 and frame.earlier == 0.0 { @loudest } else { frame.earlier }
  is_far_under(setup, frame.level, before) and before > 0.6 * @loudest
}

fn is_far_under(setup: Setup, level: F64, other: F64) -> Bool {
  other > 1.25 * setup.deepest_dip() * level
}

fn Lookout.has_found_call(self, setup: Setup, frame: Frame) -> Bool {
  (frame.is_tone and frame.level > 0.75 * @loudest)
    or @last_stop == frame.number - 7
    or (@is_first_sound and (frame.is_tone or @is_stop(setup, frame)))
}

// Holding a call

// `start` is the number of the frame that its 5 s count from.
data Held { start: Int, leap: F64, earlier_threshold: F64, wind_threshold: F64, has_begun: Bool }

fn Held.has_settled(self, frame: Frame) -> Bool { frame.number - @start >= 3 }

// Returns the hold that limits the threshold after this frame, if there's one.
fn hold_for(setup: Setup, frame: Frame, hold: Held?, watch: Lookout) -> Held? {
  var held = try started_or_renewed(setup, frame, hold, watch)
  if frame.leaps() { held.leap = max(held.leap, frame.level - frame.earlier) }

  most_swell = 2.0 / (1.0 + 4.0 / F64(setup.bin_count)) * held.leap
  is_gust = held.has_settled(frame) and min(frame.rough_level(), frame.earlier) > most_swell
  if is_gust {
    none
  } else {
    Held { ..held, wind_threshold: held.wind_under(setup, frame) }
  }
}

fn started_or_renewed(setup: Setup, frame: Frame, hold: Held?, watch: Lookout) -> Held? {
  if frame.is_loud and frame.leaps() {
    before_call = if watch.is_first_sound { watch.risen_threshold } else { frame.threshold }
    return Held {
      start: frame.number,
      leap: min(hold?.leap else 0.0, held_peak(frame, watch)),
      earlier_threshold: hold?.earlier_threshold else before_call,
      wind_threshold: hold?.wind_threshold else before_call,
      has_begun: true,
    }
  }

  if not watch.has_found_call(setup, frame) { return hold }

  Held {
    start: max(hold?.start else frame.number - 3, frame.number - 3),
    leap: watch.loudest,
    earlier_threshold: hold?.earlier_threshold else watch.risen_threshold,
    wind_threshold: hold?.wind_threshold else watch.risen_threshold,
    has_begun: hold?.has_begun else watch.is_first_sound,
  }
}

// Returns the threshold that the wind under the call would give after this frame.
fn Held.wind_under(self, setup: Setup, frame: Frame) -> F64 {
  Settings { margin, floor, .. } = setup.settings
  var target = min(margin * min(frame.rough_level(), frame.wind_limit), @earlier_threshold)
  if margin * frame.rough_level() > 3.0 * @earlier_threshold { target = 0.0 }
  if frame.level < frame.earlier { target = min(target, @wind_threshold) }
  max(setup.moved(@wind_threshold, target), floor)
}

fn unless_over(setup: Setup, frame: Frame, hold: Held?, watch: Lookout) -> Held? {
  held = try hold
  is_back = setup.settings.margin * held_peak(frame, watch) <= 1.75 * held.wind_threshold
  if held.has_settled(frame) and is_back { none } else { held }
}

fn unless_run_out(setup: Setup, frame: Frame, hold: Held?) -> Held? {
  held = try hold
  frames = 5 * setup.rate / setup.hop + setup.trill_gap / setup.hop
  if frame.number - held.start >= frames { none } else { held }
}

// A stream's first frames have no recent peak yet, and go by the loudest level so far.
fn held_peak(frame: Frame, watch: Lookout) -> F64 {
  max(max(frame.level, frame.recent_peak), if frame.number < 9 { watch.loudest } else { 0.0 })
}

fn Frame.leaps(self) -> Bool { @level > 3.0 * @earlier }

// The most of its level that can be noise.
fn Frame.rough_level(self) -> F64 { min(@level, 3.0 * @flux) }

// Moving the threshold

fn next_threshold(
  setup: Setup,
  frame: Frame,
  call: LatestCall,
  watch: Lookout,
  hold: Held?,
) -> F64 {
  Settings { margin, floor, ceiling, .. } = setup.settings
  has_had_tone = watch.last_tone is some(tone) and frame.number - tone < 5
  margin_now = if has_had_tone { min(margin, 2.5) } else { margin }
  var next = setup.moved(frame.threshold, margin_now * min(frame.level, frame.wind_limit))
  if call.goes_on(setup, frame) { next = min(next, setup.crept(frame.threshold)) }

  if hold is some(held) {
    next = min(next, max(margin * held_peak(frame, watch), held.wind_threshold))
    is_steady = frame.rough_level() < frame.level
    if call.was_going_on and call.has_cut_in and is_steady { next = min(next, frame.threshold) }
  }

  next.clamp(floor, ceiling)
}

// These three each move a value by one hop's worth.
fn Setup.moved(self, value: F64, target: F64) -> F64 {
  time_constant = if target > value { 0.04 } else { 0.5 }
  value + (target - value) * (1.0 - (-@hop_seconds() / time_constant).exp())
}

fn Setup.sunk(self, value: F64) -> F64 { max(@moved(value, 0.0), 1.0 / 32_768.0) }

fn Setup.crept(self, value: F64) -> F64 {
  max(value, 1.0 / 32_768.0) * F64(10).pow(20.0 * @hop_seconds() / 20.0)
}

fn Setup.hop_seconds(self) -> F64 { F64(@hop) / F64(@rate) }

// Clips

// A call that may still sound. `owner` is the index of the onset whose span it adds to.
data Followed { owner: Int?, end: Int, backdrop: F64, bar: F64, recent: F64 = 0.0 }

// The clips of a whole stream, by the rules in NOTES.md.
pub fn clips(samples: [i16], rate: Int, settings: Settings, lengths: ClipSettings) -> List<Clip> {
  Heard { onsets, frames, .. } = detect(samples, rate, settings)
  hop = (frames.first()?.at else return []) / 3
  (lead_in, tail) = (Int(lengths.lead_in_ms) * rate / 1000, Int(lengths.tail_ms) * rate / 1000)
  (longest, gap_ms) = (Int(lengths.longest_ms) * rate / 1000, Int(settings.trill_gap_ms))
  sink = F64(10).pow(-60.0 * (F64(hop) / F64(rate)) / 20.0)
  var calls = List<Call>(), going = List<Followed>(), levels = List.filled(3, 0.0)
  for n, frame in frames {
    Frame { at, level, backdrop, .. } = frame
    going.retain(call => 1000 * (at - call.end) <= (gap_ms + 70) * rate)

    // The calls are in order, and the first `heard` of them sound in this frame.
    var heard = 0, strength = level
    if frame.begins {
      reach = if frame.is_far_louder { (gap_ms * rate).ceil_div(1000) } else { 0 }
      going = going.filter(call => at - call.end <= reach).last_items(1).list()
      for edit call in going { call.recent = min(call.recent, backdrop) }

      var owner: Int? = none
      if onsets.has(at) {
        calls.push(Call { onset: at, end: at })
        owner = calls.size - 1
      } else if calls.last() is some(last) {
        end = if going.any(call => call.owner == calls.size - 1) { at + hop } else { last.end }
        if at < min(end + tail, max(last.onset - lead_in, 0) + longest) { owner = calls.size - 1 }
      }

      bar = max(min(2.0 * backdrop, frame.wind_limit), settings.floor)
      going.push(Followed { owner, end: at, backdrop, bar })
      heard = going.size
    } else {
      (top, is_sustained_tone) = top_of(frames[..n + 1])
      strength = max(level, top)
      for i, edit call in going {
        is_new_note = call.end < at and (is_sustained_tone or top > frame.wind_limit)
        sound = if call.end < at { top } else { level }
        if sound <= call.bar or (sound <= call.recent / 4.0 and not is_new_note) { continue }

        heard = i + 1
        if heard == going.size {
          call.recent = if is_new_note { 0.0 } else { sink * call.recent }
        }
      }
    }

    for i, edit call in going[..heard] {
      call.end = at + hop
      if call.owner is some(owner) { calls[owner].end = call.end }
      if i < going.size - 1 { continue }

      call.recent = max(call.recent, strength)
      if strength > 5.0 * call.backdrop { call.bar = max(call.bar, 2.0 * call.backdrop) }
    }

    levels.push(if heard > 0 { strength } else { 0.0 })
  }

  shortest = Int(lengths.shortest_ms) * rate / 1000
  cut(calls, levels, hop, samples.size, lead_in, tail, longest, shortest)
}

// Returns the top of a note at the last frame, or 0, and whether that's a sustained tone.
fn top_of(frames: [Frame]) -> (F64, Bool) {
  levels = [0.0, 0.0] + frames.last_items(11).map(frame => frame.level)
  n = levels.size - 1
  is_sustained_tone = frames.size >= 10 and every back in 0..10 {
    frames[frames.size - 1 - back].flux < 0.25 * levels[n - back]
      and levels[n - back] > 0.9 * levels[n - back - 1]
  }

  has_risen =
    frames.size > 1 and levels[n - 1] >= 1.05 * levels[n - 2] and levels[n] < 1.05 * levels[n - 1]
  (
    if is_sustained_tone or has_risen { max(levels[n], levels[n - 1]) } else { 0.0 },
    is_sustained_tone,
  )
}

// A call that has an onset. Both are positions in samples.
pub data Call { onset: Size, end: Size }

// Returns the clips of a whole stream, from its spans and stretches. `levels` has one for each hop,
// which is 0 where no call sounds, and the last of them lasts to the stream's end.
pub fn cut(
  calls: [Call],
  levels: [F64],
  hop: Int,
  size: Int,
  lead_in: Int,
  tail: Int,
  longest: Int,
  shortest: Int,
) -> List<Clip> {
  var stretches = List<(Int, Int)>()
  for call in calls {
    start = max(call.onset - lead_in, 0)
    end = min(min(call.end + tail, size), start + longest)
    if stretches.last() is some((first, last)) and start <= last {
      stretches[stretches.size - 1] = (first, max(last, end))
    } else {
      stretches.push((start, end))
    }
  }

  var pieces = List<(Int, Int)>()
  for (first, last) in stretches {
    for start in first..last by longest { pieces.push((start, min(start + longest, last))) }
  }

  var clips = List<Clip>()
  for i, (start, piece_end) in pieces {
    limit = min(pieces.get(i + 1)?.0 else size, start + longest)
    end = if piece_end - start < shortest { min(start + shortest, limit) } else { piece_end }
    heard = levels[min(start / hop, levels.size - 1)..min(end.ceil_div(hop), levels.size)]
    onset_count = calls.count(call => start <= call.onset < end)
    clips.push(Clip { start, end, onset_count, strength: heard.max() else 0.0 })
  }

  clips
}
