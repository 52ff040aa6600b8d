// Slow, obvious versions of the library's sums, for tests to compare it with. `magnitudes` and
// `detect` round just as the library has to, so their answers are compared to the last bit.

import math { tau }
import ./clips { Clip }
import ./tuning { ClipSettings, Settings }

// Returns one bin's magnitude, by the definition of the Fourier transform under a Hann window.
pub fn magnitude(frame: [i16], bin: Int) -> F64 {
  size = F64(frame.size)
  var real = 0.0, imaginary = 0.0
  for i, sample in frame {
    phase = tau * F64(i) / size
    windowed = F64(sample) / 32_768.0 * (phase / 2.0).sin().powi(2)
    real += windowed * (phase * F64(bin)).cos()
    imaginary += windowed * (phase * F64(bin)).sin()
  }

  real.hypot(imaginary) * 4.0 / size / F64(1.5).sqrt()
}

// Returns the magnitudes of the bins `0..=frame.size / 2`, by a textbook FFT in single precision.
// Even samples are its real parts, and odd ones its imaginary parts.
pub fn magnitudes(frame: [i16]) -> List<F32> {
  size = F64(frame.size)
  scale = 4.0 / (size * F64(1.5).sqrt() * 32_768.0)
  windowed = List.filled_by(frame.size, i => {
    F32(frame[i]) * F32(scale * 0.5 * (1.0 - (tau * F64(i) / size).cos()))
  })

  count = frame.size / 2
  points = fft(List.filled_by(count, i => (windowed[2 * i], windowed[2 * i + 1])))
  List.filled_by(count + 1, bin => {
    (a, b) = (points[bin % count], points[(count - bin) % count])
    (cosine, sine) = turn(bin, frame.size)
    x = a.0 + b.0 + (a.1 + b.1) * cosine - (b.0 - a.0) * sine
    y = a.1 - b.1 + (a.1 + b.1) * sine + (b.0 - a.0) * cosine
    0.5 * (x * x + y * y).sqrt()
  })
}

fn fft(points: [(F32, F32)]) -> List<(F32, F32)> {
  decreases points.size

  if points.size <= 1 { return points.list() }

  half = points.size / 2
  var sums = List<(F32, F32)>(), differences = List<(F32, F32)>()
  for i in 0..half {
    (a, b) = (points[i], points[half + i])
    (x, y) = (a.0 - b.0, a.1 - b.1)
    (cosine, sine) = turn(i, points.size)
    sums.push((a.0 + b.0, a.1 + b.1))
    differences.push((x * cosine - y * sine, x * sine + y * cosine))
  }

  (even, odd) = (fft(sums), fft(differences))
  List.filled_by(points.size, i => if i % 2 == 0 { even[i / 2] } else { odd[i / 2] })
}

fn turn(step: Int, steps: Int) -> (F32, F32) {
  angle = -tau * F64(step) / F64(steps)
  (F32(angle.cos()), F32(angle.sin()))
}

// The onsets in a stream, and the threshold after each of its frames.
pub data Heard { onsets: List<Size> = [], thresholds: List<F64> = [], frames: List<Frame> = [] }

// A frame that has a flux.
pub data Frame {
  at: Size,
  level: F64,
  flux: F64,
  wind_limit: F64,
  begins: Bool,
  is_far_louder: Bool,
  backdrop: F64,
}

// A sound that may be a held call.
data Held { frame: Int, leap: F64, earlier_threshold: F64, wind_threshold: F64, has_begun: Bool }

// The whole detector, a frame at a time.
pub fn detect(samples: [i16], rate: Int, settings: Settings) -> Heard {
  var hop = 8
  while 200 * hop < rate { hop *= 2 }

  first = max((4 * Int(settings.band.low_hz) * hop + rate) / (2 * rate), 2)
  last = (4 * Int(settings.band.high_hz) * hop + rate) / (2 * rate)
  spectra = List.filled_by(max(samples.size / hop - 1, 0), n => {
    magnitudes(samples[n * hop..(n + 2) * hop])[first..last + 1].list()
  })

  seconds = F64(hop) / F64(rate)
  trill_gap = max((Int(settings.trill_gap_ms) * rate).ceil_div(1000), hop)
  (rise_hops, lap_hops) = ((44 * rate / (1000 * hop) + 1) / 2, trill_gap / hop / 2 + 2)
  var heard = Heard {}, levels = List<F64>(), threshold = settings.floor, last_rise: Int? = none
  var lowest_threshold = 0.0, is_in_first_rise = false, has_cut_in = false, held: Held? = none
  var loudest = 0.0
  var risen_threshold = 0.0
  var last_tone: Int? = none, last_stop: Int? = none
  var is_first_sound = true
  var first_level = 0.0
  for n, spectrum in spectra {
    level = F64(math.dot(spectrum, spectrum).sqrt())
    var next = max(threshold, settings.margin * level)
    if n < 2 { loudest = max(level, loudest) }
    if n >= 2 {
      rises = List.filled_by(spectrum.size, i => max(spectrum[i] - spectra[n - 2][i], 0.0))
      flux = F64(math.dot(rises, rises).sqrt())
      is_steady = levels.last() is some(last_level) and level < 1.05 * last_level
      levels.push(level)
      lull = levels.last_items(16).min() else level
      deepest_dip = 4.0 + 12.0 / F64(spectrum.size)
      wind_limit = deepest_dip * lull
      at = (n + 1) * hop

      // The backdrop ends a rise ago, and goes back two laps and the part that's passed of this
      // one.
      backdrop = levels[..max(levels.size - rise_hops, 0)].last_items(
        2 * lap_hops + (levels.size - 1) % lap_hops + 1
      )
      recent_peak = backdrop.last_items(lap_hops + (levels.size - 1) % lap_hops + 1).max() else 0.0
      is_loud = flux > threshold and (not is_steady or threshold == settings.ceiling)
      var begins = is_loud
      if held is some(call) and n - call.frame >= 5 * rate / hop + trill_gap / hop { held = none }

      was_in_call = last_rise is some(rise) and at - rise <= trill_gap
      var takes_notes = was_in_call
      if was_in_call {
        begins = begins and not is_in_first_rise and 0.2 * level > (backdrop.max() else 0.0)
      } else if held is some(call) and call.has_begun and wind_limit < recent_peak < threshold {
        (takes_notes, lowest_threshold) = (true, call.wind_threshold)
      } else {
        lowest_threshold = threshold
      }

      lowest_threshold = min(lowest_threshold, threshold)
      is_note = flux > threshold or 2.0 * flux > max(lowest_threshold, wind_limit)
      if begins or (takes_notes and is_note) { last_rise = at }
      if begins { has_cut_in = was_in_call }

      earlier = backdrop.last() else 0.0
      is_in_first_rise = begins or (is_in_first_rise and level > 2.0 * earlier)
      is_too_soon = heard.onsets.any(onset => {
        1000 * (at - onset) < Int(settings.min_gap_ms) * rate or at - onset <= trill_gap
      })

      if begins and not is_too_soon { heard.onsets.push(at) }

      heard.frames.push(Frame {
        at,
        level,
        flux,
        wind_limit,
        begins,
        is_far_louder: 0.2 * level > (backdrop.max() else 0.0),
        backdrop: backdrop.last_items(2 * lap_hops + levels.size % lap_hops).max() else 0.0,
      })

      last_ten = heard.frames.last_items(10)
      is_tone = last_ten.count(frame => frame.flux < 0.25 * frame.level) == 10
      if is_tone { last_tone = n }
      has_had_tone = last_tone is some(tone) and n - tone < 5
      margin = if has_had_tone { min(settings.margin, 2.5) } else { settings.margin }
      next = moved(threshold, margin * min(level, wind_limit), seconds)
      if last_rise is some(rise) and at - rise <= trill_gap {
        next = min(next, max(threshold, 1.0 / 32_768.0) * F64(10).pow(20.0 * seconds / 20.0))
      }

      // A call with no sudden frame shows as a steady tone, or stops and stays quiet for 8 frames.
      loudest = max(level, sunk(loudest, seconds))
      is_new = n >= 10 and level > 2.0 * earlier and level > 1.3 * recent_peak
      risen_threshold = if is_new {
        threshold
      } else {
        min(sunk(risen_threshold, seconds), threshold)
      }

      if n < 10 { first_level = loudest }
      if is_new or n >= 1_002 or not (0.5 * first_level <= loudest <= 2.0 * first_level) {
        is_first_sound = false
      }

      before_stop = if n < 10 and earlier == 0.0 { loudest } else { earlier }
      stops = before_stop > 1.25 * deepest_dip * level and before_stop > 0.6 * loudest
      if last_stop is not some(stop) or n - stop >= 8 or loudest <= 1.25 * deepest_dip * level {
        last_stop = if stops { n } else { none }
      }

      is_found = (is_tone and level > 0.75 * loudest)
        or last_stop == n - 7
        or (is_first_sound and (is_tone or stops))
      peak = max(max(level, recent_peak), if n < 9 { loudest } else { 0.0 })
      before_call = if is_first_sound { risen_threshold } else { threshold }
      if is_loud and level > 3.0 * earlier {
        held = Held {
          frame: n,
          leap: min(held?.leap else 0.0, peak),
          earlier_threshold: held?.earlier_threshold else before_call,
          wind_threshold: held?.wind_threshold else before_call,
          has_begun: true,
        }
      } else if is_found {
        held = Held {
          frame: max(held?.frame else n - 3, n - 3),
          leap: loudest,
          earlier_threshold: held?.earlier_threshold else risen_threshold,
          wind_threshold: held?.wind_threshold else risen_threshold,
          has_begun: held?.has_begun else is_first_sound,
        }
      }

      if level > 3.0 * earlier {
        held = held.map(call => Held { ..call, leap: max(call.leap, level - earlier) })
      }

      (rough, swell_multiple) = (min(level, 3.0 * flux), 2.0 / (1.0 + 4.0 / F64(spectrum.size)))
      if held.take() is some(call)
          and (n - call.frame < 3 or min(rough, earlier) <= swell_multiple * call.leap) {
        var target = min(settings.margin * min(rough, wind_limit), call.earlier_threshold)
        if settings.margin * rough > 3.0 * call.earlier_threshold { target = 0.0 }
        if level < earlier { target = min(target, call.wind_threshold) }
        wind_threshold = max(moved(call.wind_threshold, target, seconds), settings.floor)
        over_peak = settings.margin * peak
        next = min(next, max(over_peak, wind_threshold))
        if was_in_call and has_cut_in and rough < level { next = min(next, threshold) }
        if n - call.frame < 3 or over_peak > 1.75 * wind_threshold {
          held = Held { ..call, wind_threshold }
        }
      }
    }

    threshold = next.clamp(settings.floor, settings.ceiling)
    heard.thresholds.push(threshold)
  }

  heard
}

fn sunk(value: F64, seconds: F64) -> F64 { max(moved(value, 0.0, seconds), 1.0 / 32_768.0) }

fn moved(threshold: F64, target: F64, seconds: F64) -> F64 {
  time_constant = if target > threshold { 0.04 } else { 0.5 }
  threshold + (target - threshold) * (1.0 - (-seconds / time_constant).exp())
}

// A call that may still sound. `owner` is the index of the onset whose span it adds to.
data Followed { owner: Int?, end: Int, backdrop: F64, bar: F64, recent: F64 = 0.0 }

// The clips of a whole stream, by the rules in NOTES.md.
pub fn clips(samples: [i16], rate: Int, settings: Settings, lengths: ClipSettings) -> List<Clip> {
  Heard { onsets, frames, .. } = detect(samples, rate, settings)
  hop = (frames.first()?.at else return []) / 3
  (lead_in, tail) = (Int(lengths.lead_in_ms) * rate / 1000, Int(lengths.tail_ms) * rate / 1000)
  (longest, gap_ms) = (Int(lengths.longest_ms) * rate / 1000, Int(settings.trill_gap_ms))
  sink = F64(10).pow(-60.0 * (F64(hop) / F64(rate)) / 20.0)
  var calls = List<Call>(), going = List<Followed>(), levels = List.filled(3, 0.0)
  for n, frame in frames {
    Frame { at, level, backdrop, .. } = frame
    going.retain(call => 1000 * (at - call.end) <= (gap_ms + 70) * rate)

    // The calls are in order, and the first `heard` of them sound in this frame.
    var heard = 0, strength = level
    if frame.begins {
      reach = if frame.is_far_louder { (gap_ms * rate).ceil_div(1000) } else { 0 }
      going = going.filter(call => at - call.end <= reach).last_items(1).list()
      for edit call in going { call.recent = min(call.recent, backdrop) }

      var owner: Int? = none
      if onsets.has(at) {
        calls.push(Call { onset: at, end: at })
        owner = calls.size - 1
      } else if calls.last() is some(last) {
        end = if going.any(call => call.owner == calls.size - 1) { at + hop } else { last.end }
        if at < min(end + tail, max(last.onset - lead_in, 0) + longest) { owner = calls.size - 1 }
      }

      bar = max(min(2.0 * backdrop, frame.wind_limit), settings.floor)
      going.push(Followed { owner, end: at, backdrop, bar })
      heard = going.size
    } else {
      (top, is_sustained_tone) = top_of(frames[..n + 1])
      strength = max(level, top)
      for i, edit call in going {
        is_new_note = call.end < at and (is_sustained_tone or top > frame.wind_limit)
        sound = if call.end < at { top } else { level }
        if sound <= call.bar or (sound <= call.recent / 4.0 and not is_new_note) { continue }

        heard = i + 1
        if heard == going.size {
          call.recent = if is_new_note { 0.0 } else { sink * call.recent }
        }
      }
    }

    for i, edit call in going[..heard] {
      call.end = at + hop
      if call.owner is some(owner) { calls[owner].end = call.end }
      if i < going.size - 1 { continue }

      call.recent = max(call.recent, strength)
      if strength > 5.0 * call.backdrop { call.bar = max(call.bar, 2.0 * call.backdrop) }
    }

    levels.push(if heard > 0 { strength } else { 0.0 })
  }

  shortest = Int(lengths.shortest_ms) * rate / 1000
  cut(calls, levels, hop, samples.size, lead_in, tail, longest, shortest)
}

// Returns the top of a note at the last frame, or 0, and whether that's a sustained tone.
fn top_of(frames: [Frame]) -> (F64, Bool) {
  levels = [0.0, 0.0] + frames.last_items(11).map(frame => frame.level)
  n = levels.size - 1
  is_sustained_tone = frames.size >= 10 and every back in 0..10 {
    frames[frames.size - 1 - back].flux < 0.25 * levels[n - back]
      and levels[n - back] > 0.9 * levels[n - back - 1]
  }

  has_risen =
    frames.size > 1 and levels[n - 1] >= 1.05 * levels[n - 2] and levels[n] < 1.05 * levels[n - 1]
  (
    if is_sustained_tone or has_risen { max(levels[n], levels[n - 1]) } else { 0.0 },
    is_sustained_tone,
  )
}

// A call that has an onset. Both are positions in samples.
pub data Call { onset: Size, end: Size }

// Returns the clips of a whole stream, from its spans and stretches. `levels` has one for each hop,
// which is 0 where no call sounds, and the last of them lasts to the stream's end.
pub fn cut(
  calls: [Call],
  levels: [F64],
  hop: Int,
  size: Int,
  lead_in: Int,
  tail: Int,
  longest: Int,
  shortest: Int,
) -> List<Clip> {
  var stretches = List<(Int, Int)>()
  for call in calls {
    start = max(call.onset - lead_in, 0)
    end = min(min(call.end + tail, size), start + longest)
    if stretches.last() is some((first, last)) and start <= last {
      stretches[stretches.size - 1] = (first, max(last, end))
    } else {
      stretches.push((start, end))
    }
  }

  var pieces = List<(Int, Int)>()
  for (first, last) in stretches {
    for start in first..last by longest { pieces.push((start, min(start + longest, last))) }
  }

  var clips = List<Clip>()
  for i, (start, piece_end) in pieces {
    limit = min(pieces.get(i + 1)?.0 else size, start + longest)
    end = if piece_end - start < shortest { min(start + shortest, limit) } else { piece_end }
    heard = levels[min(start / hop, levels.size - 1)..min(end.ceil_div(hop), levels.size)]
    onset_count = calls.count(call => start <= call.onset < end)
    clips.push(Clip { start, end, onset_count, strength: heard.max() else 0.0 })
  }

  clips
}
