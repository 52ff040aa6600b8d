// Makes up the sounds of a hedge, for tests. Times are in seconds, and a full-scale amplitude is 1.

import math { pi, tau }
import random
import ./tuning { Band, Settings }

// Most scenes are heard with these.
pub const warbler = Settings { band: Band { low_hz: 3_000, high_hz: 5_000 } }

pub type Scene { pub readonly rate: Int, sound: List<F64> }

// Begins with silence.
pub fn Scene.new(rate: Int, seconds: F64) -> Scene {
  Scene { rate, sound: List.filled(rounded(seconds * F64(rate)), 0.0) }
}

// Begins with a faint, steady hiss.
pub fn quiet_hedge(rate: Int = 16_000, seconds: F64 = 20.0, seed: Int = 1) -> Scene {
  var scene = Scene(rate, seconds)
  scene.add_hiss(seed, _ => 0.001)
  scene
}

// Returns the index of the sample at a time.
pub fn Scene.index(self, time: F64) -> Int { rounded(time * F64(@rate)) }

// Adds a whistle that fades in over `attack`, and out over 3 ms.
// Its pitch moves by `glide_hz` from its start to its end.
pub fn Scene.add_note(
  edit self,
  at: F64,
  length: F64,
  hz: F64,
  amplitude: F64,
  glide_hz: F64 = 0.0,
  attack: F64 = 0.003,
) {
  for i in 0..@index(length) {
    time = F64(i) / F64(@rate)
    fade = min(min(time / attack, (length - time) / 0.003), 1.0)
    mean_hz = hz + glide_hz * time / length / 2.0
    @sound[@index(at) + i] += amplitude * fade * (tau * mean_hz * time).sin()
  }
}

// Adds the same whistle at each time.
pub fn Scene.add_notes(
  edit self,
  times: [F64],
  length: F64,
  hz: F64,
  amplitude: F64,
  glide_hz: F64 = 0.0,
  attack: F64 = 0.003,
) {
  for at in times { @add_note(at, length, hz, amplitude, glide_hz, attack) }
}

pub const chirp_length = 0.02

// Adds a faint cricket, which chirps at each time.
pub fn Scene.add_cricket(edit self, times: [F64]) { @add_notes(times, chirp_length, 4_700.0, 0.01) }

// Adds a whistle that has `amplitude` at each time since its start, and fades out over 3 ms.
pub fn Scene.add_swell(
  edit self,
  at: F64,
  length: F64,
  amplitude: fn(F64) -> F64,
  hz: F64 = 4_000.0,
) {
  for i in 0..@index(length) {
    time = F64(i) / F64(@rate)
    fade = min((length - time) / 0.003, 1.0)
    @sound[@index(at) + i] += amplitude(time) * fade * (tau * hz * time).sin()
  }
}

// Adds a whistle whose pitch swings from 3,700 to 4,300 Hz and back, 20 times a second.
pub fn Scene.add_warble(edit self, at: F64, length: F64, amplitude: F64) {
  for i in 0..@index(length) {
    time = F64(i) / F64(@rate)
    fade = min(min(time, length - time) / 0.003, 1.0)
    phase = tau * 4_000.0 * time + 15.0 * (tau * 20.0 * time).sin()
    @sound[@index(at) + i] += amplitude * fade * phase.sin()
  }
}

// Adds notes of the same length at a steady pace, whose loudness varies by up to 3 dB either way.
pub fn Scene.add_trill(edit self, trill: Trill) {
  var rng = random.new(trill.notes)
  for note in 0..trill.notes {
    amplitude = trill.amplitude * F64(2).pow(rng.float() - 0.5)
    @add_note(trill.at + F64(note) * trill.period, trill.note_length, 4_000.0, amplitude)
  }
}

pub data Trill { at: F64, notes: Int, period: F64, note_length: F64, amplitude: F64 }

// Adds notes at a steady pace and loudness, and returns when the last one stops. Each lasts for
// `share` of the period.
pub fn Scene.add_even_trill(
  edit self,
  at: F64,
  length: F64,
  period: F64,
  share: F64,
  amplitude: F64,
) -> F64 {
  times = evenly_until(at + length, period, from: at)
  @add_notes(times, share * period, 4_000.0, amplitude)
  times[times.size - 1] + share * period
}

// Adds a loud whistle of 0.3 s, and then a faint trill that ends 2.12 s after `at`.
pub fn Scene.add_song(edit self, at: F64) {
  @add_note(at, 0.3, 3_800.0, 0.3)
  @add_notes(evenly(30, 0.06, from: at + 0.35), 0.03, 4_500.0, 0.03)
}

// Adds a constant to every sample, as some microphones do.
pub fn Scene.add_offset(edit self, offset: F64) {
  for edit value in @sound { value += offset }
}

// Repeats all the sound so far, a little later and softer.
pub fn Scene.add_echo(edit self, delay: F64, share: F64) {
  lag = @index(delay)
  for i in reverse lag..@sound.size { @sound[i] += share * @sound[i - lag] }
}

// Adds a hiss with a rumble under it. `strength` gives the hiss's RMS amplitude at each time.
pub fn Scene.add_wind(edit self, seed: Int, strength: fn(F64) -> F64) {
  var rng = random.new(seed), rumble = 0.0
  for i in 0..@sound.size {
    hiss = rng.normal()
    rumble = 0.95 * rumble + 0.5 * hiss
    @sound[i] += strength(F64(i) / F64(@rate)) * (hiss + rumble)
  }
}

// Adds white noise. `strength` gives its RMS amplitude at each time.
pub fn Scene.add_hiss(edit self, seed: Int, strength: fn(F64) -> F64) {
  var rng = random.new(seed)
  for i in 0..@sound.size { @sound[i] += strength(F64(i) / F64(@rate)) * rng.normal() }
}

// Adds a noise that falls off steeply above 80 Hz, if the rate is 16,000. `strength` gives its RMS
// amplitude at each time.
pub fn Scene.add_rumble(edit self, seed: Int, strength: fn(F64) -> F64) {
  var rng = random.new(seed), stages = [0.0; 4]
  rumble = List.filled_by(@sound.size, _ => {
    var value = rng.normal()
    for edit stage in stages {
      stage = 0.97 * stage + 0.03 * value
      value = stage
    }

    value
  })

  rms = (math.dot(rumble, rumble) / F64(rumble.size)).sqrt()
  for i, value in rumble { @sound[i] += strength(F64(i) / F64(@rate)) * value / rms }
}

// Returns `count` times, one each `period`.
pub fn evenly(count: Size, period: F64, from: F64 = 1.0) -> List<F64> {
  List.filled_by(count, i => from + period * F64(i))
}

// Returns all such times that are before `end`.
pub fn evenly_until(end: F64, period: F64, from: F64) -> List<F64> {
  evenly(rounded(((end - from) / period).ceil()), period, from)
}

// Returns a strength that swells from 0 to 1 and dies away again, once in each period.
pub fn gusts(time: F64, period: F64) -> F64 { (pi * time / period).sin().powi(4) }

// Returns the rest of the scene, as a file that starts at this time would have it.
pub fn Scene.starting_at(self, time: F64) -> Scene {
  Scene { rate: @rate, sound: @sound[@index(time)..].list() }
}

// Returns the highest amplitude between two times.
pub fn Scene.peak(self, from: F64, to: F64) -> F64 {
  @sound[@index(from)..@index(to)].map(value => value.abs()).max() else 0.0
}

// Returns what a recorder would deliver, which clips at full scale.
pub fn Scene.samples(self) -> List<i16> {
  @sound.map(value => i16((value * 32_768.0).round().to_int_clamped(-32_768, 32_767)))
}

fn rounded(value: F64) -> Int { value.round().to_int() else panic("not a finite number") }
