// Makes up the sounds of a hedge, for tests. Times are in seconds, and a full-scale amplitude is 1.

import math { tau }

pub type Scene { rate: Int, sound: List<F64> }

// Begins with silence.
pub fn Scene.new(rate: Int, seconds: F64) -> Scene {
  Scene { rate, sound: List.filled(rounded(seconds * F64(rate)), 0.0) }
}

// Returns the index of the sample at a time.
pub fn Scene.index(self, time: F64) -> Int { rounded(time * F64(@rate)) }

// Adds a whistle that fades in and out over 3 ms.
pub fn Scene.add_note(edit self, at: F64, length: F64, hz: F64, amplitude: F64) {
  for i in 0..@index(length) {
    time = F64(i) / F64(@rate)
    fade = min(min(time, length - time) / 0.003, 1.0)
    @sound[@index(at) + i] += amplitude * fade * (tau * hz * time).sin()
  }
}

// Returns what a recorder would deliver, which clips at full scale.
pub fn Scene.samples(self) -> List<i16> {
  @sound.map(value => i16((value * 32_768.0).round().to_int_clamped(-32_768, 32_767)))
}

fn rounded(value: F64) -> Int { value.round().to_int() else panic("not a finite number") }
