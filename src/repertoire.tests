// Draws calls of many kinds at random, for tests.

import math { tau }
import random
import ./scenes { Scene, Trill }

pub type Kind =
  | whistle
  | echoing
  | gliding
  | wavering
  | pulsing
  | warble
  | harsh
  | even_trill
  | uneven_trill

// `seed` picks the echo, the glide, the waver or the trill's pace, so a call can be repeated.
pub data Call { kind: Kind, length: F64, amplitude: F64, attack: F64, seed: Int }

// Returns a call that lasts from `shortest` to 3 s, and is from `softest` to `loudest`.
pub fn any_call(
  edit rng: random.Rng,
  kinds: [Kind],
  shortest: F64 = 0.2,
  softest: F64 = 0.03,
  loudest: F64 = 0.3,
) -> Call {
  Call {
    kind: kinds[rng.below(kinds.size)],
    length: shortest * (3.0 / shortest).pow(rng.float()),
    amplitude: softest * (loudest / softest).pow(rng.float()),
    attack: 0.001 + 0.02 * rng.float(),
    seed: rng.below(1 << 32),
  }
}

// Returns when the call is over, with its echo.
pub fn add_call(edit scene: Scene, at: F64, call: Call) -> F64 {
  Call { length, amplitude, attack, .. } = call
  var rng = random.new(call.seed)
  match call.kind {
    :whistle => scene.add_note(at, length, 3_800.0, amplitude, attack: attack)
    :echoing => {
      half_life = 0.02 + 0.06 * rng.float()
      whole = length + half_life * (amplitude / 0.0002).log2()
      scene.add_swell(at, whole, time => {
        amplitude * min(time / attack, 1.0) * F64(0.5).pow(max(time - length, 0.0) / half_life)
      })

      return at + whole
    }
    :gliding => {
      (hz, glide_hz) = (3_500.0 + 100.0 * rng.float(), 1_000.0 * rng.float())
      scene.add_note(at, length, hz, amplitude, glide_hz, attack)
    }
    :wavering | :pulsing => {
      depth = if call.kind is :pulsing { 0.5 * rng.float() } else { 0.2 }
      waver_hz = 3.0 + 20.0 * rng.float()
      scene.add_swell(at, length, time => {
        amplitude * min(time / attack, 1.0) * (1.0 + depth * (tau * waver_hz * time).sin())
      })
    }
    :warble => scene.add_warble(at, length, amplitude)
    :harsh => scene.add_hiss(scene.index(at), time => {
      if 0.0 <= time - at < length { 2.0 * amplitude } else { 0.0 }
    })
    :even_trill => {
      return scene.add_even_trill(at, length, 0.015 * F64(12).pow(rng.float()), 0.6, amplitude)
    }
    // It has 2 to 15 notes, whatever the call's length.
    :uneven_trill => {
      period = 0.03 + 0.16 * rng.float()
      (notes, note_length) = (2 + rng.below(14), period * (0.35 + 0.55 * rng.float()))
      scene.add_trill(Trill { at, notes, period, note_length, amplitude })
      return at + F64(notes - 1) * period + note_length
    }
  }

  at + length
}
