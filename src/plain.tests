// Slow, obvious versions of the library's sums, for tests to compare it with.

import math { tau }

// Returns one bin's magnitude, by the definition of the Fourier transform under a Hann window.
pub fn magnitude(frame: [i16], bin: Int) -> F64 {
  size = F64(frame.size)
  var real = 0.0, imaginary = 0.0
  for i, sample in frame {
    phase = tau * F64(i) / size
    windowed = F64(sample) / 32_768.0 * (phase / 2.0).sin().powi(2)
    real += windowed * (phase * F64(bin)).cos()
    imaginary += windowed * (phase * F64(bin)).sin()
  }

  real.hypot(imaginary) * 4.0 / size / F64(1.5).sqrt()
}
