import math
import random
import sim
import ./odd
import ./plain

fn expect_plain_readings(samples: [i16], frame_size: FrameSize, bands: [Bins]) {
  survey = Survey(frame_size, bands)
  var readings = List.filled(survey.bank_count(), [zeros; most_frames])
  survey.read(samples.flat_map(sample => u16.wrap(sample).le_bytes().list()), edit readings)

  hop = frame_size / 2
  frame_count = (samples.size / hop - 1).clamp(0, most_frames)
  spectra = List.filled_by(frame_count, n => plain.magnitudes(samples[n * hop..][..frame_size]))
  for i, bins in bands {
    for n, spectrum in spectra {
      row = readings[i / bank_size][n]
      now = spectrum[bins.first..bins.last + 1]
      expect row[i % bank_size] == math.dot(now, now).sqrt()
      if n < 2 { continue }

      rises = List.filled_by(now.size, k => max(now[k] - spectra[n - 2][bins.first + k], 0.0))
      expect row[bank_size + i % bank_size] == math.dot(rises, rises).sqrt()
    }
  }
}

test "bands of every width get exactly the plain readings" {
  var rng = random.new(1)
  samples = List.filled_by(21 * 256, _ => i16(rng.below(65_536) - 32_768))
  expect_plain_readings(samples, 512, List.filled_by(130, n => Bins { first: 5, last: 5 + n }))
}

test "any sound and bands get exactly the plain readings" (shift: u8, band_count: u8) {
  hop = 8 << Int(shift % 7)
  bands = List.filled_by(Int(band_count % 20), _ => {
    last = Sim.below(hop + 1)
    Bins { first: Sim.below(last + 1), last }
  })

  expect_plain_readings(odd.any_sound(Sim.below(70 * hop), 8 * hop), 2 * hop, bands)
}

test "every size of frame gets exactly the plain readings" {
  hop = 1 << each(3..14)
  bands =
    [(2, 2), (hop / 2, hop), (2, hop), (hop, hop)].map(((first, last)) => Bins { first, last })
  expect_plain_readings(odd.crackle(20, hop), 2 * hop, bands)
}
