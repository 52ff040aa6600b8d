import math
import random
import ./plain
import ./scenes { Scene }

const warbler = Band { low_hz: 3_000, high_hz: 5_000 }

fn readings_of(samples: [i16], band: Band = warbler) -> List<Reading> {
  var meter = FluxMeter(16_000, band), readings = List<Reading>()
  for at in 0..samples.size {
    if meter.add(samples[at..at + 1]) is some(reading) { readings.push(reading) }
  }

  readings
}

fn highest_flux(readings: [Reading]) -> F64 {
  readings.filter_map(reading => reading.flux).max() else panic("no reading has a flux")
}

test frame_size_for {
  1_000     => 16
  25_600    => 256
  25_601    => 512
  48_000    => 512
  1_000_000 => 16_384
}

test "there's a reading for each hop after the first, and a flux from the third reading" {
  readings = readings_of(List.filled(5 * 128 + 127, i16(0)))
  expect readings.map(reading => reading.flux) == [none, none, 0.0, 0.0]
}

test "a sudden note's flux is nearly its amplitude, wherever it falls between hops" {
  var scene = Scene(16_000, 0.2)
  scene.add_note(0.05 + F64(each(0..8)) / 1000.0, 0.1, 4_030.0, 0.2)
  expect 0.17 < highest_flux(readings_of(scene.samples())) < 0.201
}

test "a steady tone has a level but no flux" {
  var scene = Scene(16_000, 0.2)
  scene.add_note(0.0, 0.2, 4_030.0, 0.2)
  steady = readings_of(scene.samples())[4..20]
  expect steady.all(reading => (reading.level - 0.2).abs() < 0.001)
  expect highest_flux(steady) < 0.0001
}

test "a loud note outside the band has next to no flux" {
  var scene = Scene(16_000, 0.2)
  scene.add_note(0.05, 0.1, each(100.0, 1_500.0, 6_500.0), 0.5)
  expect highest_flux(readings_of(scene.samples())) < 0.001
}

test "a DC offset isn't heard, even in the lowest band" {
  readings = readings_of(List.filled(1_000, i16(9_000)), Band { low_hz: 0, high_hz: 150 })
  expect readings.all(reading => reading.level < 1e-6)
}

test "the readings agree with their definitions" {
  var scene = Scene(16_000, 0.06)
  scene.add_wind(1, time => time)
  scene.add_note(0.02, 0.02, 4_000.0, 0.3)
  samples = scene.samples()

  // Frames have 256 samples, so the band is bins 48 to 80.
  spectra = List.filled_by(6, hop => {
    List.filled_by(33, i => plain.magnitude(samples[128 * hop..128 * hop + 256], 48 + i))
  })

  readings = readings_of(samples)
  expect readings.size == spectra.size
  for hop, reading in readings {
    expect (reading.level - spectra[hop].sum(x => x * x).sqrt()).abs() < 1e-6
    flux = reading.flux else continue
    rises = List.filled_by(33, i => max(spectra[hop][i] - spectra[hop - 2][i], 0.0))
    expect (flux - rises.sum(x => x * x).sqrt()).abs() < 1e-6
  }
}

test "a band's sums are exactly math's, for any number of bins" {
  var rng = random.new(each(0..3))
  size = each(0..140)
  now = List.filled_by(size, _ => F32(rng.float()))
  before = List.filled_by(size, _ => F32(rng.float()))
  rises = List.filled_by(size, i => max(now[i] - before[i], 0.0))
  expect band_sums(now, before) == (math.dot(now, now), math.dot(rises, rises))
}
