// What the ornithologist chooses for one species at one site.

// In samples per second. The upper limit keeps a damaged file from asking for huge tables.
pub type SampleRate = Int where 1_000 <= it <= 1_000_000

// The frequencies to listen to. Both ends are rounded to the nearest bin, and bins are 50 to 100 Hz
// apart. The two lowest bins are never used, since a microphone's DC offset lands in them.
pub data Band { low_hz: u32, high_hz: u32 }
  where low_hz <= high_hz, "a band's low_hz can't be above its high_hz",
    high_hz >= 150, "a band has to reach 150 Hz"

// `floor` and `ceiling` are amplitudes, where 1 is a tone at full scale.
pub data Settings {
  band: Band,
  // Two onsets are never closer than this.
  min_gap_ms: u32 = 500,
  // Notes that start no further apart than this belong to one call, unless one is far louder.
  trill_gap_ms: u32 = 200,
  // The threshold never falls below this, however calm it is.
  floor: F64 = 0.002,
  // The threshold never rises above this, however windy it is.
  ceiling: F64 = 1.0,
  // Between those, the threshold is this many times the wind's level in the band.
  margin: F64 = 2.5,
}
  where 0.0 <= floor <= ceiling and ceiling.is_finite(), "need 0 <= floor <= ceiling, both finite",
    margin > 0.0 and margin.is_finite(), "margin has to be positive and finite"

// Rounds up, so that a gap is never shorter than was asked.
pub fn samples_in(ms: u32, sample_rate: SampleRate) -> Size {
  (Int(ms) * sample_rate).ceil_div(1000)
}

// How much audio to keep around each call. Each length is rounded down to whole samples.
pub data ClipSettings {
  // This much is kept before an onset.
  lead_in_ms: u32 = 250,
  // This much is kept after a call's end.
  tail_ms: u32 = 500,
  // No clip is longer than this, and no more is kept for one onset.
  longest_ms: u32 = 10_000,
  // A shorter clip's end moves later until it's this long. It stops sooner at the next clip, at the
  // stream's end or at `longest_ms`.
  shortest_ms: u32 = 0,
}
  where Int(longest_ms) > Int(lead_in_ms) + Int(tail_ms),
    "longest_ms has to be more than lead_in_ms and tail_ms together"
