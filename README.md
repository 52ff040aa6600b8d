# onsets

Finds where bird calls begin in a field recorder's stream, for Rust programs. It measures how fast the spectrum rises in one band (the spectral flux), keeps its threshold above the wind, and counts a trill as one call.

It builds as two crates. `stet_onsets` is for the recorder, and `stet_rescan` is for the desk.

    stet release --lib rust onsets.stet -o dist/onsets
    stet release --lib rust rescan.stet -o dist/rescan

## Try it
hosts/rust is a small caller, which can also make up ten seconds in a gusty hedge.

    cargo build --release --manifest-path hosts/rust/Cargo.toml
    hedge=hosts/rust/target/release/hedge
    $hedge demo | $hedge listen 48000 3000-5000
    $hedge demo dist/demo.wav
    $hedge rescan dist/demo.wav 3000-5000 6000-8000

Listening finds two whistles and a trill of twenty notes. The rescan finds those and a bird in the higher band:

    3000-5000 Hz: 1.003 s, sample 48128
    3000-5000 Hz: 4.000 s, sample 192000
    3000-5000 Hz: 7.504 s, sample 360192
    6000-8000 Hz: 9.003 s, sample 432128

test/hosts.sh builds both crates and runs the caller's tests.

## On the recorder
Add `stet_onsets = { path = "dist/onsets" }` to your dependencies.

```rust
use stet_onsets::{Band, Detector, Settings};

let settings = Settings::with_defaults(Band { low_hz: 3_000, high_hz: 5_000 });
let mut detector = Detector::new(48_000, &settings)?;
let mut onsets = vec![0; detector.room_for(1024)?]; // 1024 is your longest block.

for block in samples.chunks(1024) { // One channel of i16 samples.
    let count = detector.feed(block, &mut onsets)?;
    for onset in &onsets[..count] {
        println!("a call begins at sample {onset}");
    }
}
```

An onset can be up to `latency()` samples before the block that reveals it, so keep that much audio for your clips, beside any lead-in. A buffer that's too short is refused before anything changes.

| Setting | Default | Meaning |
|-|-|-|
| `band` | | The frequencies to listen to. Its top has to be from 150 Hz to half the sample rate. |
| `min_gap_ms` | 500 | Two onsets are never closer than this. |
| `trill_gap_ms` | 200 | Notes that start no further apart than this are one call. |
| `margin` | 2.5 | The threshold is this many times the wind's level in the band. Lower it to hear fainter calls. Raise it to about 4 if gusts get through, as they can in a band that's under 300 Hz wide or that takes in the wind's rumble. |
| `floor`, `ceiling` | 0.002, 0.5 | The threshold's limits, as amplitudes where 1 is a tone at full scale. |

## At the desk
Add `stet_rescan = { path = "dist/rescan" }`. The future runs on any executor, or on `stet_rescan::stet::block_on`.

```rust
use stet_rescan::{rescan, Band, Settings};

let bands = [(3_000, 5_000), (6_000, 8_000)]
    .map(|(low_hz, high_hz)| Settings::with_defaults(Band { low_hz, high_hz }));
let report = rescan("dist/demo.wav", 0, &bands).await?; // 0 is the first channel.
if report.has_wrong_length {
    eprintln!("the recording was cut off, or its header was never finished");
}
println!("{:?}", report.onsets); // A list for each band.
```

It takes a 16-bit PCM file, in WAV or RF64, and goes through it once, reading up to 2 MB at a time. Each read blocks the thread, and other tasks run between reads. Dropping the future stops it. It computes on every core, unless you set a limit with `stet::Limits::new().loop_threads(n).over(rescan(…))`. This crate has a `Detector` too, but calls to that one may allocate, so don't use it on the recorder.

## Speed
These are for 48 kHz, on four cores of a Xeon server, with the file in the system's cache. It hasn't been timed on a recorder's processor.

| Load | With AVX-512 | With AVX2 | Memory |
|-|-|-|-|
| A day live, in blocks of 256 to 1,024 samples, on one core | 4.5 s | 6.3 s | 9 KB for the detector |
| A rescan of six hours in eight bands | 0.53 s, or 1.6 s on one core | 0.95 s | 6 MB for the whole process |

The bands of a rescan share one FFT, so eight take little longer than one. Each call of `feed` checks every item of `onsets`, so don't make that much longer than `room_for` says. To repeat the timings, build the crates and run:

    cargo build --release --manifest-path hosts/rust/Cargo.toml --example load
    load=hosts/rust/target/release/examples/load
    $load live 24
    $load record dist/six-hours.wav 6
    $load rescan dist/six-hours.wav

## What's proved
For every stream, however it's cut into blocks, and for all settings:
- Each onset is after the one before it, and before the number of samples delivered so far.
- No two onsets are closer than the minimum gap.
- The threshold is always between its floor and its ceiling.
- `feed` never allocates or frees memory, never panics, and always returns.
- An onset is never more than `latency()` samples before its block.

If a rescan succeeds, each band's onsets are in order, at least that band's minimum gap apart, and before the report's `sample_count`. Its thresholds stay between their floors and ceilings too, and no file can make it panic.

## What's only tested
- That calls are found, that a trill is one call, and that gusts are ignored. The tests use made-up sounds, and the defaults haven't been tried on field recordings.
- That the spectrum and the flux agree with a plain Fourier transform.
- That the vector code gives the same onsets and thresholds, to the last bit, as the plain detector in src/plain.tests.
- That the size of the blocks makes no difference, and that a rescan finds what a live detector does, on any number of cores. The two share their FFT, but have their own code for a band's sums and its calls.
- Reading WAV files, including one of over 4 GB.
- That the generated Rust around `feed` leaves the heap alone too. That's tested on Linux, for a crate that's built as above.

Settings and the buffer's length are checked at run time, as they're passed in. NOTES.md has the finer rules and the open questions.
