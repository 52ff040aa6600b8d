# onsets

This library lets a field recorder keep short clips of bird calls in place of days of wind. Your Rust program feeds it audio, and it says where each call begins, which is the call's *onset*, and which clips to save. Back at the desk, it rescans whole recordings in other bands to show what the recorder missed.

It listens to one band of frequencies, and measures how fast the sound there rises, which is called the *flux*. A call's flux has to pass a threshold that stays above the wind. A trill or a held whistle counts as one call, and a faint cricket doesn't hide a loud bird.

## Try it
The library builds as two crates: `stet_onsets` for the recorder and `stet_rescan` for the desk. These commands build both, and a small caller named `hedge`, which makes up ten seconds in a gusty hedge and rescans them.

    stet release --lib rust onsets.stet -o dist/onsets
    stet release --lib rust rescan.stet -o dist/rescan
    cargo build --release --manifest-path hosts/rust/Cargo.toml
    hedge=hosts/rust/target/release/hedge
    $hedge demo dist/demo.wav
    $hedge rescan dist/demo.wav 3000-5000 6000-8000

It finds two whistles and a trill of twenty notes in the lower band, and another bird in the higher one:

    3000-5000 Hz: 1.003 s, sample 48128
    3000-5000 Hz: 4.000 s, sample 192000
    3000-5000 Hz: 7.504 s, sample 360192
    6000-8000 Hz: 9.003 s, sample 432128

`$hedge demo | $hedge listen 48000 3000-5000` hears the first three live. With `--clips` after `listen` or `rescan`, it prints the clips instead.

## What you can rely on
These are proved for every stream, sample rate and setting:
- Onsets come in order, and each is at a sample that you've already delivered.
- No two onsets are closer than your minimum gap, and they're always more than your trill gap apart.
- The threshold stays between your floor and your ceiling.
- Every onset is in exactly one clip, and no two clips overlap.
- In `stet_onsets`, `feed` and `pending` never allocate or free memory, never panic, and always return.
- The same samples and settings give the same onsets and clips, however they're cut into blocks. A rescan that succeeds gives those too, if its file doesn't change meanwhile.

That birds are heard, that gusts aren't, and that a clip holds its whole call are only tested, on made-up sounds. The defaults haven't been tried on field recordings. The last two sections have the details.

## On the recorder
Add `stet_onsets = { path = "dist/onsets" }` to your dependencies. This program takes one channel of 16-bit samples, and saves a clip of each call.

```rust
use std::{collections::VecDeque, error::Error, f64::consts::TAU, fs};
use stet_onsets::{Band, Clip, ClipSettings, Clipper, Settings};

const LONGEST_BLOCK: usize = 1024;

fn main() -> Result<(), Box<dyn Error>> {
    // This stands in for the microphone. It's 4 s long, with a chirp at 1 s and another at 3.5 s.
    let mut samples = vec![0i16; 4 * 48_000];
    for start in [48_000, 168_000] {
        for i in 0..4_800 {
            samples[start + i] = (3_000.0 * (TAU * 4_000.0 * i as f64 / 48_000.0).sin()) as i16;
        }
    }

    let settings = Settings::with_defaults(Band { low_hz: 3_000, high_hz: 5_000 });
    let mut clipper = Clipper::new(48_000, &settings, &ClipSettings::with_defaults())?;
    let mut onsets = vec![0; clipper.room_for(LONGEST_BLOCK)?];
    let mut clips = vec![Clip::with_defaults(0, 0); clipper.room_for_clips(LONGEST_BLOCK)?];
    let keep = clipper.samples_to_keep()?;
    let mut audio = VecDeque::with_capacity(keep + LONGEST_BLOCK);
    let mut first = 0; // This is where `audio` starts in the stream.

    for block in samples.chunks(LONGEST_BLOCK) {
        first += audio.drain(..audio.len().saturating_sub(keep)).len();
        audio.extend(block);
        let found = clipper.feed(block, &mut onsets, &mut clips)?;
        for onset in &onsets[..found.onset_count] {
            println!("a call begins at sample {onset}");
        }
        save_to_card(&clips[..found.clip_count], &audio, first)?;
    }

    // Before you switch off, save the clips that haven't been given yet.
    let count = clipper.pending(&mut clips)?;
    save_to_card(&clips[..count], &audio, first)
}

fn save_to_card(clips: &[Clip], audio: &VecDeque<i16>, first: usize) -> Result<(), Box<dyn Error>> {
    for clip in clips {
        let path = format!("dist/clip-{}-{}.raw", clip.start, clip.end);
        let samples = audio.range(clip.start - first..clip.end - first);
        fs::write(&path, samples.flat_map(|sample| sample.to_le_bytes()).collect::<Vec<u8>>())?;
        println!("saved {path}");
    }
    Ok(())
}
```

Run it with `cargo run --release --manifest-path hosts/rust/Cargo.toml --example recorder`. It prints:

    a call begins at sample 47872
    saved dist/clip-35872-76992.raw
    a call begins at sample 167936
    saved dist/clip-155936-192000.raw

If you only want onsets, use `Detector::new(48_000, &settings)`. Its `feed(block, &mut onsets)` returns how many it wrote. Bad settings, and a buffer that's too short, are refused before anything changes.

| Setting | Default | Meaning |
|-|-|-|
| `band` | | The frequencies to listen to. Its top has to be from 150 Hz to half the sample rate. |
| `min_gap_ms` | 500 | Two onsets are never closer than this. |
| `trill_gap_ms` | 200 | Notes that start no further apart than this are one call, unless one is far louder. Onsets are always further apart than this. |
| `margin` | 2.5 | The threshold is this many times the wind's level in the band. Lower it to hear fainter calls, but not until the wind itself is reported, since that hides calls. Raise it to about 4 if gusts get through, as they can in a band that's under 300 Hz wide or that takes in the wind's rumble. Over a steady tone, it's at most 2.5. |
| `floor`, `ceiling` | 0.002, 1 | The threshold's limits, as amplitudes where 1 is a tone at full scale. A lower ceiling lets in calls beside a loud hum, but also any wind that's over it. |

### Clips
Each onset has a *span* of audio, from the lead-in before it to the tail after its call's end, and no longer than the longest clip. A call that a gap drops has no span, but if it begins inside the last onset's span so far, it counts as more of that call. Spans that overlap or touch are joined into one clip, and one that's then too long is divided from its start.

| Clip setting | Default | Meaning |
|-|-|-|
| `lead_in_ms` | 250 | This much is kept before an onset. |
| `tail_ms` | 500 | This much is kept after a call's end. |
| `longest_ms` | 10,000 | No clip is longer. It has to be more than the lead-in and the tail together. |
| `shortest_ms` | 0 | A shorter clip keeps its start, and its end moves later until it's this long. It stops sooner at the next clip's start, the stream's end or `longest_ms`. |

A clip is lengthened after that joining and dividing. The added audio counts toward its strength, but is in no span, so it joins no clips and a dropped call there adds no more length. Since clips never overlap, **a clip can still be short**: with `shortest_ms: 3_000`, chirps at 1 and 3 s give 0.75 to 2.75 s and 2.75 to 5.75 s.

A clip runs from the sample `start` to just before `end`. Its `onset_count` can be 0 after a division. Its `strength` is the band's highest level while a call sounds in it, on the floor's scale, or 0 if none does.

Keep the last `samples_to_keep()` of your audio, which is about 10.3 s with the defaults. You can call `pending` at any time, but `feed` will still give those clips. By then they may have grown, or given some of their added audio to the next clip.

## At the desk
Add `stet_rescan = { path = "dist/rescan" }`. This program rescans the demo's recording, and lists the calls in the higher band that a recorder set to the lower one wouldn't have kept.

```rust
use stet_rescan::{missed_onsets, rescan_with_clips, stet, Band, ClipSettings, Settings};

fn main() -> Result<(), Box<dyn std::error::Error>> {
    let band = |low_hz, high_hz| Settings::with_defaults(Band { low_hz, high_hz });
    let bands = [band(3_000, 5_000), band(6_000, 8_000)];
    let (channel, lengths) = (0, [ClipSettings::with_defaults(); 2]);
    let found = stet::block_on(rescan_with_clips("dist/demo.wav", channel, &bands, &lengths))?;
    if found.report.has_wrong_length {
        eprintln!("the recording was cut off, or its header was never finished");
    }

    // Each band has a list of onsets and a list of clips.
    let missed = missed_onsets(&found.report.onsets[1], &found.clips[0])?;
    println!("the lower band's clips miss the calls at {missed:?}");
    Ok(())
}
```

Run it with `cargo run --release --manifest-path hosts/rust/Cargo.toml --example desk`. It prints:

    the lower band's clips miss the calls at [432128]

`rescan(path, channel, &bands)` gives just the report. `missed_onsets` also takes the clips on your card, each as a `Clip::with_defaults(start, end)`.

A rescan takes a WAV or RF64 file, and its future runs on any executor. It reads up to 2 MB at a time, which blocks the thread, and lets other tasks run between reads. Dropping the future stops it. It computes on every core, unless you set a limit with `stet::Limits::new().loop_threads(n).over(rescan(…))`. This crate has a `Detector` and a `Clipper` too, but calls to those may allocate, so don't use them on the recorder.

## Limits
A sudden note that's *far louder* than the sound before it begins a new call. Ten times the amplitude is far louder, and three times isn't.

### Weather
- Very rough wind or a low margin gives false clips. A blast or a knock that starts as suddenly as a call counts as one.
- So does a drop of rain, and rain can fill the card. So can gusts that overload the recorder, in a low band, where a floor of 0.02 helps.
- Where a trill and a rising wind can't be told apart, the detector leans toward one call. So a call that isn't far louder than either can be hidden.
- If a gust dies down during a call that wavers or glides, or during a fast trill, the next call may have to be as loud as it did in the gust.
- If the wind rises during a call, to over twice what it was and about a quarter of the call, the call can last until the wind drops again. So can one that fades into such a wind. Its span is still cut at the longest clip.

### The bird's own song
- Calls that swell over 100 ms or more aren't a target. They look like gusts, and are usually missed.
- A call is never reported again just for lasting long.
- A song that leaps far louder from one note to the next counts as two calls.
- A trill whose echoes overlap can count more than once.
- A call that starts within 20 ms and is held for up to 3 s hides nothing from a trill gap and 100 ms after it's over. The next one then needs at most twice its usual amplitude. That holds if it began in a gust or before the stream did, once the wind has dropped. A sound that lasts over 5 s with its echo, or that swells slowly, can hide calls for a second or more after it.
- A harsh call is much like a gust, so it can hide calls for as long in a narrow band, and now and then in a wide one.
- A note under 10 ms long counts as softer than it is.
- Two notes that start under 30 ms apart can count as one sudden note.
- A note that rises in steps can be missed at an unusual sample rate, or count twice with a trill gap of 0.

### Other birds, insects and hums
- Two whistles that overlap can hide the next call.
- A loud whistle just outside the band can give onsets at its start and its end.
- A loud passing call can cut short the clip of a fast trill, or make a faint cricket count again.
- Over a cricket, a whistle can hide the next call for up to one and a half trill gaps and 70 ms.
- A chirper that's slower than the trill gap makes an onset of its own in each minimum gap, and so hides calls. Raise `floor` above it: for 3 chirps a second at 0.01, use 0.02.
- A faint steady tone hides no call ten times as loud with a margin of up to 5, which is the highest that's tested. With a margin over about 3, a sound that warbles or is harsh can.
- A cricket or another bird that starts during a call, or just after it, counts as more of that call.
- A fainter call that goes on when a louder one begins lasts at least as long as that one. Of three at once, the earliest is over.
- A call that's under twice as loud as a hum beside it ends at once, and keeps only its lead-in and its tail.

### A stream's start
- A call that's sounding when the stream starts isn't kept.
- If only that call's echo is left, it can hide the next call. So can the last 70 ms or so of a call whose loudness wavers deeply.
- A chirp in the first 30 ms, or silence at the very start, can give a clip of the longest length.

### A call's end
- A clear call that stops at once ends within 50 ms, and so does one over a cricket that's a tenth as loud. Otherwise a call ends when the band's level falls to twice what was there before it, or drops to a quarter of its own, and no note follows within a trill gap and 70 ms.
- A call that fades, or dies away in an echo, ends somewhere between those two levels.
- A note that's under twice as loud as a sound just before its call can be left out. So can the soft part of a harsh or warbling call that drops to under a quarter with no pause.

### Unusual settings
- A narrow band with a trill gap of seconds can miss faint calls.
- With both gaps at 0, a call that overloads the recorder can count more than once.
- With a ceiling far under a whistle's amplitude, such as a fiftieth, the whistle's end can be an onset.

### Recorders and files
- Samples have to be 16-bit PCM, at 1,000 to 1,000,000 a second. Only x86-64 has been tried.
- A cut-off tag after a file's samples can give a false onset at the end, with `has_wrong_length` set.

## Speed
These are for 48 kHz, on four cores of a Xeon server, with the file in the system's cache. It hasn't been timed on a recorder's processor.

| Load | With AVX-512 | With AVX2 | Memory |
|-|-|-|-|
| A day live, in blocks of 256 to 1,024 samples, on one core | 4.5 s | 6.3 s | 9 KB for the detector |
| A rescan of six hours in eight bands | 0.6 s, or 1.4 s on one core | about 1 s | 6 MB for the whole process |

With clips, a day live takes about a quarter longer, and that rescan about twice as long. A clipper needs about 1 KB more, and 4 bytes for each half frame of the lead-in or the trill gap, whichever is longer.

The bands of a rescan share one FFT, so eight take little longer than one. Each call of `feed` checks every item of its buffers, so don't make them much longer than it needs. hosts/rust/examples/load.rs repeats these timings.

## What else is proved
`stet prove --thorough` checks these, along with the guarantees at the top.

On the recorder:
- An onset is never more than `latency()` samples before the block that reveals it.
- Clips come in order. None is empty, is longer than the longest clip or goes past the samples delivered so far, and each one's `onset_count` is right.
- No clip begins more than `samples_to_keep()` before the block that gives it. None comes later than the block that takes the stream a lead-in, a trill gap and 100 ms past its end.
- No clip is under the shortest clip, unless it has the longest length, or ends just where the next one starts or the stream ends. Every sample that's kept with a shortest clip of 0 is kept with any other.
- Clip settings change no onset and no threshold, and `pending` changes nothing.

At the desk:
- A rescan writes no file, and no file can make it panic. Whatever a WAV header says, the samples that are scanned are inside the file.
- Even if the file changes while it's read, each band's onsets from `rescan` are in order, at least that band's minimum gap apart, and before the report's `sample_count`.
- `missed_onsets` returns just the onsets that are in no kept clip, and fails just when a kept clip is empty, out of order or overlapping.

### Which sounds are reported
Both crates are proved to give exactly the onsets of the model in src/model.stet. Its rules are about *frames*, which are slices of 10 to 20 ms of the stream. NOTES.md has the finer rules.
- A frame's *level* is how loud the band is in it.
- A frame is *loud* if its flux is over the threshold and its level is at least 5% over the last frame's. While the threshold is at its ceiling, the flux alone decides.
- A frame is *active* if its flux is enough to keep a call going. That's at most the threshold, and can be far less during a call, or just after a held one.
- A frame *leaps over* an earlier stretch if its level is over five times every level there. The stretch ends about 22 ms before the frame, to leave out a note's own rise.

proved.stet states what follows from the model:
- Nothing but a loud frame is reported.
- A loud frame is reported, unless there was an active frame within the trill gap before it, or an onset within the minimum gap.
- A trill is one call. What's proved is that after a loud frame, nothing more is reported while active frames keep coming within the trill gap. The only exception is a loud frame that leaps over the trill gap before it, once the note that began the call has stopped rising.
- No faint sound hides a loud frame that leaps over the second before it, or over two trill gaps if that's longer. It's reported, unless there was an onset within either gap, or a note that has already begun a call is still rising.
- The rules for held calls and tones can only lower the threshold for 5 s and a trill gap after a sudden frame or a tone, and for four frames longer after a stop. NOTES.md defines those three. Any other wind is left alone.

Which of a real call's frames are loud or active is only tested. So these rules don't stop a trill from being counted twice, or a call from being missed, when an earlier sound has raised the threshold. The limits above have cases of both.

## What's only tested
The proofs speak of flux and thresholds, and not of birds or wind. The model also uses the code's own arithmetic for the FFT, for a bin's rise, for the wind's limit, for how far the threshold moves and for finding a call whose start wasn't heard, so a slip there would be in both. `stet test --thorough --scripts` tests the rest:
- A call's flux passes the threshold, and a trill's notes keep its call going. Wind does neither, and a note's end isn't a call. The sounds include two hours of gusts and a hundred long trills.
- Over crickets and winds, a sudden note of ten times the amplitude begins a call, and one of under three times doesn't. Nor does a gust, or the rest of one note's rise. A faint tone hides no loud call with a margin of up to 5.
- A held call is one onset and doesn't hide the next, even if it began in a gust or before the stream, and rough gusts aren't taken for held calls. A trill hides no more than a whistle, and isn't counted again after one. Each kind of call is drawn 60 to 200 times.
- A call ends where the limits above say, a clip covers just its spans and what it needs to reach the shortest clip, and its strength is right.
- The spectrum and the flux agree with a plain Fourier transform. The onsets, thresholds and clips are, to the last bit, those of the plain detector in src/plain.tests, which shares no code with the library. The onsets and thresholds are compared at every size of frame.
- A WAV header's rate, channels and samples are found rightly, even in a file of over 4 GB. A rescan of a good file succeeds, and gives way to other tasks.
- The generated Rust around `feed` and `pending` leaves the heap alone too, on Linux, in a crate that's built as above.
