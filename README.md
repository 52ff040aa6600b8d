# onsets

Finds where bird calls begin in a field recorder's stream, for Rust programs. It measures how fast the spectrum rises in one band (the spectral flux), keeps its threshold above the wind, and counts a trill as one call. A sudden note that's far louder begins a new call, so a faint cricket doesn't hide a bird. A held whistle is one call, with any trill that it leads into, and doesn't hide the next. It can also say which clips to keep, each as long as its call.

It builds as two crates. `stet_onsets` is for the recorder, and `stet_rescan` is for the desk.

    stet release --lib rust onsets.stet -o dist/onsets
    stet release --lib rust rescan.stet -o dist/rescan

## Try it
hosts/rust is a small caller, which can also make up ten seconds in a gusty hedge.

    cargo build --release --manifest-path hosts/rust/Cargo.toml
    hedge=hosts/rust/target/release/hedge
    $hedge demo | $hedge listen 48000 3000-5000
    $hedge demo dist/demo.wav
    $hedge rescan dist/demo.wav 3000-5000 6000-8000

Listening finds two whistles and a trill of twenty notes. The rescan finds those and a bird in the higher band:

    3000-5000 Hz: 1.003 s, sample 48128
    3000-5000 Hz: 4.000 s, sample 192000
    3000-5000 Hz: 7.504 s, sample 360192
    6000-8000 Hz: 9.003 s, sample 432128

With `--clips` after `listen` or `rescan`, it prints the clips instead:

    3000-5000 Hz: 0.753 to 1.604 s, samples 36128 to 76992, onsets 1, strength 0.202
    3000-5000 Hz: 3.750 to 5.673 s, samples 180000 to 272320, onsets 1, strength 0.202
    3000-5000 Hz: 7.254 to 8.100 s, samples 348192 to 388800, onsets 1, strength 0.216

test/hosts.sh builds both crates and runs the caller's tests.

## On the recorder
Add `stet_onsets = { path = "dist/onsets" }` to your dependencies.

```rust
use stet_onsets::{Band, Detector, Settings};

let settings = Settings::with_defaults(Band { low_hz: 3_000, high_hz: 5_000 });
let mut detector = Detector::new(48_000, &settings)?;
let mut onsets = vec![0; detector.room_for(1024)?]; // 1024 is your longest block.

for block in samples.chunks(1024) { // One channel of i16 samples.
    let count = detector.feed(block, &mut onsets)?;
    for onset in &onsets[..count] {
        println!("a call begins at sample {onset}");
    }
}
```

An onset can be up to `latency()` samples before the block that reveals it, so keep that much audio for your clips, beside any lead-in. A buffer that's too short is refused before anything changes.

| Setting | Default | Meaning |
|-|-|-|
| `band` | | The frequencies to listen to. Its top has to be from 150 Hz to half the sample rate. |
| `min_gap_ms` | 500 | Two onsets are never closer than this. |
| `trill_gap_ms` | 200 | Notes that start no further apart than this are one call, unless one is far louder. Onsets are always further apart than this. |
| `margin` | 2.5 | The threshold is this many times the wind's level in the band. Lower it to hear fainter calls, but not until the wind itself is reported, since that hides calls. Raise it to about 4 if gusts get through, as they can in a band that's under 300 Hz wide or that takes in the wind's rumble. Over a steady tone, it's at most 2.5. |
| `floor`, `ceiling` | 0.002, 1 | The threshold's limits, as amplitudes where 1 is a tone at full scale. A lower ceiling lets in calls beside a loud hum, but also any wind that's over it. |

### Saving clips
A `Clipper` takes the place of the `Detector`. It gives the same onsets, and the clips too.

```rust
use std::collections::VecDeque;
use stet_onsets::{Clip, ClipSettings, Clipper};

let mut clipper = Clipper::new(48_000, &settings, &ClipSettings::with_defaults())?;
let mut onsets = vec![0; clipper.room_for(1024)?];
let mut clips = vec![Clip::with_defaults(0, 0); clipper.room_for_clips(1024)?];
let keep = clipper.samples_to_keep()?;
let mut audio = VecDeque::with_capacity(keep + 1024);
let mut first = 0; // Where `audio` starts in the stream.

for block in samples.chunks(1024) {
    first += audio.drain(..audio.len().saturating_sub(keep)).len();
    audio.extend(block.iter().copied());
    let found = clipper.feed(block, &mut onsets, &mut clips)?;
    for clip in &clips[..found.clip_count] {
        save_to_card(clip, audio.range(clip.start - first..clip.end - first));
    }
}

// Before you switch off, save the clips that haven't been given yet.
let count = clipper.pending(&mut clips)?;
for clip in &clips[..count] {
    save_to_card(clip, audio.range(clip.start - first..clip.end - first));
}
```

Each onset has a span, from the lead-in before it to the tail after its call's end, and no longer than the longest clip. A call that a gap drops has no span, but if it begins inside the last onset's span, it counts as more of that call. Spans that overlap or touch are joined, and a stretch that's then too long is divided from its start.

| Clip setting | Default | Meaning |
|-|-|-|
| `lead_in_ms` | 250 | This much is kept before an onset. |
| `tail_ms` | 500 | This much is kept after a call's end. |
| `longest_ms` | 10,000 | No clip is longer. It has to be more than the lead-in and the tail together. |
| `shortest_ms` | 0 | A shorter clip keeps its start, and its end moves later until it's this long. It stops sooner at the next clip's start, the stream's end or `longest_ms`. |

It's the finished clip that's measured against the shortest, so the remainder of a divided stretch is lengthened too. The added audio counts toward the clip's strength, but it's in no span, so it joins no clips and a dropped call there doesn't make the clip longer still. Since clips never overlap, **a clip can still be short**: with `shortest_ms: 3_000`, chirps at 1 and 3 s give 0.75 to 2.75 s and 2.75 to 5.75 s. What the first one lacks is then at the start of the second.

A clip has its first sample `start`, and `end`, which is the first sample after it. Its `onset_count` can be 0 after a division. Its `strength` is the band's highest level while a call sounds in it, on the floor's scale, or 0 if none does.

A clip comes no later than the block that takes the stream a lead-in, a trill gap and 100 ms past its end. It can begin up to `samples_to_keep()` before that block, which is about 10.3 s with the defaults. `pending` changes nothing, so you can ask at any time, but `feed` will still give those clips, and they may have grown by then. A lengthened one may also have given some of its added audio to the next clip. Either call refuses a buffer that's too short before anything changes.

## At the desk
Add `stet_rescan = { path = "dist/rescan" }`. The future runs on any executor, or on `stet_rescan::stet::block_on`.

```rust
use stet_rescan::{rescan, Band, Settings};

let bands = [(3_000, 5_000), (6_000, 8_000)]
    .map(|(low_hz, high_hz)| Settings::with_defaults(Band { low_hz, high_hz }));
let report = rescan("dist/demo.wav", 0, &bands).await?; // 0 is the first channel.
if report.has_wrong_length {
    eprintln!("the recording was cut off, or its header was never finished");
}
println!("{:?}", report.onsets); // A list for each band.
```

`rescan_with_clips` also gives each band's clips, which are the live ones with those pending at the end. `missed_onsets` lists the onsets that are in none of the clips that you kept. It refuses kept clips that are empty, out of order or overlapping.

```rust
use stet_rescan::{missed_onsets, rescan_with_clips, Clip, ClipSettings};

let lengths = [ClipSettings::with_defaults(); 2]; // One for each band.
let found = rescan_with_clips("dist/demo.wav", 0, &bands, &lengths).await?;
println!("{:?}", found.clips); // A list for each band.

let kept = [(36_128, 76_992), (180_000, 272_320)].map(|(start, end)| Clip::with_defaults(start, end));
println!("{:?}", missed_onsets(&found.report.onsets[1], &kept)?);
```

A rescan takes a 16-bit PCM file, in WAV or RF64, and goes through it once, reading up to 2 MB at a time. Each read blocks the thread, and other tasks run between reads. Dropping the future stops it. It computes on every core, unless you set a limit with `stet::Limits::new().loop_threads(n).over(rescan(…))`. This crate has a `Detector` and a `Clipper` too, but calls to those may allocate, so don't use them on the recorder.

## Limits
- A call is never reported again just for lasting long.
- Where a trill and a rising wind can't be told apart, the detector leans toward one call. So a call that isn't far louder than either can be hidden. Ten times the amplitude is far louder, and three times isn't.
- A call that starts within 20 ms and is held for up to 3 s hides nothing from a trill gap and 100 ms after it's over. The next one then needs at most twice its usual amplitude. That holds if it began in a gust or before the stream did, once the wind has dropped. A sound that lasts over 5 s with its echo, or that swells slowly, can hide calls for a second or more after it.
- So can a harsh call in a narrow band, and now and then in a wide one, since it's much like a gust. If a gust dies down during a call that wavers or glides, or a fast trill, the next call may need as much as it did in the gust.
- Two whistles that overlap can hide the next call.
- Over a cricket, a whistle can hide the next call for up to one and a half trill gaps and 70 ms.
- A loud passing call can cut short the clip of a fast trill, or make a faint cricket count again.
- A trill whose echoes overlap can count more than once.
- A call that's sounding when the stream starts isn't kept. A chirp in the first 30 ms, or silence at the very start, can give a clip of the longest length. If only a call's echo is left, that can hide the next call. So can the last 70 ms or so of a call whose loudness wavers deeply.
- A loud whistle just outside the band can give onsets at its start and its end.
- A narrow band with a trill gap of seconds can miss faint calls.
- With both gaps at 0, a call that overloads the recorder can count more than once.
- A faint steady tone hides no call ten times as loud with a margin of up to 5, which is the highest that's tested. With a margin over about 3, a sound that warbles or is harsh can.
- With a ceiling far under a whistle's amplitude, such as a fiftieth, the whistle's end can be an onset.
- A note under 10 ms long counts as softer than it is.
- Two notes that start under 30 ms apart can count as one sudden note.
- A note that rises in steps can be missed at an unusual sample rate, or count twice with a trill gap of 0.
- A song that leaps far louder from one note to the next counts as two calls.
- A chirper that's slower than the trill gap makes an onset of its own in each minimum gap, and so hides calls. Raise `floor` above it: for 3 chirps a second at 0.01, use 0.02.
- Calls that swell over 100 ms or more aren't a target. They look like gusts, and are usually missed.
- Very rough wind or a low margin gives false clips. A blast that starts as suddenly as a call counts as one.
- Rain can fill the card. So can gusts that overload the recorder, in a low band, where a floor of 0.02 helps.
- A cut-off tag after a file's samples can give a false onset at the end, with `has_wrong_length` set.
- Samples are 16-bit PCM, and only x86-64 has been tried.

A clear call that stops at once ends within 50 ms, and so does one over a cricket that's a tenth as loud. Otherwise a call ends when the band's level falls to twice what was there before it, or drops to a quarter of its own, and no note follows within a trill gap and 70 ms. So:
- A call that fades, or dies away in an echo, ends somewhere between those two levels.
- If the wind rises during a call, to over twice what it was and about a quarter of the call, the call can last until the wind drops again. So can one that fades into such a wind. Its span is still cut at the longest clip.
- A cricket or another bird that starts during a call, or just after it, counts as more of that call.
- A fainter call that goes on when a louder one begins lasts at least as long as that one. Of three at once, the earliest is over.
- A call that's under twice as loud as a hum beside it ends at once, and keeps only its lead-in and its tail.
- A note that's under twice as loud as a sound just before its call can be left out. So can the soft part of a harsh or warbling call that drops to under a quarter with no pause.

## Speed
These are for 48 kHz, on four cores of a Xeon server, with the file in the system's cache. It hasn't been timed on a recorder's processor.

| Load | With AVX-512 | With AVX2 | Memory |
|-|-|-|-|
| A day live, in blocks of 256 to 1,024 samples, on one core | 4.5 s | 6.3 s | 9 KB for the detector |
| A rescan of six hours in eight bands | 0.6 s, or 1.4 s on one core | about 1 s | 6 MB for the whole process |

With clips, a day live takes about a quarter longer, and that rescan about twice as long. A clipper needs about 1 KB more, and 4 bytes for each half frame of the lead-in or the trill gap, whichever is longer.

The bands of a rescan share one FFT, so eight take little longer than one. Each call of `feed` checks every item of its buffers, so don't make them much longer than it needs. To repeat the timings, build the crates and run:

    cargo build --release --manifest-path hosts/rust/Cargo.toml --example load
    load=hosts/rust/target/release/examples/load
    $load live 24
    $load record dist/six-hours.wav 6
    $load rescan dist/six-hours.wav
    $load live-clips 24
    $load rescan-clips dist/six-hours.wav

## What's proved
For every stream, however it's cut into blocks, and for all settings and sample rates:
- Each onset is after the one before it, and before the number of samples delivered so far.
- No two onsets are closer than the minimum gap.
- The threshold is always between its floor and its ceiling.
- `feed` never allocates or frees memory, never panics, and always returns.
- An onset is never more than `latency()` samples before its block.
- The onsets and the threshold depend only on the samples and the settings. They're exactly those of the model in src/model.stet.

A `Clipper` has the same onsets and threshold, whatever its clip settings. Of the clips that it has given, with those that are pending:
- Every onset is in exactly one, and each clip's `onset_count` is right.
- They're in order, and none is empty, overlaps another, is longer than the longest clip or goes past the samples delivered so far.
- None begins more than `samples_to_keep()` before the block that gives it.
- None comes later than the block that takes the stream a lead-in, a trill gap and 100 ms past its end.
- None is under the shortest clip, unless it has the longest length, or ends just where the next one starts or the stream ends.
- They depend only on the samples and the settings, and not on the cut of the blocks or on asking for the pending ones.
- `feed` and `pending` never allocate or free memory, never panic, and always return, so the room that they ask for is enough.

Every sample that's kept with a shortest clip of 0 is kept with any other. That the clips hold a whole call, with its lead-in and its tail, is only tested.

The rules about memory hold for the `stet_onsets` crate. The same calls in `stet_rescan` may allocate.

`missed_onsets` returns just the onsets that are in no kept clip, and fails just when a kept clip is empty, out of order or overlapping.

If a rescan succeeds, on any number of cores:
- Each band has exactly the onsets that a live detector would report for the chosen channel, with that band's settings. With clips, it has exactly the live clips too. This assumes that the file doesn't change while it's read. Finding the samples from its header is only tested.
- Even if the file does change, each band's onsets from `rescan` are in order, at least that band's minimum gap apart, and before the report's `sample_count`.

Each band's threshold in a rescan stays between that band's own floor and ceiling. A rescan writes no file, and no file can make it panic. Whatever a WAV header says, the samples that are scanned are inside the file.

The rules for what's reported are about *frames*, which are slices of 10 to 20 ms of the stream. NOTES.md has the details of these words:
- A frame's *level* is how loud the band is in it.
- A frame is *loud* if its flux is over the threshold and its level is at least 5% over the last frame's. While the threshold is at its ceiling, the flux alone decides.
- A frame is *active* if its flux is enough to keep a call going. That's at most the threshold, and can be far less during a call, or just after a held one.
- A frame *leaps over* an earlier stretch if its level is over five times every level there. The stretch ends about 22 ms before the frame, to leave out a note's own rise.

They hold both live and in a rescan, and are stated in proved.stet:
- Nothing but a loud frame is reported.
- A loud frame is reported, unless there was an active frame within the trill gap before it, or an onset within the minimum gap.
- A trill is one call. What's proved is that after a loud frame, nothing more is reported while active frames keep coming within the trill gap. The only exception is a loud frame that leaps over the trill gap before it, once the note that began the call has stopped rising.
- No faint sound hides a loud frame that leaps over the second before it, or over two trill gaps if that's longer. It's reported, unless there was an onset within either gap, or a note that has already begun a call is still rising.
- Whatever the sound, onsets are more than the trill gap apart.
- The rules for held calls and tones can only lower the threshold for 5 s and a trill gap after one of these, and leave any other wind alone:
  - A loud frame that had over three times the level of 22 ms earlier.
  - Ten frames in a row whose flux was under a quarter of their level, as a tone's is.
  - A frame whose level had fallen by over five times in 22 ms, or in a stream's first ten frames, from the loudest so far. That one counts for four frames longer.

Which of a real call's frames are loud or active is only tested. So these rules don't stop a trill from being counted twice, or a call from being missed, when an earlier sound has raised the threshold. The limits above have cases of both.

## What's only tested
The proofs speak of flux and thresholds, and not of birds or wind. The model also uses the code's own arithmetic for the FFT, for a bin's rise, for the wind's limit, for how far the threshold moves and for finding a call whose start wasn't heard, so a slip there would be in both. That leaves these to tests:
- That a real call's flux gets over the threshold, that a trill's notes keep its call going, that wind doesn't, that a note's end isn't a call, and that the threshold keeps ahead of gusts. The tests use made-up sounds, including two hours of gusts and a hundred long trills, and the defaults haven't been tried on field recordings.
- That a sudden note of ten times the amplitude has five times the level, that one of under three times doesn't, and that neither a gust nor the rest of one note's rise begins a call that way. That's tried over made-up crickets and winds.
- That a held call is one onset and doesn't hide the next, and that gusts aren't taken for held calls. That's tried on a few hundred made-up calls, and on rough gusts in three bands.
- That a call which began in a gust or before the stream doesn't hide the next, that a trill hides no more than a whistle and isn't counted again after one, and that a faint tone hides no loud call with a margin of up to 5. Each is tried on 60 to 200 made-up sounds.
- Where a call ends, that a clip covers its spans and nothing else but what it needs to reach the shortest clip, and how strong it is. That's tried on a few hundred made-up calls, in gusts and over crickets, and compared to the last bit with a plain version in src/plain.tests.
- That the spectrum and the flux agree with a plain Fourier transform.
- That the onsets and thresholds are, to the last bit, those of the plain detector in src/plain.tests, which shares no code with the library. That's tried at every size of frame, from 1,000 to 1,000,000 samples a second.
- That a WAV header is understood: its rate, its channels, and where its samples begin and end. That includes a file of over 4 GB.
- That a rescan of a good file does succeed, and gives way to other tasks.
- That the generated Rust around `feed` and `pending` leaves the heap alone too. That's tested on Linux, for a crate that's built as above.

The prover can't follow the disk's calls through a parallel loop, so the proof of a rescan goes by the reader's own record of what it read. Each read is proved to record just what the disk returned.

Settings and the buffer's length are checked at run time, as they're passed in. NOTES.md has the finer rules.
