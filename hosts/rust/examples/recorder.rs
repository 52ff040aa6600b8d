use std::{collections::VecDeque, error::Error, f64::consts::TAU, fs};
use stet_onsets::{Band, Clip, ClipSettings, Clipper, Settings};

const LONGEST_BLOCK: usize = 1024;

fn main() -> Result<(), Box<dyn Error>> {
    // This stands in for the microphone. It's 4 s long, with a chirp at 1 s and another at 3.5 s.
    let mut samples = vec![0i16; 4 * 48_000];
    for start in [48_000, 168_000] {
        for i in 0..4_800 {
            samples[start + i] = (3_000.0 * (TAU * 4_000.0 * i as f64 / 48_000.0).sin()) as i16;
        }
    }

    let settings = Settings::with_defaults(Band { low_hz: 3_000, high_hz: 5_000 });
    let mut clipper = Clipper::new(48_000, &settings, &ClipSettings::with_defaults())?;
    let mut onsets = vec![0; clipper.room_for(LONGEST_BLOCK)?];
    let mut clips = vec![Clip::with_defaults(0, 0); clipper.room_for_clips(LONGEST_BLOCK)?];
    let keep = clipper.samples_to_keep()?;
    let mut audio = VecDeque::with_capacity(keep + LONGEST_BLOCK);
    let mut first = 0; // This is where `audio` starts in the stream.

    for block in samples.chunks(LONGEST_BLOCK) {
        first += audio.drain(..audio.len().saturating_sub(keep)).len();
        audio.extend(block);
        let found = clipper.feed(block, &mut onsets, &mut clips)?;
        for onset in &onsets[..found.onset_count] {
            println!("a call begins at sample {onset}");
        }
        save_to_card(&clips[..found.clip_count], &audio, first)?;
    }

    // Before you switch off, save the clips that haven't been given yet.
    let count = clipper.pending(&mut clips)?;
    save_to_card(&clips[..count], &audio, first)
}

fn save_to_card(clips: &[Clip], audio: &VecDeque<i16>, first: usize) -> Result<(), Box<dyn Error>> {
    for clip in clips {
        let path = format!("dist/clip-{}-{}.raw", clip.start, clip.end);
        let samples = audio.range(clip.start - first..clip.end - first);
        fs::write(&path, samples.flat_map(|sample| sample.to_le_bytes()).collect::<Vec<u8>>())?;
        println!("saved {path}");
    }
    Ok(())
}
