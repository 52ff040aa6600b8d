//! A small caller of the onset detector.
pub mod demo;

use std::collections::{vec_deque, VecDeque};
use std::{error::Error, io::Read};
use stet_onsets::{Band, Clip, Clipper, Detector, Settings};

const BLOCK_SIZE: usize = 1024;

/// Plays the recorder's part: feeds a stream of 16-bit little-endian samples to the detector, and
/// passes on each onset as soon as it's known. Memory is only set aside before the loop.
pub fn listen(
    detector: &mut Detector,
    input: impl Read,
    mut on_onset: impl FnMut(usize),
) -> Result<(), Box<dyn Error>> {
    let mut onsets = vec![0; detector.room_for(BLOCK_SIZE)?];
    for_each_block(input, |block| {
        let count = detector.feed(block, &mut onsets)?;
        onsets[..count].iter().copied().for_each(&mut on_onset);
        Ok(())
    })
}

/// Does the same with a new clipper, and passes on each clip with its audio.
pub fn keep_clips(
    clipper: &mut Clipper,
    input: impl Read,
    mut on_clip: impl FnMut(&Clip, vec_deque::Iter<i16>),
) -> Result<(), Box<dyn Error>> {
    let mut onsets = vec![0; clipper.room_for(BLOCK_SIZE)?];
    let mut clips = vec![Clip::with_defaults(0, 0); clipper.room_for_clips(BLOCK_SIZE)?];
    let keep = clipper.samples_to_keep()?;
    let mut audio = VecDeque::with_capacity(keep + BLOCK_SIZE);
    let mut save = |clips: &[Clip], audio: &VecDeque<i16>, delivered: usize| {
        let first = delivered - audio.len();
        clips.iter().for_each(|clip| on_clip(clip, audio.range(clip.start - first..clip.end - first)));
    };

    let outcome = for_each_block(input, |block| {
        audio.drain(..audio.len().saturating_sub(keep));
        audio.extend(block);
        let found = clipper.feed(block, &mut onsets, &mut clips)?;
        save(&clips[..found.clip_count], &audio, clipper.samples_delivered()?);
        Ok(())
    });

    // The last clips are saved even if the stream broke off.
    let count = clipper.pending(&mut clips)?;
    save(&clips[..count], &audio, clipper.samples_delivered()?);
    outcome
}

fn for_each_block(
    mut input: impl Read,
    mut on_block: impl FnMut(&[i16]) -> Result<(), Box<dyn Error>>,
) -> Result<(), Box<dyn Error>> {
    let mut bytes = Vec::with_capacity(2 * BLOCK_SIZE);
    let mut block = Vec::with_capacity(BLOCK_SIZE);
    loop {
        bytes.clear();
        input.by_ref().take(2 * BLOCK_SIZE as u64).read_to_end(&mut bytes)?;
        block.clear();
        block.extend(bytes.chunks_exact(2).map(|pair| i16::from_le_bytes([pair[0], pair[1]])));
        on_block(&block)?;

        if bytes.len() % 2 == 1 {
            return Err("the stream ends in the middle of a sample".into());
        }
        if block.len() < BLOCK_SIZE {
            return Ok(());
        }
    }
}

/// Each crate has its own copy of the type.
pub fn for_rescan(settings: Settings) -> stet_rescan::Settings {
    let Settings { band: Band { low_hz, high_hz }, min_gap_ms, trill_gap_ms, floor, ceiling, margin } = settings;
    let band = stet_rescan::Band { low_hz, high_hz };
    stet_rescan::Settings { band, min_gap_ms, trill_gap_ms, floor, ceiling, margin }
}

pub fn clip_for_rescan(clip: &Clip) -> stet_rescan::Clip {
    let &Clip { start, end, onset_count, strength } = clip;
    stet_rescan::Clip { start, end, onset_count, strength }
}
