//! A small caller of the onset detector.
pub mod demo;

use std::{error::Error, io::Read};
use stet_onsets::{Band, Detector, Settings};

const BLOCK_SIZE: usize = 1024;

/// Plays the recorder's part: feeds a stream of 16-bit little-endian samples to the detector, and
/// passes on each onset as soon as it's known. Memory is only set aside before the loop.
pub fn listen(
    detector: &mut Detector,
    mut input: impl Read,
    mut on_onset: impl FnMut(usize),
) -> Result<(), Box<dyn Error>> {
    let mut bytes = Vec::with_capacity(2 * BLOCK_SIZE);
    let mut block = Vec::with_capacity(BLOCK_SIZE);
    let mut onsets = vec![0; detector.room_for(BLOCK_SIZE)?];
    loop {
        bytes.clear();
        input.by_ref().take(2 * BLOCK_SIZE as u64).read_to_end(&mut bytes)?;
        block.clear();
        block.extend(bytes.chunks_exact(2).map(|pair| i16::from_le_bytes([pair[0], pair[1]])));

        let count = detector.feed(&block, &mut onsets)?;
        onsets[..count].iter().copied().for_each(&mut on_onset);

        if bytes.len() % 2 == 1 {
            return Err("the stream ends in the middle of a sample".into());
        }
        if block.len() < BLOCK_SIZE {
            return Ok(());
        }
    }
}

/// Each crate has its own copy of the type.
pub fn for_rescan(settings: Settings) -> stet_rescan::Settings {
    let Settings { band: Band { low_hz, high_hz }, min_gap_ms, trill_gap_ms, floor, ceiling, margin } = settings;
    let band = stet_rescan::Band { low_hz, high_hz };
    stet_rescan::Settings { band, min_gap_ms, trill_gap_ms, floor, ceiling, margin }
}
