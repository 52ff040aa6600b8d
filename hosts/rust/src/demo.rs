//! Ten made-up seconds in a gusty hedge. There's a whistle at 1 s, a trill of twenty notes at 4 s
//! and a whistle in a gust at 7.5 s, all at 4 kHz. At 9 s another bird calls at 7 kHz.
use std::f64::consts::{PI, TAU};

pub const SAMPLE_RATE: i64 = 48_000;

pub fn samples() -> Vec<i16> {
    let (mut seed, mut rumble) = (1u64, 0.0);
    (0..10 * SAMPLE_RATE)
        .map(|index| {
            let time = index as f64 / SAMPLE_RATE as f64;
            seed = seed.wrapping_mul(6364136223846793005).wrapping_add(1442695040888963407);
            let hiss = (seed as i64) as f64 / i64::MAX as f64;
            rumble = 0.95 * rumble + 0.5 * hiss;
            let wind = (0.004 + 0.08 * (PI * time / 5.0).sin().powi(4)) * (hiss + rumble);
            ((wind + birds(time)) * 32_768.0) as i16
        })
        .collect()
}

pub fn to_bytes(samples: &[i16]) -> Vec<u8> {
    samples.iter().flat_map(|sample| sample.to_le_bytes()).collect()
}

/// Returns a mono WAV file of under 4 GB.
pub fn to_wav(samples: &[i16]) -> Vec<u8> {
    let (rate, size) = (SAMPLE_RATE as u32, 2 * samples.len() as u32);
    let (pcm, channels, stride, bits) = (1u16, 1u16, 2u16, 16u16);
    let parts: [&[u8]; 13] = [
        b"RIFF",
        &(36 + size).to_le_bytes(),
        b"WAVEfmt ",
        &16u32.to_le_bytes(),
        &pcm.to_le_bytes(),
        &channels.to_le_bytes(),
        &rate.to_le_bytes(),
        &(2 * rate).to_le_bytes(),
        &stride.to_le_bytes(),
        &bits.to_le_bytes(),
        b"data",
        &size.to_le_bytes(),
        &to_bytes(samples),
    ];
    parts.concat()
}

fn birds(time: f64) -> f64 {
    let note = |start: f64, length: f64, hz: f64| {
        let fade = ((time - start).min(start + length - time) / 0.003).clamp(0.0, 1.0);
        if fade > 0.0 {
            0.2 * fade * (TAU * hz * time).sin()
        } else {
            0.0
        }
    };
    let trill: f64 = (0..20).map(|n| note(4.0 + 0.06 * f64::from(n), 0.03, 4_000.0)).sum();
    note(1.0, 0.1, 4_000.0) + trill + note(7.5, 0.1, 4_000.0) + note(9.0, 0.1, 7_000.0)
}
