//! Times the library on a recorder's day and on a desk rescan. Each run prints a digest of its
//! answers, so that two builds can be compared.
use hedge::demo;
use std::f64::consts::{PI, TAU};
use std::hash::{DefaultHasher, Hash, Hasher};
use std::io::Write;
use std::{env, error::Error, fs::File, time::Instant};
use stet_onsets::{Band, Clip, ClipSettings, Clipper, Detector, Settings};
use stet_rescan::{rescan, rescan_with_clips, stet};

const USAGE: &str = "usage:
  load live HOURS [RATE LOW HIGH]  feeds a hedge's sound in blocks of 256 to 1024 samples
  load record FILE HOURS           saves up to 12 hours of the same sound as WAV
  load rescan FILE [BANDS]         rescans a file in eight bands, or in the first few of them
  load live-clips HOURS            is like live, with clips
  load rescan-clips FILE           is like rescan, with clips";

const BANDS: [(u32, u32); 8] = [
    (3_000, 5_000),
    (500, 1_500),
    (1_200, 3_200),
    (2_000, 5_000),
    (4_500, 6_000),
    (5_000, 8_000),
    (6_500, 9_000),
    (8_000, 10_000),
];

/// The sound repeats after this long.
const LOOP_SECONDS: usize = 300;

fn main() -> Result<(), Box<dyn Error>> {
    let args: Vec<String> = env::args().skip(1).collect();
    match args.iter().map(String::as_str).collect::<Vec<_>>()[..] {
        ["live", hours] => live(hours.parse()?, 48_000, Band { low_hz: 3_000, high_hz: 5_000 }),
        ["live", hours, rate, low, high] => {
            live(hours.parse()?, rate.parse()?, Band { low_hz: low.parse()?, high_hz: high.parse()? })
        }
        ["record", path, hours] => record(path, hours.parse()?),
        ["rescan", path] => desk(path, &BANDS),
        ["rescan", path, count] => desk(path, BANDS.get(..count.parse()?).ok_or(USAGE)?),
        ["live-clips", hours] => live_clips(hours.parse()?),
        ["rescan-clips", path] => desk_clips(path),
        _ => Err(USAGE.into()),
    }
}

fn live(hours: usize, rate: usize, band: Band) -> Result<(), Box<dyn Error>> {
    let sound = hedge_sound(rate);
    let (mut random, mut digest, mut total) = (Random(2), DefaultHasher::new(), 0);
    let start = Instant::now();
    let mut detector = Detector::new(rate as i64, &Settings::with_defaults(band))?;
    let mut onsets = vec![0; detector.room_for(1024)?];
    for _ in 0..hours * 3_600 / LOOP_SECONDS {
        let mut rest = &sound[..];
        while !rest.is_empty() {
            let (block, later) = rest.split_at(rest.len().min(random.between(256.0, 1025.0) as usize));
            let count = detector.feed(block, &mut onsets)?;
            for onset in &onsets[..count] {
                (onset, detector.threshold()?.to_bits()).hash(&mut digest);
            }
            total += count;
            rest = later;
        }
    }
    eprintln!("{:.3?}", start.elapsed());
    println!("{total} onsets, digest {:016x}", digest.finish());
    Ok(())
}

fn live_clips(hours: usize) -> Result<(), Box<dyn Error>> {
    let sound = hedge_sound(48_000);
    let (mut random, mut total, mut kept) = (Random(2), 0, 0);
    let start = Instant::now();
    let settings = Settings::with_defaults(Band { low_hz: 3_000, high_hz: 5_000 });
    let mut clipper = Clipper::new(48_000, &settings, &ClipSettings::with_defaults())?;
    let mut onsets = vec![0; clipper.room_for(1024)?];
    let mut clips = vec![Clip::with_defaults(0, 0); clipper.room_for_clips(1024)?];
    for _ in 0..hours * 3_600 / LOOP_SECONDS {
        let mut rest = &sound[..];
        while !rest.is_empty() {
            let (block, later) = rest.split_at(rest.len().min(random.between(256.0, 1025.0) as usize));
            let count = clipper.feed(block, &mut onsets, &mut clips)?.clip_count;
            kept += clips[..count].iter().map(|clip| clip.end - clip.start).sum::<usize>();
            total += count;
            rest = later;
        }
    }
    eprintln!("{:.3?}", start.elapsed());
    println!("{total} clips, with {kept} samples");
    Ok(())
}

fn record(path: &str, hours: usize) -> Result<(), Box<dyn Error>> {
    let sound = demo::to_bytes(&hedge_sound(48_000));
    let repeats = hours * 3_600 / LOOP_SECONDS;
    let size = u32::try_from(repeats * sound.len())?;
    let mut header = demo::to_wav(&[]);
    header[4..8].copy_from_slice(&(36 + size).to_le_bytes());
    header[40..44].copy_from_slice(&size.to_le_bytes());

    let mut file = File::create(path)?;
    file.write_all(&header)?;
    Ok((0..repeats).try_for_each(|_| file.write_all(&sound))?)
}

fn settings_for(bands: &[(u32, u32)]) -> Vec<stet_rescan::Settings> {
    bands
        .iter()
        .map(|&(low_hz, high_hz)| hedge::for_rescan(Settings::with_defaults(Band { low_hz, high_hz })))
        .collect()
}

fn desk(path: &str, bands: &[(u32, u32)]) -> Result<(), Box<dyn Error>> {
    let settings = settings_for(bands);
    let start = Instant::now();
    let report = stet::block_on(rescan(path, 0, &settings))?;
    eprintln!("{:.3?}", start.elapsed());

    let mut digest = DefaultHasher::new();
    report.onsets.hash(&mut digest);
    println!("{:?} onsets, digest {:016x}", report.onsets.iter().map(Vec::len).collect::<Vec<_>>(), digest.finish());
    Ok(())
}

fn desk_clips(path: &str) -> Result<(), Box<dyn Error>> {
    let (settings, lengths) = (settings_for(&BANDS), BANDS.map(|_| stet_rescan::ClipSettings::with_defaults()));
    let start = Instant::now();
    let found = stet::block_on(rescan_with_clips(path, 0, &settings, &lengths))?;
    eprintln!("{:.3?}", start.elapsed());
    println!("{:?} clips", found.clips.iter().map(Vec::len).collect::<Vec<_>>());
    Ok(())
}

/// Gusty wind, with a call or a trill every few seconds. Half of the birds sing at 3 to 5 kHz.
fn hedge_sound(rate: usize) -> Vec<i16> {
    let (mut random, mut rumble) = (Random(1), 0.0);
    let mut sound: Vec<f64> = (0..LOOP_SECONDS * rate)
        .map(|index| {
            let time = index as f64 / rate as f64;
            let gust = (PI * time / 5.0).sin().powi(4) * (PI * time / 37.5).sin().powi(2);
            let hiss = random.between(-1.0, 1.0);
            rumble = 0.95 * rumble + 0.5 * hiss;
            (0.004 + 0.08 * gust) * (hiss + rumble)
        })
        .collect();

    let mut at = 1.0;
    while at < LOOP_SECONDS as f64 - 2.0 {
        let hz = if random.is_heads() { random.between(3_000.0, 5_000.0) } else { random.between(600.0, 9_800.0) };
        let (notes, length) = if random.is_heads() { (1, 0.1) } else { (20, 0.03) };
        let amplitude = random.between(0.02, 0.3);
        for note in 0..notes {
            let start = ((at + 0.06 * f64::from(note)) * rate as f64) as usize;
            for (index, value) in sound[start..][..(length * rate as f64) as usize].iter_mut().enumerate() {
                let time = index as f64 / rate as f64;
                *value += amplitude * (time.min(length - time) / 0.003).min(1.0) * (TAU * hz * time).sin();
            }
        }
        at += random.between(2.0, 5.0);
    }
    sound.iter().map(|value| (value * 32_768.0) as i16).collect()
}

struct Random(u64);

impl Random {
    fn between(&mut self, low: f64, high: f64) -> f64 {
        self.0 = self.0.wrapping_mul(6364136223846793005).wrapping_add(1442695040888963407);
        low + (high - low) * (self.0 >> 11) as f64 / (1u64 << 53) as f64
    }

    fn is_heads(&mut self) -> bool {
        self.between(0.0, 1.0) < 0.5
    }
}
