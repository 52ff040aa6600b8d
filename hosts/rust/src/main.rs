use hedge::demo;
use std::io::{self, Write};
use std::{env, error::Error, fs, process::ExitCode};
use stet_onsets::{Band, ClipSettings, Clipper, Detector, Settings};
use stet_rescan::{rescan, rescan_with_clips, stet, Clip, Report};

const USAGE: &str = "usage:
  hedge demo [FILE]              writes a made-up stream at 48000 samples a second, or saves it as WAV
  hedge listen RATE LOW-HIGH     finds calls in 16-bit little-endian samples on standard input
  hedge rescan FILE LOW-HIGH...  finds calls in the first channel of a WAV file, in each band
With --clips after listen or rescan, it prints the clips to keep in place of the onsets.";

fn main() -> ExitCode {
    let args: Vec<String> = env::args().skip(1).collect();
    match run(&args.iter().map(String::as_str).collect::<Vec<_>>()) {
        Ok(()) => ExitCode::SUCCESS,
        Err(error) => {
            eprintln!("{error}");
            ExitCode::FAILURE
        }
    }
}

fn run(args: &[&str]) -> Result<(), Box<dyn Error>> {
    match args {
        ["demo"] => Ok(io::stdout().write_all(&demo::to_bytes(&demo::samples()))?),
        ["demo", path] => Ok(fs::write(path, demo::to_wav(&demo::samples()))?),
        ["listen", "--clips", rate, band] => {
            let rate = sample_rate(rate)?;
            let mut clipper = Clipper::new(rate, &settings_for(band)?, &ClipSettings::with_defaults())?;
            let input = io::stdin().lock();
            hedge::keep_clips(&mut clipper, input, |clip, _| print_clip(band, &hedge::clip_for_rescan(clip), rate))
        }
        ["listen", rate, band] => {
            let rate = sample_rate(rate)?;
            let mut detector = Detector::new(rate, &settings_for(band)?)?;
            hedge::listen(&mut detector, io::stdin().lock(), |onset| print_onset(band, onset, rate))
        }
        ["rescan", "--clips", rest @ ..] => match rest {
            [path, bands @ ..] if !bands.is_empty() => stet::block_on(print_rescan_clips(path, bands)),
            _ => Err(USAGE.into()),
        },
        ["rescan", path, bands @ ..] if !bands.is_empty() => stet::block_on(print_rescan(path, bands)),
        _ => Err(USAGE.into()),
    }
}

async fn print_rescan(path: &str, bands: &[&str]) -> Result<(), Box<dyn Error>> {
    let report = rescan(path, 0, &rescan_settings_for(bands)?).await?;
    warn_of_wrong_length(path, &report);
    for (band, onsets) in bands.iter().zip(&report.onsets) {
        onsets.iter().for_each(|&onset| print_onset(band, onset, report.sample_rate));
    }
    Ok(())
}

async fn print_rescan_clips(path: &str, bands: &[&str]) -> Result<(), Box<dyn Error>> {
    let lengths = vec![stet_rescan::ClipSettings::with_defaults(); bands.len()];
    let found = rescan_with_clips(path, 0, &rescan_settings_for(bands)?, &lengths).await?;
    warn_of_wrong_length(path, &found.report);
    for (band, clips) in bands.iter().zip(&found.clips) {
        clips.iter().for_each(|clip| print_clip(band, clip, found.report.sample_rate));
    }
    Ok(())
}

fn warn_of_wrong_length(path: &str, report: &Report) {
    if report.has_wrong_length {
        eprintln!("warning: the header of {path} doesn't match its length, so it was scanned to its end");
    }
}

fn sample_rate(rate: &str) -> Result<i64, String> {
    rate.parse().map_err(|_| format!("{rate} isn't a sample rate"))
}

fn rescan_settings_for(bands: &[&str]) -> Result<Vec<stet_rescan::Settings>, String> {
    bands.iter().map(|band| settings_for(band).map(hedge::for_rescan)).collect()
}

fn settings_for(band: &str) -> Result<Settings, String> {
    let parse = || {
        let (low, high) = band.split_once('-')?;
        Some(Band { low_hz: low.parse().ok()?, high_hz: high.parse().ok()? })
    };
    parse().map(Settings::with_defaults).ok_or(format!("{band} isn't a band such as 3000-5000"))
}

fn print_onset(band: &str, onset: usize, sample_rate: i64) {
    println!("{band} Hz: {:.3} s, sample {onset}", onset as f64 / sample_rate as f64);
}

fn print_clip(band: &str, clip: &Clip, sample_rate: i64) {
    let &Clip { start, end, onset_count, strength } = clip;
    let [from, to] = [start, end].map(|sample| sample as f64 / sample_rate as f64);
    println!(
        "{band} Hz: {from:.3} to {to:.3} s, samples {start} to {end}, onsets {onset_count}, strength {strength:.3}"
    );
}
