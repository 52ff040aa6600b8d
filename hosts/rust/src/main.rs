use hedge::demo;
use std::io::{self, Write};
use std::{env, error::Error, fs, process::ExitCode};
use stet_onsets::{Band, Detector, Settings};
use stet_rescan::{rescan, stet};

const USAGE: &str = "usage:
  hedge demo [FILE]              writes a made-up stream at 48000 samples a second, or saves it as WAV
  hedge listen RATE LOW-HIGH     finds calls in 16-bit little-endian samples on standard input
  hedge rescan FILE LOW-HIGH...  finds calls in the first channel of a WAV file, in each band";

fn main() -> ExitCode {
    let args: Vec<String> = env::args().skip(1).collect();
    match run(&args.iter().map(String::as_str).collect::<Vec<_>>()) {
        Ok(()) => ExitCode::SUCCESS,
        Err(error) => {
            eprintln!("{error}");
            ExitCode::FAILURE
        }
    }
}

fn run(args: &[&str]) -> Result<(), Box<dyn Error>> {
    match args {
        ["demo"] => Ok(io::stdout().write_all(&demo::to_bytes(&demo::samples()))?),
        ["demo", path] => Ok(fs::write(path, demo::to_wav(&demo::samples()))?),
        ["listen", rate, band] => {
            let rate = rate.parse().map_err(|_| format!("{rate} isn't a sample rate"))?;
            let mut detector = Detector::new(rate, &settings_for(band)?)?;
            hedge::listen(&mut detector, io::stdin().lock(), |onset| print_onset(band, onset, rate))
        }
        ["rescan", path, bands @ ..] if !bands.is_empty() => stet::block_on(print_rescan(path, bands)),
        _ => Err(USAGE.into()),
    }
}

async fn print_rescan(path: &str, bands: &[&str]) -> Result<(), Box<dyn Error>> {
    let settings = bands.iter().map(|band| settings_for(band).map(hedge::for_rescan)).collect::<Result<Vec<_>, _>>()?;
    let report = rescan(path, 0, &settings).await?;
    if report.has_wrong_length {
        eprintln!("warning: the header of {path} doesn't match its length, so it was scanned to its end");
    }
    for (band, onsets) in bands.iter().zip(&report.onsets) {
        onsets.iter().for_each(|&onset| print_onset(band, onset, report.sample_rate));
    }
    Ok(())
}

fn settings_for(band: &str) -> Result<Settings, String> {
    let parse = || {
        let (low, high) = band.split_once('-')?;
        Some(Band { low_hz: low.parse().ok()?, high_hz: high.parse().ok()? })
    };
    parse().map(Settings::with_defaults).ok_or(format!("{band} isn't a band such as 3000-5000"))
}

fn print_onset(band: &str, onset: usize, sample_rate: i64) {
    println!("{band} Hz: {:.3} s, sample {onset}", onset as f64 / sample_rate as f64);
}
