use hedge::demo;
use std::io::{self, Write};
use std::{env, error::Error, process::ExitCode};
use stet_onsets::{Band, Detector, Settings};

const USAGE: &str = "usage:
  hedge demo                   writes a made-up stream at 48000 samples a second
  hedge listen RATE LOW-HIGH   finds calls in 16-bit little-endian samples on standard input";

fn main() -> ExitCode {
    let args: Vec<String> = env::args().skip(1).collect();
    match run(&args.iter().map(String::as_str).collect::<Vec<_>>()) {
        Ok(()) => ExitCode::SUCCESS,
        Err(error) => {
            eprintln!("{error}");
            ExitCode::FAILURE
        }
    }
}

fn run(args: &[&str]) -> Result<(), Box<dyn Error>> {
    match args {
        ["demo"] => Ok(io::stdout().write_all(&demo::to_bytes(&demo::samples()))?),
        ["listen", rate, band] => {
            let rate = rate.parse().map_err(|_| format!("{rate} isn't a sample rate"))?;
            let mut detector = Detector::new(rate, &settings_for(band)?)?;
            hedge::listen(&mut detector, io::stdin().lock(), |onset| print_onset(band, onset, rate))
        }
        _ => Err(USAGE.into()),
    }
}

fn settings_for(band: &str) -> Result<Settings, String> {
    let parse = || {
        let (low, high) = band.split_once('-')?;
        Some(Band { low_hz: low.parse().ok()?, high_hz: high.parse().ok()? })
    };
    parse().map(Settings::with_defaults).ok_or(format!("{band} isn't a band such as 3000-5000"))
}

fn print_onset(band: &str, onset: usize, sample_rate: i64) {
    println!("{band} Hz: {:.3} s, sample {onset}", onset as f64 / sample_rate as f64);
}
