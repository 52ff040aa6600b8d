use hedge::demo::{self, SAMPLE_RATE};
use std::thread;
use stet_onsets::{stet, Band, BandTooHigh, Detector, Settings};

fn warbler() -> Settings {
    Settings::with_defaults(Band { low_hz: 3_000, high_hz: 5_000 })
}

fn onsets_in_blocks(samples: &[i16], block_size: usize) -> Vec<usize> {
    let mut detector = Detector::new(SAMPLE_RATE, &warbler()).unwrap();
    let mut buffer = vec![0; detector.room_for(block_size).unwrap()];
    let mut onsets = Vec::new();
    for block in samples.chunks(block_size) {
        let count = detector.feed(block, &mut buffer).unwrap();
        onsets.extend(&buffer[..count]);
    }
    onsets
}

#[test]
fn the_recorder_hears_two_whistles_and_one_trill() {
    let mut detector = Detector::new(SAMPLE_RATE, &warbler()).unwrap();
    let mut tenths = Vec::new();
    let stream = demo::to_bytes(&demo::samples());
    hedge::listen(&mut detector, &stream[..], |onset| tenths.push((onset + 2_400) / 4_800)).unwrap();
    assert_eq!(tenths, [10, 40, 75]);
    assert_eq!(detector.samples_delivered().unwrap(), 480_000);
}

#[test]
fn detectors_on_several_threads_agree_whatever_their_block_size() {
    let samples = &demo::samples();
    let expected = onsets_in_blocks(samples, samples.len());
    thread::scope(|scope| {
        let runs = [1, 255, 256, 257, 48_000].map(|size| scope.spawn(move || onsets_in_blocks(samples, size)));
        for run in runs {
            assert_eq!(run.join().unwrap(), expected);
        }
    });
}

#[test]
fn two_hours_of_uneven_gusts_cost_no_clips() {
    let mut seed = 1u64;
    let mut random = || {
        seed = seed.wrapping_mul(6364136223846793005).wrapping_add(1442695040888963407);
        (seed >> 11) as f64 / (1u64 << 53) as f64
    };
    let fixed = Settings { floor: 0.004, ceiling: 0.004, ..warbler() };
    let mut detectors = [warbler(), fixed].map(|settings| (Detector::new(SAMPLE_RATE, &settings).unwrap(), 0));
    let (mut rumble, mut onsets) = (0.0, vec![0; 2_000]);
    while detectors[0].0.samples_delivered().unwrap() < 2 * 3_600 * SAMPLE_RATE as usize {
        // A gust lasts one to eight seconds, and is up to 30 dB over the calm.
        let (size, peak) = ((1.0 + 7.0 * random()) * SAMPLE_RATE as f64, 0.12 * random());
        let gust: Vec<_> = (0..size as usize)
            .map(|index| {
                let (part, hiss) = (index as f64 / size, 2.0 * random() - 1.0);
                rumble = 0.95 * rumble + 0.5 * hiss;
                ((0.004 + peak * (4.0 * part * (1.0 - part)).powi(4)) * (hiss + rumble) * 32_768.0) as i16
            })
            .collect();
        for (detector, count) in &mut detectors {
            *count += detector.feed(&gust, &mut onsets).unwrap();
        }
    }
    assert_eq!(detectors[0].1, 0);
    assert!(detectors[1].1 > 1_000, "a fixed threshold reported only {}", detectors[1].1);
}

#[test]
fn a_short_buffer_is_refused_and_the_detector_carries_on() {
    let mut detector = Detector::new(SAMPLE_RATE, &warbler()).unwrap();
    let error = detector.feed(&[0; 257], &mut [0; 1]).unwrap_err();
    assert!(error.to_string().contains("room_for"), "{error}");
    assert_eq!(detector.feed(&[0; 257], &mut [0; 2]).unwrap(), 0);
    assert_eq!(detector.feed(&[], &mut []).unwrap(), 0);
    assert_eq!(detector.samples_delivered().unwrap(), 257);
}

#[test]
fn bad_settings_are_refused() {
    for settings in [
        Settings { floor: 1.1, ..warbler() },
        Settings { floor: -0.1, ..warbler() },
        Settings { floor: f64::NAN, ..warbler() },
        Settings { ceiling: f64::INFINITY, ..warbler() },
        Settings { margin: 0.0, ..warbler() },
        Settings::with_defaults(Band { low_hz: 5_000, high_hz: 3_000 }),
        Settings::with_defaults(Band { low_hz: 0, high_hz: 149 }),
    ] {
        assert!(matches!(Detector::new(SAMPLE_RATE, &settings), Err(stet::Error::Call(_))), "{settings:?}");
    }
    assert!(matches!(Detector::new(0, &warbler()), Err(stet::Error::Call(_))));
    assert!(matches!(Detector::new(8_000, &warbler()), Err(stet::Error::Failed(BandTooHigh { .. }))));
}
