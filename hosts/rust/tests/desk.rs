use hedge::demo;
use std::future::Future;
use std::io::Write;
use std::sync::Arc;
use std::task::{Context, Poll, Wake, Waker};
use std::{fs, pin::pin, thread};
use stet_rescan::{rescan, stet, BadRecording, Band, RescanFailure, Settings};

fn band(low_hz: u32, high_hz: u32) -> Settings {
    Settings::with_defaults(Band { low_hz, high_hz })
}

fn save(name: &str, bytes: &[u8]) -> String {
    let path = format!("{}/{name}", env!("CARGO_TARGET_TMPDIR"));
    fs::write(&path, bytes).unwrap();
    path
}

#[test]
fn rescans_on_several_threads_find_the_live_onsets_and_the_bird_that_was_missed() {
    let samples = demo::samples();
    let mut live = Vec::new();
    let warbler = stet_onsets::Settings::with_defaults(stet_onsets::Band { low_hz: 3_000, high_hz: 5_000 });
    let mut detector = stet_onsets::Detector::new(demo::SAMPLE_RATE, &warbler).unwrap();
    hedge::listen(&mut detector, &demo::to_bytes(&samples)[..], |onset| live.push(onset)).unwrap();

    let bands = [hedge::for_rescan(warbler), band(6_000, 8_000)];
    let path = save("two-birds.wav", &demo::to_wav(&samples));
    thread::scope(|scope| {
        for _ in 0..3 {
            scope.spawn(|| {
                let report = stet::block_on(rescan(&path, 0, &bands)).unwrap();
                assert_eq!((report.sample_count, report.has_wrong_length), (samples.len(), false));
                assert_eq!(report.onsets[0], live);
                assert_eq!(report.onsets[1].len(), 1);
                assert!(report.onsets[1][0].abs_diff(9 * 48_000) <= 512);
            });
        }
    });
}

#[test]
fn many_batches_and_bands_get_the_live_onsets_on_any_number_of_cores() {
    // A low margin and short gaps make onsets of the wind itself.
    let bands: Vec<_> = (1..=11)
        .map(|n| {
            let band = stet_onsets::Band { low_hz: 700 * n, high_hz: 700 * n + 30 * n * n };
            let usual = stet_onsets::Settings::with_defaults(band);
            stet_onsets::Settings { min_gap_ms: 5 * n, trill_gap_ms: 0, margin: 0.7, floor: 0.0, ..usual }
        })
        .collect();
    let samples = demo::samples().repeat(6);
    let live: Vec<_> = bands
        .iter()
        .map(|settings| {
            let mut detector = stet_onsets::Detector::new(demo::SAMPLE_RATE, settings).unwrap();
            let mut onsets = Vec::new();
            hedge::listen(&mut detector, &demo::to_bytes(&samples)[..], |onset| onsets.push(onset)).unwrap();
            assert!(onsets.len() > 50, "{settings:?}");
            onsets
        })
        .collect();

    let path = save("a-minute.wav", &demo::to_wav(&samples));
    let bands: Vec<_> = bands.into_iter().map(hedge::for_rescan).collect();
    for threads in [1, 2, 64] {
        let limits = stet::Limits::new().loop_threads(threads);
        assert_eq!(stet::block_on(limits.over(rescan(&path, 0, &bands))).unwrap().onsets, live);
    }
}

/// Returns a noise whose loudness leaps about every 5 ms, so that it's full of onsets.
fn crackle(mut seed: u64, rate: usize, size: usize) -> Vec<i16> {
    let mut shift = 0;
    (0..size)
        .map(|index| {
            seed = seed.wrapping_mul(6364136223846793005).wrapping_add(1442695040888963407);
            if index % (rate / 200) == 0 {
                shift = 3 * (seed >> 40 & 3);
            }
            (seed >> 48) as i16 >> shift
        })
        .collect()
}

#[test]
fn each_channel_gets_the_live_onsets_at_every_size_of_frame() {
    for rate in [1_000, 3_000, 4_000, 8_000, 22_050, 44_100, 96_000, 192_000, 384_000, 500_000, 1_000_000] {
        // That's over two batches, and at the higher rates each batch takes several reads.
        let size = rate * if rate <= 96_000 { 35 } else { 9 };
        let channels = [1, 2].map(|seed| crackle(seed, rate, size));
        let bands = (1..=9).map(|n| {
            let high_hz = rate as u32 / 2 * (n + 6) / 15;
            let band = stet_onsets::Band { low_hz: high_hz * (9 - n) / 8, high_hz };
            let usual = stet_onsets::Settings::with_defaults(band);
            stet_onsets::Settings { min_gap_ms: 9 * n, trill_gap_ms: n, margin: 0.7, floor: 0.0, ..usual }
        });
        let live = channels.each_ref().map(|samples| {
            let onsets_for = |settings| {
                let mut detector = stet_onsets::Detector::new(rate as i64, &settings).unwrap();
                let mut onsets = vec![0; detector.room_for(size).unwrap()];
                let count = detector.feed(samples, &mut onsets).unwrap();
                assert!(count > 10, "{rate} {settings:?}");
                onsets[..count].to_vec()
            };
            bands.clone().map(onsets_for).collect::<Vec<_>>()
        });

        let bands: Vec<_> = bands.map(hedge::for_rescan).collect();
        let stereo: Vec<_> = (0..2 * size).map(|index| channels[index % 2][index / 2]).collect();
        for (samples, channel_count) in [(&channels[0], 1u16), (&stereo, 2)] {
            let mut wav = demo::to_wav(samples);
            wav[22..24].copy_from_slice(&channel_count.to_le_bytes());
            wav[24..28].copy_from_slice(&(rate as u32).to_le_bytes());
            let path = save("crackle.wav", &wav);
            for channel in 0..channel_count.into() {
                let report = stet::block_on(rescan(&path, channel, &bands)).unwrap();
                assert_eq!(report.onsets, live[channel], "{rate}, channel {channel} of {channel_count}");
            }
            fs::remove_file(&path).unwrap();
        }
    }
}

#[test]
fn a_failure_arrives_as_its_own_type() {
    let failure_of = |path: &str| match stet::block_on(rescan(path, 0, &[band(3_000, 5_000)])) {
        Err(stet::Error::Failed(failure)) => failure,
        other => panic!("{other:?}"),
    };
    let notes = save("notes.txt", b"two wrens and a robin");
    assert!(matches!(failure_of(&notes), RescanFailure::BadRecording(BadRecording::NotWav)));
    assert!(matches!(failure_of("no-such-file.wav"), RescanFailure::IoError(_)));
}

#[test]
fn a_recording_that_outgrew_its_header_is_scanned_to_its_end() {
    // Thirteen hours of silence make a sparse file of over 4 GB, and the birds come after that.
    let silence = 13 * 3_600 * 48_000;
    let path = save("thirteen-hours.wav", &demo::to_wav(&[]));
    let mut file = fs::OpenOptions::new().append(true).open(&path).unwrap();
    file.set_len(44 + 2 * silence as u64).unwrap();
    file.write_all(&demo::to_bytes(&demo::samples())).unwrap();

    let report = stet::block_on(rescan(&path, 0, &[band(3_000, 5_000)]));
    fs::remove_file(&path).unwrap();
    let report = report.unwrap();
    assert_eq!((report.sample_count, report.has_wrong_length), (silence + 480_000, true));
    let tenths: Vec<_> = report.onsets[0].iter().map(|onset| (onset + 2_400 - silence) / 4_800).collect();
    assert_eq!(tenths, [10, 40, 75]);
}

struct Unheeded;

impl Wake for Unheeded {
    fn wake(self: Arc<Self>) {}
}

#[test]
fn a_long_rescan_gives_way_to_other_tasks_and_can_be_dropped() {
    // Five minutes alone would take only a few polls, so an hour of silence follows them.
    let path = save("an-hour.wav", &demo::to_wav(&demo::samples().repeat(30)));
    fs::OpenOptions::new().append(true).open(&path).unwrap().set_len(44 + 2 * 65 * 60 * 48_000).unwrap();
    let bands = [band(3_000, 5_000)];
    let waker = Waker::from(Arc::new(Unheeded));
    let mut context = Context::from_waker(&waker);
    {
        let mut abandoned = pin!(rescan(&path, 0, &bands));
        for _ in 0..5 {
            assert!(abandoned.as_mut().poll(&mut context).is_pending());
        }
    }

    // This one is polled on a new thread each time, as an executor may do.
    let mut moved = pin!(rescan(&path, 0, &bands));
    let report = loop {
        let poll = || moved.as_mut().poll(&mut Context::from_waker(&waker));
        if let Poll::Ready(report) = thread::scope(|scope| scope.spawn(poll).join().unwrap()) {
            break report;
        }
    };
    fs::remove_file(&path).unwrap();
    assert_eq!(report.unwrap().onsets[0].len(), 90);
}
