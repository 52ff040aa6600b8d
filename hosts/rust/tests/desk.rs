use hedge::demo;
use std::future::Future;
use std::io::Write;
use std::sync::Arc;
use std::task::{Context, Wake, Waker};
use std::{fs, pin::pin, thread};
use stet_rescan::{rescan, stet, BadRecording, Band, RescanFailure, Settings};

fn band(low_hz: u32, high_hz: u32) -> Settings {
    Settings::with_defaults(Band { low_hz, high_hz })
}

fn save(name: &str, bytes: &[u8]) -> String {
    let path = format!("{}/{name}", env!("CARGO_TARGET_TMPDIR"));
    fs::write(&path, bytes).unwrap();
    path
}

#[test]
fn rescans_on_several_threads_find_the_live_onsets_and_the_bird_that_was_missed() {
    let samples = demo::samples();
    let mut live = Vec::new();
    let warbler = stet_onsets::Settings::with_defaults(stet_onsets::Band { low_hz: 3_000, high_hz: 5_000 });
    let mut detector = stet_onsets::Detector::new(demo::SAMPLE_RATE, &warbler).unwrap();
    hedge::listen(&mut detector, &demo::to_bytes(&samples)[..], |onset| live.push(onset)).unwrap();

    let bands = [hedge::for_rescan(warbler), band(6_000, 8_000)];
    let path = save("two-birds.wav", &demo::to_wav(&samples));
    thread::scope(|scope| {
        for _ in 0..3 {
            scope.spawn(|| {
                let report = stet::block_on(rescan(&path, 0, &bands)).unwrap();
                assert_eq!((report.sample_count, report.has_wrong_length), (samples.len(), false));
                assert_eq!(report.onsets[0], live);
                assert_eq!(report.onsets[1].len(), 1);
                assert!(report.onsets[1][0].abs_diff(9 * 48_000) <= 512);
            });
        }
    });
}

#[test]
fn a_failure_arrives_as_its_own_type() {
    let failure_of = |path: &str| match stet::block_on(rescan(path, 0, &[band(3_000, 5_000)])) {
        Err(stet::Error::Failed(failure)) => failure,
        other => panic!("{other:?}"),
    };
    let notes = save("notes.txt", b"two wrens and a robin");
    assert!(matches!(failure_of(&notes), RescanFailure::BadRecording(BadRecording::NotWav)));
    assert!(matches!(failure_of("no-such-file.wav"), RescanFailure::IoError(_)));
}

#[test]
fn a_recording_that_outgrew_its_header_is_scanned_to_its_end() {
    // Thirteen hours of silence make a sparse file of over 4 GB, and the birds come after that.
    let silence = 13 * 3_600 * 48_000;
    let path = save("thirteen-hours.wav", &demo::to_wav(&[]));
    let mut file = fs::OpenOptions::new().append(true).open(&path).unwrap();
    file.set_len(44 + 2 * silence as u64).unwrap();
    file.write_all(&demo::to_bytes(&demo::samples())).unwrap();

    let report = stet::block_on(rescan(&path, 0, &[band(3_000, 5_000)]));
    fs::remove_file(&path).unwrap();
    let report = report.unwrap();
    assert_eq!((report.sample_count, report.has_wrong_length), (silence + 480_000, true));
    let tenths: Vec<_> = report.onsets[0].iter().map(|onset| (onset + 2_400 - silence) / 4_800).collect();
    assert_eq!(tenths, [10, 40, 75]);
}

struct Unheeded;

impl Wake for Unheeded {
    fn wake(self: Arc<Self>) {}
}

#[test]
fn a_long_rescan_gives_way_to_other_tasks_and_can_be_dropped() {
    let path = save("five-minutes.wav", &demo::to_wav(&demo::samples().repeat(30)));
    let bands = [band(3_000, 5_000)];
    let waker = Waker::from(Arc::new(Unheeded));
    let mut context = Context::from_waker(&waker);
    {
        let mut abandoned = pin!(rescan(&path, 0, &bands));
        for _ in 0..5 {
            assert!(abandoned.as_mut().poll(&mut context).is_pending());
        }
    }
    assert_eq!(stet::block_on(rescan(&path, 0, &bands)).unwrap().onsets[0].len(), 90);
}
