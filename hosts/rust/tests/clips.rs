use hedge::demo::{self, SAMPLE_RATE};
use std::fs;
use stet_onsets::{stet, Band, Clip, ClipSettings, Clipper, Settings};
use stet_rescan::{missed_onsets, rescan_with_clips, BadKeptClip, ClipReport, RescanWithClipsFailure};

fn band(low_hz: u32, high_hz: u32) -> Settings {
    Settings::with_defaults(Band { low_hz, high_hz })
}

/// Returns the recorder's clips, and expects each to come with its own audio.
fn record(samples: &[i16], settings: Settings, lengths: ClipSettings) -> Vec<stet_rescan::Clip> {
    let mut clipper = Clipper::new(SAMPLE_RATE, &settings, &lengths).unwrap();
    let mut clips = Vec::new();
    hedge::keep_clips(&mut clipper, &demo::to_bytes(samples)[..], |clip, audio| {
        assert!(audio.eq(&samples[clip.start..clip.end]));
        clips.push(hedge::clip_for_rescan(clip));
    })
    .unwrap();
    clips
}

fn rescan(
    name: &str,
    samples: &[i16],
    bands: &[(Settings, ClipSettings)],
) -> Result<ClipReport, stet_rescan::stet::Error<RescanWithClipsFailure>> {
    let path = format!("{}/{name}", env!("CARGO_TARGET_TMPDIR"));
    fs::write(&path, demo::to_wav(samples)).unwrap();
    let (settings, lengths): (Vec<_>, Vec<_>) = bands
        .iter()
        .map(|&(settings, ClipSettings { lead_in_ms, tail_ms, longest_ms, shortest_ms })| {
            (hedge::for_rescan(settings), stet_rescan::ClipSettings { lead_in_ms, tail_ms, longest_ms, shortest_ms })
        })
        .unzip();
    stet_rescan::stet::block_on(rescan_with_clips(&path, 0, &settings, &lengths))
}

#[test]
fn the_desk_finds_the_recorders_clips_and_the_bird_that_they_miss() {
    let (samples, usual) = (demo::samples(), ClipSettings::with_defaults());
    let kept = record(&samples, band(3_000, 5_000), usual);
    let twentieths: Vec<_> = kept.iter().map(|clip| [clip.start, clip.end].map(|at| (at + 1_200) / 2_400)).collect();
    assert_eq!(twentieths, [[15, 32], [75, 113], [145, 162]]);

    let found = rescan("missed.wav", &samples, &[(band(3_000, 5_000), usual), (band(6_000, 8_000), usual)]).unwrap();
    assert_eq!(found.clips[0], kept);
    assert_eq!(missed_onsets(&found.report.onsets[0], &kept).unwrap(), []);
    assert_eq!(missed_onsets(&found.report.onsets[1], &kept).unwrap(), [432_128]);

    let backward = missed_onsets(&[], &[kept[1], kept[0]]);
    assert!(matches!(backward, Err(stet_rescan::stet::Error::Failed(BadKeptClip::OutOfOrder(1)))));
}

#[test]
fn many_batches_and_bands_get_the_live_clips_each_with_its_own_settings() {
    // A low margin and short gaps make onsets of the wind itself.
    let bands: Vec<_> = (0..11)
        .map(|n| {
            let usual = band(700 * n, 700 * n + 200 + 30 * n * n);
            let lengths = ClipSettings {
                lead_in_ms: 7 * n,
                tail_ms: n * n,
                longest_ms: 1 + 8 * n * n,
                shortest_ms: 150 * (n % 4),
            };
            (Settings { min_gap_ms: 50 * n, trill_gap_ms: 10 * n, margin: 0.7, floor: 0.0, ..usual }, lengths)
        })
        .collect();
    let samples = demo::samples().repeat(6);
    let live: Vec<_> = bands.iter().map(|&(settings, lengths)| record(&samples, settings, lengths)).collect();
    assert!(live.iter().all(|clips| !clips.is_empty()));
    assert_eq!(rescan("many-clips.wav", &samples, &bands).unwrap().clips, live);
}

#[test]
fn each_band_has_its_own_shortest_clip() {
    let (samples, settings) = (demo::samples(), band(3_000, 5_000));
    let bands =
        [1_000, 2_000].map(|shortest_ms| (settings, ClipSettings { shortest_ms, ..ClipSettings::with_defaults() }));
    let live = bands.map(|(settings, lengths)| record(&samples, settings, lengths));
    let sizes = |clips: &[stet_rescan::Clip]| clips.iter().map(|clip| clip.end - clip.start).collect::<Vec<_>>();
    assert_eq!(sizes(&live[0]), [48_000, 92_320, 48_000]);
    assert_eq!(sizes(&live[1]), [96_000; 3]);
    assert_eq!(rescan("shortest.wav", &samples, &bands).unwrap().clips, live);
}

#[test]
fn the_longest_settings_work_too() {
    let samples = demo::samples();
    let settings = Settings { trill_gap_ms: u32::MAX, ..band(3_000, 5_000) };
    let lengths =
        ClipSettings { lead_in_ms: u32::MAX / 2, tail_ms: u32::MAX / 2, longest_ms: u32::MAX, shortest_ms: 0 };
    let found = rescan("longest.wav", &samples, &[(settings, lengths)]).unwrap();
    assert_eq!(found.clips[0].iter().map(|clip| (clip.start, clip.end)).collect::<Vec<_>>(), [(0, samples.len())]);
}

#[test]
fn a_longest_clip_with_no_room_for_a_call_is_refused() {
    let settings = band(3_000, 5_000);
    let lengths = |longest_ms| ClipSettings { longest_ms, ..ClipSettings::with_defaults() };
    for bad in [lengths(750), lengths(0), ClipSettings { lead_in_ms: u32::MAX, tail_ms: 1, ..lengths(1) }] {
        assert!(matches!(Clipper::new(SAMPLE_RATE, &settings, &bad), Err(stet::Error::Call(_))));
        let error = rescan("refused.wav", &[], &[(settings, bad)]).unwrap_err();
        assert!(error.to_string().contains("longest_ms has to be more"), "{error}");
    }
    assert!(Clipper::new(SAMPLE_RATE, &settings, &lengths(751)).is_ok());
    assert!(rescan("refused.wav", &[], &[(settings, lengths(751))]).is_ok());
}

#[test]
fn too_little_room_is_refused_and_the_clipper_carries_on() {
    let samples = demo::samples();
    let mut clipper = Clipper::new(SAMPLE_RATE, &band(3_000, 5_000), &ClipSettings::with_defaults()).unwrap();
    let mut onsets = vec![0; clipper.room_for(samples.len()).unwrap()];
    let mut clips = vec![Clip::with_defaults(0, 0); clipper.room_for_clips(samples.len()).unwrap()];
    let error = clipper.feed(&samples, &mut onsets, &mut clips[1..]).unwrap_err();
    assert!(error.to_string().contains("room_for_clips"), "{error}");
    assert!(clipper.feed(&samples, &mut onsets[1..], &mut clips).is_err());
    assert!(clipper.pending(&mut []).is_err());
    assert_eq!(clipper.samples_delivered().unwrap(), 0);

    let found = clipper.feed(&samples, &mut onsets, &mut clips).unwrap();
    assert_eq!((found.onset_count, found.clip_count), (3, 3));
}
