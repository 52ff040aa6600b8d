use stet_rescan::{missed_onsets, rescan_with_clips, stet, Band, ClipSettings, Settings};

fn main() -> Result<(), Box<dyn std::error::Error>> {
    let band = |low_hz, high_hz| Settings::with_defaults(Band { low_hz, high_hz });
    let bands = [band(3_000, 5_000), band(6_000, 8_000)];
    let (channel, lengths) = (0, [ClipSettings::with_defaults(); 2]);
    let found = stet::block_on(rescan_with_clips("dist/demo.wav", channel, &bands, &lengths))?;
    if found.report.has_wrong_length {
        eprintln!("the recording was cut off, or its header was never finished");
    }

    // Each band has a list of onsets and a list of clips.
    let missed = missed_onsets(&found.report.onsets[1], &found.clips[0])?;
    println!("the lower band's clips miss the calls at {missed:?}");
    Ok(())
}
