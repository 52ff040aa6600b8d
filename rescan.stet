// The desk's job: runs the same detector over a whole recording, in any number of bands.

must not panic

import io
import parallel
import system
import tasks
import ./onsets { BandTooHigh, check_band }
import ./src/batch { Batch }
import ./src/channel { Reader }
import ./src/clipping { clips_in }
import ./src/clips { Clip, are_in_order }
import ./src/flux { bins_of, frame_size_for }
import ./src/judge { Judge }
import ./src/model { Model, are_spaced }
import ./src/survey { Survey }
import ./src/tuning { ClipSettings, SampleRate, Settings }
import ./src/wav { BadRecording }

// What a rescan found.
pub data Report {
  sample_rate: SampleRate,
  // How many samples of the channel were scanned.
  sample_count: Size,
  // The header doesn't match the file's length, as when a recorder's battery has died. Everything
  // up to the end of the file was scanned as samples.
  has_wrong_length: Bool,
  // A list of onsets for each of the settings, in the same order.
  onsets: List<List<Size>>,
}

// What a rescan with clips found.
pub data ClipReport {
  report: Report,
  // A list of clips for each of the settings, in the same order.
  clips: List<List<Clip>>,
}

// Channels are numbered from 0.
pub data NoSuchChannel { channel: Size, channel_count: Size }

NoSuchChannel is Shown {
  fn text(self) -> Text {
    "there's no channel {@channel}, since the recording's last is {@channel_count - 1}"
  }
}

// Reads one channel of a 16-bit PCM WAV file once, and finds the onsets that a live detector would
// have found with each of the settings. It gives way to other tasks about once a millisecond.
export fn rescan(path: Str, channel: Size, settings: [Settings]) waits -> Report
    fails io.Error | BadRecording | NoSuchChannel | BandTooHigh {
  claim if succeeds { result.onsets.size == settings.size }
  claim if succeeds {
    every i, found in result.onsets {
      are_spaced(found, result.sample_rate, settings[i].min_gap_ms)
        and every onset in found { onset < result.sample_count }
    }
  }

  // Each band gets exactly the onsets of the chosen channel, if the file doesn't change meanwhile.
  // That `layout` is what the header means is only tested.
  claim never uses files except [files.read]
  claim if succeeds {
    any scan(_, _, _, reader) returned _ {
      reader.channel == channel
        and wav.read_layout returned reader.layout
        and result.sample_rate == reader.layout.format.sample_rate
        and result.sample_count == reader.layout.sample_count
        and result.has_wrong_length == reader.layout.has_wrong_length
        and every samples: List<i16> {
          if reader.is_reading(samples) {
            are_onsets_of(result.onsets, samples, result.sample_rate, settings)
          }
        }
    }
  }

  scan_file(path, channel, settings, []).report
}

// Does what `rescan` does, and also finds the clips that a live Clipper would have given in each
// band, with those that are pending at the end. `clips` has an item for each of the settings.
export fn rescan_with_clips(
  path: Str,
  channel: Size,
  settings: [Settings],
  clips: [ClipSettings],
) waits -> ClipReport fails io.Error | BadRecording | NoSuchChannel | BandTooHigh {
  require clips.size == settings.size, "each band needs its own clip settings"

  claim if succeeds {
    result.report.onsets.size == settings.size and result.clips.size == settings.size
  }

  claim never uses files except [files.read]
  claim if succeeds {
    any scan(_, _, _, reader) returned _ {
      reader.channel == channel
        and wav.read_layout returned reader.layout
        and result.report.sample_rate == reader.layout.format.sample_rate
        and every samples: List<i16> {
          if reader.is_reading(samples) {
            are_onsets_of(result.report.onsets, samples, result.report.sample_rate, settings)
              and are_clips_of(result.clips, samples, result.report.sample_rate, settings, clips)
          }
        }
    }
  }

  scan_file(path, channel, settings, clips)
}

// `clips` is empty if none are wanted.
inline fn scan_file(
  path: Str,
  channel: Size,
  settings: [Settings],
  clips: [ClipSettings],
) -> ClipReport {
  require clips.is_empty() or clips.size == settings.size

  file = io.open(system.any_path(path))
  layout = wav.read_layout(file)
  (sample_rate, channel_count) = (layout.format.sample_rate, layout.format.channel_count)
  if channel >= channel_count { fail NoSuchChannel { channel, channel_count } }

  for each in settings { check_band(each.band, sample_rate) }

  var reader = Reader(layout, channel)
  (onsets, found_clips) = scan(file, settings, clips, edit reader)
  report = Report {
    sample_rate,
    sample_count: layout.sample_count,
    has_wrong_length: layout.has_wrong_length,
    onsets,
  }

  ClipReport { report, clips: found_clips }
}

// Whether each band has the onsets that a live detector is proved to report for these samples.
pub spec fn are_onsets_of(
  onsets: [List<Size>],
  samples: [i16],
  sample_rate: SampleRate,
  settings: [Settings],
) -> Bool {
  onsets.size == settings.size and every i, each in settings {
    2 * each.band.high_hz <= sample_rate
      and onsets[i] == Model { sample_rate, settings: each }.onsets_in(samples)
  }
}

// Whether each band has the clips that a live Clipper is proved to give for these samples.
pub spec fn are_clips_of(
  found: [List<Clip>],
  samples: [i16],
  sample_rate: SampleRate,
  settings: [Settings],
  clips: [ClipSettings],
) -> Bool {
  found.size == clips.size <= settings.size and every i, lengths in clips {
    2 * settings[i].band.high_hz <= sample_rate
      and identical(
        found[i],
        clips_in(Model { sample_rate, settings: settings[i] }, lengths, samples),
      )
  }
}

// Returns each band's onsets in the reader's channel, and its clips if `clips` isn't empty.
fn scan(
  file: io.File,
  settings: [Settings],
  clips: [ClipSettings],
  edit reader: Reader,
) -> (List<List<Size>>, List<List<Clip>>) {
  spec layout = old reader.layout

  require clips.is_empty() or clips.size == settings.size
  require every each in settings {
    2 * Int(each.band.high_hz) <= reader.layout.format.sample_rate
  }

  claim reader.layout == layout and reader.channel == old reader.channel
  claim if succeeds {
    result.0.size == settings.size and result.1.size == clips.size
  }

  claim if succeeds {
    every i, found in result.0 {
      are_spaced(found, layout.format.sample_rate, settings[i].min_gap_ms)
        and every onset in found { onset < layout.sample_count }
    }
  }

  claim every samples: List<i16> {
    if succeeds and reader.is_reading(samples) {
      are_onsets_of(result.0, samples, layout.format.sample_rate, settings)
        and are_clips_of(result.1, samples, layout.format.sample_rate, settings, clips)
    }
  }

  (sample_rate, size) = (reader.layout.format.sample_rate, reader.layout.sample_count)
  survey =
    Survey(frame_size_for(sample_rate), settings.map(each => bins_of(each.band, sample_rate)))
  var judge = Judge(sample_rate, settings, clips, size)

  // While other cores survey one batch, this one judges the last batch and reads the next into it.
  var surveyed = Batch(survey, size), unsurveyed = Batch(survey, size), start: Size? = 0
  while start is some(at) {
    invariant reader.layout == layout and reader.channel == old reader.channel
    invariant judge.suits(sample_rate, settings, size) and judge.bins() == survey.bins
    invariant judge.clip_settings == clips
    invariant surveyed.suits(survey, size) and unsurveyed.suits(survey, size)

    // Each batch carries on from where the one before it ends.
    invariant judge.position == surveyed.position_before(0)
    invariant surveyed.position_after() == unsurveyed.position_before(0)
    invariant unsurveyed.leads_to(start) and unsurveyed.is_read()

    // What has been heard, surveyed and read is all of the same recording.
    invariant every samples: List<i16> {
      if reader.is_reading(samples) {
        judge.has_heard(samples)
          and surveyed.has_readings_of(samples, survey.bins)
          and unsurveyed.holds(samples)
      }
    }

    _ = parallel.both_complete(
      () => {
        judge.hear(surveyed)
        start = surveyed.move_to(at)
        surveyed.read_some(file, edit reader)
      },
      () => unsurveyed.survey(survey),
    )

    swap(edit surveyed, edit unsurveyed)
    read_the_rest(file, edit reader, edit unsurveyed)
  }

  judge.hear(surveyed)
  unsurveyed.survey(survey)
  judge.hear(unsurveyed)
  (judge.onsets(), judge.clips(size))
}

// It gives way to other tasks at least once, and after each read.
fn read_the_rest(file: io.File, edit reader: Reader, edit batch: Batch) {
  require reader.layout.sample_count == batch.recording_size

  claim reader.layout == old reader.layout and reader.channel == old reader.channel
  claim batch.is_placed_like(old batch) and if succeeds { batch.is_read() }
  claim every samples: List<i16> {
    if succeeds and reader.is_reading(samples) {
      (old reader).is_reading(samples) and if (old batch).holds(samples) { batch.holds(samples) }
    }
  }

  loop {
    if not tasks.yield_now() { fail file.error(:canceled) }
    if batch.is_read() { return }
    batch.read_some(file, edit reader)
  }
}

// Each case has the index of the first clip that's wrong.
pub type BadKeptClip = empty(Size) | out_of_order(Size)

BadKeptClip is Shown {
  fn text(self) -> Text {
    match self {
      :empty(index) => "kept clip {index} doesn't end after it starts"
      :out_of_order(index) => "kept clip {index} starts before the one before it ends"
    }
  }
}

// Returns the onsets that are in none of the kept clips, which is what the live pass missed. Only
// each clip's start and end matter.
export fn missed_onsets(onsets: [Size], kept: [Clip]) -> List<Size> fails BadKeptClip {
  claim succeeds == are_in_order(kept)
  claim if succeeds {
    result == onsets.filter(onset => not kept.any(clip => clip.has(onset)))
  }

  for index, clip in kept {
    if clip.end <= clip.start { fail :empty(index) }
    if index > 0 and clip.start < kept[index - 1].end { fail :out_of_order(index) }
  }

  onsets.filter(onset => not is_kept(onset, kept))
}

fn is_kept(sample: Size, kept: [Clip]) -> Bool {
  proved require are_in_order(kept)

  claim result == kept.any(clip => clip.has(sample))

  next = kept.partition_point(clip => clip.end <= sample)
  next < kept.size and kept[next].start <= sample
}
