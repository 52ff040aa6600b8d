// The desk's job: runs the same detector over a whole recording, in any number of bands.

must not panic

import io
import parallel
import system
import tasks
import ./onsets { BandTooHigh, check_band }
import ./src/batch { Batch }
import ./src/channel { Reader }
import ./src/flux { bins_of, frame_size_for }
import ./src/judge { Judge }
import ./src/model { are_spaced }
import ./src/survey { Survey }
import ./src/tuning { SampleRate, Settings }
import ./src/wav { BadRecording }

// What a rescan found.
pub data Report {
  sample_rate: SampleRate,
  // How many samples of the channel were scanned.
  sample_count: Size,
  // The header doesn't match the file's length, as when a recorder's battery has died. Everything
  // up to the end of the file was scanned as samples.
  has_wrong_length: Bool,
  // A list of onsets for each of the settings, in the same order.
  onsets: List<List<Size>>,
}

// Channels are numbered from 0.
pub data NoSuchChannel { channel: Size, channel_count: Size }

NoSuchChannel is Shown {
  fn text(self) -> Text {
    "there's no channel {@channel}, since the recording's last is {@channel_count - 1}"
  }
}

// Reads one channel of a 16-bit PCM WAV file once, and finds the onsets that a live detector would
// have found with each of the settings. It gives way to other tasks about once a millisecond.
export fn rescan(path: Str, channel: Size, settings: [Settings]) waits -> Report
    fails io.Error | BadRecording | NoSuchChannel | BandTooHigh {
  claim if succeeds { result.onsets.size == settings.size }
  claim if succeeds {
    every i, found in result.onsets {
      are_spaced(found, result.sample_rate, settings[i].min_gap_ms)
        and every onset in found { onset < result.sample_count }
    }
  }

  file = io.open(system.any_path(path))
  layout = wav.read_layout(file)
  (sample_rate, channel_count) = (layout.format.sample_rate, layout.format.channel_count)
  if channel >= channel_count { fail NoSuchChannel { channel, channel_count } }

  for each in settings { check_band(each.band, sample_rate) }

  survey =
    Survey(frame_size_for(sample_rate), settings.map(each => bins_of(each.band, sample_rate)))
  size = layout.sample_count
  var judge = Judge(sample_rate, settings, size), reader = Reader(layout, channel)

  // While other cores survey one batch, this one judges the last batch and reads the next into it.
  var surveyed = Batch(survey, size), unsurveyed = Batch(survey, size), start: Size? = 0
  while start is some(at) {
    invariant judge.suits(sample_rate, settings, size)
    invariant judge.position == surveyed.position_before(0)
    invariant surveyed.position_after() == unsurveyed.position_before(0)
      and unsurveyed.leads_to(start)

    _ = parallel.both_complete(
      () => {
        judge.hear(surveyed)
        start = surveyed.move_to(at)
        surveyed.read_some(file, edit reader)
      },
      () => unsurveyed.survey(survey),
    )

    swap(edit surveyed, edit unsurveyed)
    loop {
      if not tasks.yield_now() { fail file.error(:canceled) }
      if unsurveyed.is_read() { break }
      unsurveyed.read_some(file, edit reader)
    }
  }

  judge.hear(surveyed)
  unsurveyed.survey(survey)
  judge.hear(unsurveyed)
  Report {
    sample_rate,
    sample_count: size,
    has_wrong_length: layout.has_wrong_length,
    onsets: judge.onsets(),
  }
}
