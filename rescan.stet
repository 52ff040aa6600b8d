// The desk's job: runs the same detector over a whole recording, in any number of bands.

must not panic

import io
import system
import tasks
import ./onsets { BandTooHigh, Detector, are_spaced }
import ./src/tuning { SampleRate, Settings }
import ./src/wav { BadRecording }

// What a rescan found.
pub data Report {
  sample_rate: SampleRate,
  // How many samples of the channel were scanned.
  sample_count: Size,
  // The header doesn't match the file's length, as when a recorder's battery has died. Everything
  // up to the end of the file was scanned as samples.
  has_wrong_length: Bool,
  // A list of onsets for each of the settings, in the same order.
  onsets: List<List<Size>>,
}

// Channels are numbered from 0.
pub data NoSuchChannel { channel: Size, channel_count: Size }

NoSuchChannel is Shown {
  fn text(self) -> Text {
    "there's no channel {@channel}, since the recording's last is {@channel_count - 1}"
  }
}

// How much of the file is in memory at a time. It holds a sample of even the most channels.
const read_size = 1 << 17

// Reads one channel of a 16-bit PCM WAV file once, and finds the onsets that a live detector would
// have found with each of the settings. It gives way to other tasks about once a millisecond.
export fn rescan(path: Str, channel: Size, settings: [Settings]) waits -> Report
    fails io.Error | BadRecording | NoSuchChannel | BandTooHigh {
  claim if succeeds { result.onsets.size == settings.size }
  claim if succeeds {
    every i, found in result.onsets {
      are_spaced(found, result.sample_rate, settings[i].min_gap_ms)
        and every onset in found { onset < result.sample_count }
    }
  }

  file = io.open(system.any_path(path))
  layout = wav.read_layout(file)
  (sample_rate, channel_count) = (layout.format.sample_rate, layout.format.channel_count)
  if channel >= channel_count { fail NoSuchChannel { channel, channel_count } }

  stride = 2 * channel_count
  var passes = settings.map(each => Pass { detector: Detector(sample_rate, each) })
  var bytes = List.filled(read_size, u8(0)), samples = List.filled(read_size / stride, i16(0))
  var done = 0
  while done < layout.sample_count {
    invariant every i, pass in passes { pass.is_at(done, sample_rate, settings[i]) }

    count = min(samples.size, layout.sample_count - done)
    size = count * stride
    if file.read_at(layout.start + done * stride, edit bytes[..size]) < size {
      fail file.error(:changed)
    }

    decode(bytes[..size], channel, channel_count, edit samples[..count])
    for edit pass in passes { pass.feed(samples[..count]) }
    done += count
    if not tasks.yield_now() { fail file.error(:canceled) }
  }

  Report {
    sample_rate,
    sample_count: done,
    has_wrong_length: layout.has_wrong_length,
    onsets: passes.map(pass => pass.onsets),
  }
}

// A detector, and all that it has reported.
type Pass { detector: Detector, onsets: List<Size> = [] }
  claim @onsets == @detector.reported

spec fn Pass.is_at(self, delivered: Int, sample_rate: Int, settings: Settings) -> Bool {
  @detector.samples_delivered() == delivered
    and @detector.sample_rate == sample_rate
    and identical(@detector.settings(), settings)
}

fn Pass.feed(edit self, block: [i16]) {
  require @detector.samples_delivered() + block.size <= Size.largest()

  claim @is_at(
    old @detector.samples_delivered() + block.size,
    old @detector.sample_rate,
    old @detector.settings(),
  )

  var found = List.filled(@detector.room_for(block.size), Size(0))
  count = @detector.feed(block, edit found)
  @onsets.extend(found[..count])
}

fn decode(bytes: [u8], channel: Size, channel_count: wav.ChannelCount, edit samples: [i16]) {
  require channel < channel_count, bytes.size == samples.size * 2 * channel_count

  for i in 0..samples.size {
    samples[i] = i16.wrap(bytes.load_le16(2 * (i * channel_count + channel)))
  }
}
