// Turns one band's frames into clips. The recorder and the desk both use it.

import ./calls { Frame }
import ./clips { Clip }
import ./cutter { Cutter, most_per_frame }
import ./spans { Spans }
import ./tuning { ClipSettings, SampleRate, Settings }

// The first frame that has a flux has its middle this many hops in.
pub const first_middle = 3

pub type Clipping { spans: Spans, pub readonly cutter: Cutter }

pub fn Clipping.new(sample_rate: SampleRate, settings: Settings, clips: ClipSettings) -> Clipping {
  require 2 * Int(settings.band.high_hz) <= sample_rate

  spans = Spans(sample_rate, settings, clips)
  Clipping { cutter: Cutter(spans.lengths, first_middle * spans.lengths.hop), spans }
}

// Takes the next frame. The cutter then has the clips that it finished.
pub fn Clipping.hear(edit self, frame: Frame) {
  @cutter.hear(@spans.hear(@cutter.position(), frame))
}

// Keeps all of a band's clips, for a rescan.
pub type Collector { clipping: Clipping, clips: List<Clip> = [] }

pub fn Collector.new(
  sample_rate: SampleRate,
  settings: Settings,
  clips: ClipSettings,
) -> Collector {
  require 2 * Int(settings.band.high_hz) <= sample_rate

  Collector { clipping: Clipping(sample_rate, settings, clips) }
}

pub fn Collector.hear(edit self, frame: Frame) {
  @clipping.hear(frame)
  @clips.extend(@clipping.cutter.finished())
}

// Returns the clips of a recording that ends before another frame.
pub fn Collector.all_clips(self, recording_size: Size) -> List<Clip> {
  var rest = [Clip { start: 0, end: 0 }; most_per_frame]
  count = @clipping.cutter.write_rest(recording_size, edit rest)
  @clips + rest[..count]
}
