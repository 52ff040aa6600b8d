// Turns one band's frames into clips. The recorder and the desk both use it.

import ./calls { Frame }
import ./cutter { Cutter }
import ./spans { Spans }
import ./tuning { ClipSettings, SampleRate, Settings }

// The first frame that has a flux has its middle this many hops in.
pub const first_middle = 3

pub type Clipping { spans: Spans, pub readonly cutter: Cutter }

pub fn Clipping.new(sample_rate: SampleRate, settings: Settings, clips: ClipSettings) -> Clipping {
  require 2 * Int(settings.band.high_hz) <= sample_rate

  spans = Spans(sample_rate, settings, clips)
  Clipping { cutter: Cutter(spans.lengths, first_middle * spans.lengths.hop), spans }
}

// Takes the next frame. The cutter then has the clips that it finished.
pub fn Clipping.hear(edit self, frame: Frame) {
  @cutter.hear(@spans.hear(@cutter.position(), frame))
}
