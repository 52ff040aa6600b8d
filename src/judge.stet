// Finds every band's onsets in a recording's readings.

import ./bank { Bank }
import ./batch { Batch, overlap }
import ./flux { frame_size_for }
import ./survey { bank_size }
import ./tuning { SampleRate, Settings, samples_in }

pub type Judge { hop: Size, banks: List<Bank>, tallies: List<Tally> }

// One band's onsets.
type Tally { min_gap: Size, onsets: List<Size> = [] }

pub fn Judge.new(sample_rate: SampleRate, settings: [Settings]) -> Judge {
  Judge {
    hop: frame_size_for(sample_rate) / 2,
    banks: settings.chunks(bank_size).map(some_settings => Bank(sample_rate, some_settings)),
    tallies: settings.map(each => Tally { min_gap: samples_in(each.min_gap_ms, sample_rate) }),
  }
}

pub fn Judge.hear(edit self, batch: Batch) {
  var beginnings = [u8(0); 256]
  for number in 0..@banks.size {
    batch.each_run(number, (first, readings) => {
      edit bank = @banks[number]
      if first == 0 {
        for reading in readings[..overlap] { bank.catch_up(reading) }
      }

      count = readings.size - overlap
      bank.hear(readings[overlap..], edit beginnings[..count])
      for i, begun in beginnings[..count] {
        if begun == 0 { continue }

        for k, edit tally in @tallies.chunk_up_to(number, bank_size) {
          if (begun >> k) & 1 != 0 { tally.add((first + overlap + i + 1) * @hop) }
        }
      }
    })
  }
}

pub fn Judge.onsets(take self) -> List<List<Size>> { @tallies.map(tally => tally.onsets) }

fn Tally.add(edit self, at: Size) {
  if @onsets.last() is some(last) and at - last < @min_gap { return }
  @onsets.push(at)
}
