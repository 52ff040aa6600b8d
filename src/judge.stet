// Finds every band's onsets in a recording's readings.

import ./bank { Bank }
import ./batch { Batch, overlap }
import ./survey { bank_size, most_frames }
import ./tuning { SampleRate, Settings, samples_in }

pub type Judge { banks: List<Bank>, pub readonly tallies: List<Tally> }

// The onsets that are reported in one band.
pub type Tally {
  pub readonly min_gap: Size,
  pub readonly recording_size: Size,
  pub readonly onsets: List<Size> = [],
}
  claim every onset in @onsets { onset < @recording_size }
  claim every later in 0..@onsets.size {
    every earlier in 0..later { @onsets[later] - @onsets[earlier] >= max(@min_gap, 1) }
  }

pub fn Judge.new(sample_rate: SampleRate, settings: [Settings], recording_size: Size) -> Judge {
  require every each in settings { 2 * Int(each.band.high_hz) <= sample_rate }

  Judge {
    banks: List.filled_by(settings.size.ceil_div(bank_size), i => {
      Bank(sample_rate, settings.chunk_up_to(i, bank_size))
    }),
    tallies: settings.map(each => Tally {
      min_gap: samples_in(each.min_gap_ms, sample_rate),
      recording_size,
    }),
  }
}

pub spec fn Judge.suits(self, sample_rate: Int, settings: [Settings], recording_size: Int) -> Bool {
  @banks.size == settings.size.ceil_div(bank_size)
    and @tallies.size == settings.size
    and every i, tally in @tallies {
      1000 * tally.min_gap >= settings[i].min_gap_ms * sample_rate
        and tally.recording_size == recording_size
    }
}

// Takes the recording's next batch, once it has been surveyed.
pub fn Judge.hear(edit self, batch: Batch) {
  proved require @banks.size == batch.bank_count
  proved require every tally in @tallies { tally.recording_size == batch.recording_size }

  claim @banks.size == old @banks.size and are_alike(@tallies, old @tallies)

  var beginnings = [u8(0); most_frames]
  for job, readings in batch.jobs {
    (start, frame_count) = batch.frames_of(job)
    for number, rows in readings {
      if start == 0 {
        for row in rows[..overlap] { @banks[number].catch_up(row) }
      }

      @banks[number].hear(rows[overlap..frame_count], edit beginnings[overlap..frame_count])
      for frame in overlap..frame_count {
        // An onset is placed at the middle of its frame.
        if beginnings[frame] != 0 {
          report(start + (frame + 1) * batch.hop, number, beginnings[frame], edit @tallies)
        }
      }
    }
  }
}

// Whether the tallies differ only in their onsets.
pub spec fn are_alike(now: [Tally], before: [Tally]) -> Bool {
  now.size == before.size and every i, tally in now {
    tally.min_gap == before[i].min_gap and tally.recording_size == before[i].recording_size
  }
}

// Reports a call in each of a bank's bands whose bit is set.
fn report(at: Size, bank: Size, bands: u8, edit tallies: [Tally]) {
  proved require every tally in tallies { at < tally.recording_size }

  claim are_alike(tallies, old tallies)

  for k in 0..bank_size {
    band = bank_size * bank + k
    if (bands >> k) & 1 != 0 and band < tallies.size { tallies[band].add(at) }
  }
}

// As in Calls, a call that begins within the minimum gap is never reported.
fn Tally.add(edit self, at: Size) {
  proved require at < @recording_size

  claim @min_gap == old @min_gap and @recording_size == old @recording_size

  if @onsets.last() is some(last) and at - last < max(@min_gap, 1) { return }
  @onsets.push(at)
}
