// Finds every band's onsets in a recording's readings, and its clips if they're wanted.

part proofs/judge

import ./bank { Bank, band_readings, has_bit }
import ./batch { Batch, overlap }
import ./calls { Frame, min_gap_for }
import ./clipping { Collector, after_hearing, clips_in }
import ./clips { Clip }
import ./flux { Bins, Reading, frame_size_for }
import ./model { Model, are_spaced }
import ./rows { Row }
import ./survey { bank_size, has_reading, most_frames }
import ./tuning { ClipSettings, SampleRate, Settings }

pub type Judge {
  panels: List<Panel>,
  pub readonly band_count: Size,
  // How many bands get clips, which is all or none.
  pub readonly clipped_count: Size,
  pub readonly clip_settings: ProofOnly<List<ClipSettings>>,
  pub readonly hop: ProofOnly<Size>,
  pub readonly recording_size: ProofOnly<Size>,
  // The middle of the last frame that has been heard, or 0.
  pub readonly position: ProofOnly<Size> = proof_only(0),
}
  claim @position == 0 or @position + @hop <= @recording_size
  claim @panels.size == @band_count.ceil_div(bank_size)
  claim every number, panel in @panels {
    panel.tallies.size == min(@band_count - bank_size * number, bank_size)
      and panel.is_at(@position, @hop, @recording_size)
  }
  claim @clipped_count == @clip_settings.size and @clipped_count <= @band_count
  claim every band, clips in @clip_settings {
    @panels[band / bank_size].clip_settings.get(band % bank_size) == clips
  }

// A bank, and what has been reported in each of its bands. It has no collectors unless clips are
// wanted.
type Panel {
  bank: Bank,
  tallies: List<Tally>,
  collectors: List<Collector>,
  clip_settings: ProofOnly<List<ClipSettings>>,
}
  claim @tallies.size == @bank.models.size
  claim every k, model in @bank.models {
    @tallies[k].min_gap == min_gap_for(model.settings, model.sample_rate, model.hop())
      and @tallies[k].onsets == model.heard(band_readings(@bank.rows, k)).onsets
  }
  claim @collectors.size == @clip_settings.size <= @tallies.size
  claim every k, clips in @clip_settings {
    @collectors[k].has_heard(@bank.models[k], clips, band_readings(@bank.rows, k))
  }

// The onsets that are reported in one band.
type Tally { min_gap: Size, recording_size: Size, onsets: List<Size> = [] }
  claim every onset in @onsets { onset < @recording_size }
  claim every later in 0..@onsets.size {
    every earlier in 0..later { @onsets[later] - @onsets[earlier] >= max(@min_gap, 1) }
  }

pub spec fn Judge.model(self, band: Int) -> Model {
  require 0 <= band < @band_count

  @panels[band / bank_size].bank.models[band % bank_size]
}

pub spec fn Judge.bins(self) -> [Bins] {
  range_list(0, @band_count).map(band => @model(band).bins())
}

// Whether each band's readings so far are those of a recording.
pub spec fn Judge.has_heard(self, recording: [i16]) -> Bool {
  recording.size == @recording_size
    and every number, panel in @panels { panel.has_heard(number, recording) }
}

pub spec fn Judge.threshold(self, band: Int) -> F64 {
  require 0 <= band < @band_count

  @panels[band / bank_size].bank.threshold(band % bank_size)
}

// Whether each band has its own settings, and a threshold within their limits.
pub spec fn Judge.suits(
  self,
  sample_rate: SampleRate,
  settings: [Settings],
  recording_size: Int,
) -> Bool {
  @band_count == settings.size
    and @hop == frame_size_for(sample_rate) / 2
    and @recording_size == recording_size
    and every band, each in settings {
      @model(band).sample_rate == sample_rate
        and identical(@model(band).settings, each)
        and each.floor <= @threshold(band) <= each.ceiling
    }
}

// `clips` has an item for each band, or none if no clips are wanted.
pub fn Judge.new(
  sample_rate: SampleRate,
  settings: [Settings],
  clips: [ClipSettings],
  recording_size: Size,
) -> Judge {
  require every each in settings { 2 * Int(each.band.high_hz) <= sample_rate }
  require clips.is_empty() or clips.size == settings.size

  claim result.suits(sample_rate, settings, recording_size) and result.position == 0
  claim result.clip_settings == clips
  claim every recording: List<i16> {
    result.has_heard(recording) == (recording.size == recording_size)
  }

  Judge {
    panels: List.filled_by(settings.size.ceil_div(bank_size), i => {
      own_clips = if clips.is_empty() { clips } else { clips.chunk_up_to(i, bank_size) }
      Panel(sample_rate, settings.chunk_up_to(i, bank_size), own_clips, recording_size)
    }),
    band_count: settings.size,
    clipped_count: clips.size,
    clip_settings: proof_only(clips),
    hop: proof_only(frame_size_for(sample_rate) / 2),
    recording_size: proof_only(recording_size),
  }
}

// Takes the recording's next batch, once it has been surveyed.
pub fn Judge.hear(edit self, batch: Batch) {
  proved require batch.bank_count == @band_count.ceil_div(bank_size)
  proved require batch.hop == @hop and batch.recording_size == @recording_size
  proved require batch.position_before(0) == @position

  claim @band_count == old @band_count
    and @hop == old @hop
    and @recording_size == old @recording_size
    and @clip_settings == old @clip_settings
  claim every band in 0..@band_count { identical(@model(band), (old self).model(band)) }
  claim @position == batch.position_after() and @bins() == (old self).bins()
  claim every recording: List<i16> {
    if (old self).has_heard(recording) and batch.has_readings_of(recording, @bins()) {
      @has_heard(recording)
    }
  }

  spec bins = @bins()
  for number, edit panel in @panels {
    invariant every i in number..@panels.size { identical(@panels[i], (old @panels)[i]) }
    invariant every recording: List<i16> {
      every i in 0..number {
        if (old self).has_heard(recording) and batch.has_readings_of(recording, bins) {
          @panels[i].has_heard(i, recording)
        }
      }
    }

    prove every k, model in panel.bank.models { bins[bank_size * number + k] == model.bins() }
    panel.hear(batch, number)
  }

  @position = proof_only(Size(batch.position_after()))
}

// Returns each band's onsets, once no frame with a flux is left.
pub fn Judge.onsets(self) -> List<List<Size>> {
  proved require @recording_size < max(@position, overlap * @hop) + 2 * @hop

  claim result.size == @band_count
  claim every band, found in result {
    are_spaced(found, @model(band).sample_rate, @model(band).settings.min_gap_ms)
      and every onset in found { onset < @recording_size }
  }

  claim every recording: List<i16> {
    every band, found in result {
      if @has_heard(recording) { found == @model(band).onsets_in(recording) }
    }
  } by {
    has_heard_it_all(@panels[band / bank_size], band / bank_size, band % bank_size, recording)
  }

  List.filled_by(@band_count, band => @panels[band / bank_size].tallies[band % bank_size].onsets)
}

// Returns each band's clips, once no frame with a flux is left.
pub fn Judge.clips(self, recording_size: Size) -> List<List<Clip>> {
  proved require recording_size == @recording_size
  proved require @recording_size < max(@position, overlap * @hop) + 2 * @hop

  claim result.size == @clip_settings.size
  claim every recording: List<i16> {
    every band, found in result {
      if @has_heard(recording) {
        identical(found, clips_in(@model(band), @clip_settings[band], recording))
      }
    }
  } by {
    has_heard_it_all(@panels[band / bank_size], band / bank_size, band % bank_size, recording)
  }

  List.filled_by(@clipped_count, band => {
    @panels[band / bank_size].collectors[band % bank_size].all_clips(recording_size)
  })
}

fn Panel.new(
  sample_rate: SampleRate,
  settings: [Settings],
  clips: [ClipSettings],
  recording_size: Size,
) -> Panel {
  require 1 <= settings.size <= bank_size, clips.size <= settings.size
  require every each in settings { 2 * Int(each.band.high_hz) <= sample_rate }

  claim result.is_at(0, frame_size_for(sample_rate) / 2, recording_size)
  claim result.tallies.size == settings.size and result.clip_settings == clips
  claim every k, model in result.bank.models {
    model.sample_rate == sample_rate and identical(model.settings, settings[k])
  }

  Panel {
    bank: Bank(sample_rate, settings),
    tallies: settings.map(each => Tally {
      min_gap: min_gap_for(each, sample_rate, frame_size_for(sample_rate) / 2),
      recording_size,
    }),
    collectors: List.filled_by(clips.size, k => Collector(sample_rate, settings[k], clips[k])),
    clip_settings: proof_only(clips),
  }
}

// `number` is this panel's place among the batch's banks.
fn Panel.hear(edit self, batch: Batch, number: Size) {
  proved require number < batch.bank_count
  proved require @is_at(batch.position_before(0), batch.hop, batch.recording_size)

  claim identical(@bank.models, old @bank.models) and @clip_settings == old @clip_settings
  claim @is_at(batch.position_after(), batch.hop, batch.recording_size)
  claim every recording: List<i16> {
    if (old self).has_heard(number, recording)
        and (old self).is_served_by(batch, number, recording) {
      @has_heard(number, recording)
    }
  }

  for job, readings in batch.jobs {
    invariant @is_at(batch.position_before(job), batch.hop, batch.recording_size)

    spec before = self
    (start, frame_count) = batch.frames_of(job)
    rows = readings[number]
    if start == 0 {
      @catch_up(rows[0])
      @catch_up(rows[1])
    }

    @hear_frames(
      rows[overlap..frame_count],
      start + overlap * batch.hop,
      batch.hop,
      proof_only(batch.recording_size),
    )

    prove every recording: List<i16> {
      if before.has_heard(number, recording) and before.is_served_by(batch, number, recording) {
        @has_heard(number, recording)
      }
    } by {
      hears_a_job(before, self, batch, job, number, recording)
    }
  }
}

fn Panel.catch_up(edit self, row: Row) {
  proved require @bank.rows.size < overlap

  claim identical(@bank.models, old @bank.models) and are_alike(@tallies, old @tallies)
  claim identical(@bank.rows, old @bank.rows + [row])

  @bank.catch_up(row)
  prove every k, model in @bank.models {
    @tallies[k].onsets == model.heard(band_readings(@bank.rows, k)).onsets
  } by {
    prove identical(
      band_readings(@bank.rows, k)[..old @bank.rows.size],
      band_readings(old @bank.rows, k),
    )
    tallies_a_frame(model, band_readings(@bank.rows, k), old @bank.rows.size)
    unfold model.begins_call(band_readings(@bank.rows, k), old @bank.rows.size)
  }

  prove every k, clips in @clip_settings {
    @collectors[k].has_heard(@bank.models[k], clips, band_readings(@bank.rows, k))
  } by {
    starts_with_a_flux(
      @collectors[k],
      @bank.models[k],
      clips,
      band_readings(old @bank.rows, k),
      band_readings(@bank.rows, k),
    )
  }
}

// Takes the frames after the one whose middle is at `position`.
fn Panel.hear_frames(
  edit self,
  rows: [Row],
  position: Size,
  hop: Size,
  recording_size: ProofOnly<Size>,
) {
  require rows.size <= most_frames
  proved require @is_at(position, hop, recording_size) and @bank.rows.size >= overlap
  proved require position + (rows.size + 1) * hop <= recording_size

  claim identical(@bank.models, old @bank.models) and are_alike(@tallies, old @tallies)
  claim identical(@bank.rows, old @bank.rows + rows)

  spec first = @bank.rows.size
  var beginnings = [u8(0); most_frames]
  @bank.hear(rows, edit beginnings[..rows.size])
  prove every k in 0..bank_size {
    identical(band_readings(@bank.rows, k)[..first], band_readings(old @bank.rows, k))
  }

  for frame in 0..rows.size {
    invariant are_alike(@tallies, old @tallies)
    invariant every k, model in @bank.models {
      @tallies[k].onsets == model.heard(band_readings(@bank.rows, k)[..first + frame]).onsets
    }

    invariant @collectors.size == old @collectors.size
    invariant every k, clips in @clip_settings {
      @collectors[k].has_heard(
        @bank.models[k],
        clips,
        band_readings(@bank.rows, k)[..first + frame],
      )
    }

    // An onset is placed at the middle of its frame.
    at = position + (frame + 1) * hop
    if beginnings[frame] != 0 { report(at, beginnings[frame], edit @tallies) }

    prove every k, model in @bank.models {
      @tallies[k].onsets == model.heard(band_readings(@bank.rows, k)[..first + frame + 1]).onsets
    } by {
      tallies_a_frame(model, band_readings(@bank.rows, k), first + frame)
    }

    spec collected = @collectors
    prove every k, collector in collected { collector.clipping.has_room() } by {
      prove at == (first + frame + 1) * hop and at + hop <= recording_size
      has_room_for_a_frame(
        collector,
        @bank.models[k],
        @clip_settings[k],
        band_readings(@bank.rows, k)[..first + frame],
      )
    }

    collect(at, rows[frame], beginnings[frame], @tallies, edit @collectors)
    prove every k, clips in @clip_settings {
      @collectors[k].has_heard(
        @bank.models[k],
        clips,
        band_readings(@bank.rows, k)[..first + frame + 1],
      )
    } by {
      collects_a_frame(
        @bank.models[k],
        clips,
        band_readings(@bank.rows, k),
        first + frame,
        frame_in(at, rows[frame], beginnings[frame], k, @tallies[k]),
        collected[k],
        @collectors[k],
      )
    }
  }
}

// Reports a call in each band whose bit is set.
fn report(at: Size, bands: u8, edit tallies: [Tally]) {
  require tallies.size <= bank_size
  proved require every tally in tallies { at < tally.recording_size }

  claim are_alike(tallies, old tallies)
  claim every k, tally in old tallies {
    tallies[k].onsets
      == if has_bit(bands, k) { with_call(tally.onsets, at, tally.min_gap) } else { tally.onsets }
  }

  for k, edit tally in tallies {
    if (bands >> k) & 1 != 0 { tally.add(at) }
  }
}

// Passes a frame on to each band's collector, once its calls have been reported.
inline fn collect(at: Size, row: Row, bands: u8, tallies: [Tally], edit collectors: [Collector]) {
  require collectors.size <= tallies.size <= bank_size
  proved require every collector in collectors { collector.clipping.has_room() }

  claim every k, before in old collectors {
    identical(
      collectors[k].clipping,
      after_hearing(before.clipping, frame_in(at, row, bands, k, tallies[k])),
    )
  }

  for k, edit collector in collectors { collector.hear(frame_in(at, row, bands, k, tallies[k])) }
}

inline fn frame_in(at: Size, row: Row, bands: u8, k: Size, tally: Tally) -> Frame {
  require k < bank_size

  (level, flux) = (F64(row[k]), F64(row[bank_size + k]))
  if (bands >> k) & 1 == 0 { return Frame { level, flux, beginning: :nothing } }

  Frame { level, flux, beginning: if tally.onsets.last() == at { :onset } else { :dropped } }
}

// As in a Spacing, a call that begins within the minimum gap is never reported.
fn Tally.add(edit self, at: Size) {
  proved require at < @recording_size

  claim @min_gap == old @min_gap and @recording_size == old @recording_size
  claim @onsets == with_call(old @onsets, at, @min_gap)

  if @onsets.last() is some(last) and at - last < max(@min_gap, 1) { return }
  @onsets.push(at)
}
