// A part of a recording on its way through a rescan: first its samples, and then their readings.
//
// A batch is cut into jobs that are surveyed separately. A flux looks two frames back, so each job,
// and each batch, begins with the last two frames of the one before it.

part proofs/batch

import io
import ./channel { Reader }
import ./flux { Bins, Hop }
import ./rows { Row, lanes, zeros }
import ./survey { Readings, Survey, bank_size, decoded, has_reading, most_frames }

// A parallel loop that has fewer items than this, or much less work, lets the other cores sleep
// between batches, and then a rescan takes nearly twice as long.
const jobs_per_batch = 32

// Where frames are long, a job has fewer of them, so that it has about this many samples.
const samples_per_job = 1 << 14

// The frames that a job repeats.
pub const overlap = 2

pub type Batch {
  pub readonly recording_size: Size,
  pub readonly hop: Hop,
  pub readonly bank_count: Size,
  // The number of samples from one job's start to the next's.
  advance: Size,
  // The batch is `size` samples of the recording, from `start`.
  pub readonly start: Size = 0,
  size: Size = 0,
  samples_read: Size = 0,
  bytes: List<u8> = [],
  // Each job's readings for each bank.
  pub readonly jobs: List<List<Readings>> = [],
}
  claim @hop <= @advance <= (most_frames - overlap) * @hop
  claim @start + @size <= @recording_size
  claim @samples_read <= @size and 2 * @size <= @bytes.size
  claim every job in @jobs { job.size == @bank_count }
  claim @jobs.is_empty() or (@jobs.size - 1) * @advance + (overlap + 2) * @hop <= @size
  claim @advance % @hop == 0 and @size < @jobs.size * @advance + (overlap + 2) * @hop
  claim every method {
    @recording_size == old @recording_size and @hop == old @hop and @bank_count == old @bank_count
  }

// The batch is empty until it's moved to a part of the recording.
pub fn Batch.new(survey: Survey, recording_size: Size) -> Batch {
  claim result.suits(survey, recording_size)
  claim result.jobs.is_empty() and result.is_read()
  claim every recording: List<i16> {
    result.holds(recording) == (recording.size == recording_size)
  }

  claim result.position_before(0) == 0 and result.position_after() == 0 and result.leads_to(0)

  hop = survey.hop()
  frames = (samples_per_job / hop).clamp(lanes, most_frames)
  Batch { recording_size, hop, bank_count: survey.bank_count(), advance: (frames - overlap) * hop }
}

pub spec fn Batch.suits(self, survey: Survey, recording_size: Int) -> Bool {
  @hop == survey.hop() and @bank_count == survey.bank_count() and @recording_size == recording_size
}

// The middle of the last frame that comes before a job's new ones, or 0 if there's none.
pub spec fn Batch.position_before(self, job: Int) -> Int {
  if job > 0 and job >= @jobs.size { return @start + (@size / @hop - 1) * @hop }

  position_before(@start + job * @advance, @hop)
}

pub spec fn Batch.position_after(self) -> Int { @position_before(@jobs.size) }

spec fn position_before(start: Int, hop: Int) -> Int {
  if start == 0 { 0 } else { start + overlap * hop }
}

// Whether a batch that starts at `next` carries on from this one, or else no frame with a flux is
// left.
pub spec fn Batch.leads_to(self, next: Size?) -> Bool {
  match next {
    some(start) => start <= @recording_size and @position_after() == position_before(start, @hop)
    none => @recording_size < max(@position_after(), overlap * @hop) + 2 * @hop
  }
}

// Whether the samples that have been read are the recording's.
pub spec fn Batch.holds(self, recording: [i16]) -> Bool {
  recording.size == @recording_size
    and decoded(@bytes[..2 * @samples_read]) == recording[@start..@start + @samples_read]
}

// Whether each job has the readings of its new frames, in each of these bands.
pub spec fn Batch.has_readings_of(self, recording: [i16], bands: [Bins]) -> Bool {
  bands.size <= bank_size * @bank_count and every job in 0..@jobs.size {
    every band, bins in bands { @job_has_readings(job, band, recording, bins) }
  }
}

pub spec fn Batch.job_has_readings(
  self,
  job: Size,
  band: Int,
  recording: [i16],
  bins: Bins,
) -> Bool {
  require job < @jobs.size, 0 <= band < bank_size * @bank_count

  (start, count) = @frames_of(job)
  every frame in (if start == 0 { 0 } else { overlap })..count {
    has_reading(
      @jobs[job][band / bank_size][frame],
      band,
      recording,
      start + (frame + 1) * @hop,
      @hop,
      bins,
    )
  }
}

// Makes this the batch that starts at a sample, and returns where the next one starts, if any.
pub fn Batch.move_to(edit self, start: Size) -> Size? {
  require start <= @recording_size

  claim if result is some(next) { start < next <= @recording_size }
  claim @position_before(0) == position_before(start, @hop) and @leads_to(result)
  claim every recording: List<i16> { @holds(recording) == (recording.size == @recording_size) }

  // Two frames are three hops long, and a job needs one more to have anything new.
  repeated = (overlap + 1) * @hop
  size = min(@recording_size - start, jobs_per_batch * @advance + repeated)
  new_size = size - repeated - @hop
  job_count = if new_size < 0 { 0 } else { new_size / @advance + 1 }

  (@start, @size, @samples_read) = (start, size, 0)
  @bytes.grow_to(2 * size, 0)
  @jobs.truncate(job_count)
  while @jobs.size < job_count { @jobs.push(List.filled(@bank_count, [zeros; most_frames])) }
  if start + size < @recording_size { start + jobs_per_batch * @advance } else { none }
}

pub spec fn Batch.is_placed_like(self, other: Batch) -> Bool {
  @hop == other.hop
    and @bank_count == other.bank_count
    and @recording_size == other.recording_size
    and @start == other.start
    and @size == other.size
    and @advance == other.advance
    and @jobs.size == other.jobs.size
}

pub fn Batch.is_read(self) -> Bool { @samples_read == @size }

pub fn Batch.read_some(edit self, file: io.File, edit reader: Reader) {
  require reader.layout.sample_count == @recording_size

  claim reader.layout == old reader.layout and reader.channel == old reader.channel
  claim @is_placed_like(old self)
  claim every recording: List<i16> {
    if succeeds and reader.is_reading(recording) {
      (old reader).is_reading(recording) and if (old self).holds(recording) { @holds(recording) }
    }
  }

  edit unread = @bytes[2 * @samples_read..2 * @size]
  @samples_read += reader.read_some(file, @start + @samples_read, edit unread)
}

pub fn Batch.survey(edit self, survey: Survey) {
  require @bank_count == survey.bank_count()
  proved require @hop == survey.hop() and @is_read()

  claim @is_placed_like(old self)
  claim every recording: List<i16> {
    if (old self).holds(recording) { @has_readings_of(recording, survey.bins) }
  }

  (bytes, step, longest) = (@bytes[..2 * @size], 2 * @advance, 2 * @job_size())
  @jobs.parallel_each((number, edit readings) => {
    invariant @jobs.size == old @jobs.size and every job in @jobs { job.size == @bank_count }
    invariant every job in 0..number { (old self).has_surveyed(survey, job, @jobs[job]) }

    survey.read(bytes[number * step..].first_items(longest), edit readings)
  })

  prove every recording: List<i16> {
    every job in 0..@jobs.size {
      every band, bins in survey.bins {
        if (old self).holds(recording) { @job_has_readings(job, band, recording, bins) }
      }
    }
  } by {
    job_reads_the_recording(self, survey, job, band, recording)
  }
}

// Returns the index in the recording of a job's first sample, and how many frames the job has.
pub fn Batch.frames_of(self, job: Size) -> (Size, Size) {
  require job < @jobs.size

  claim overlap < result.1 <= most_frames and result.0 + (result.1 + 1) * @hop <= @recording_size
  claim @position_before(job) == position_before(result.0, @hop)
  claim @position_before(job + 1) == result.0 + result.1 * @hop

  offset = job * @advance
  proof whole_hops(@size, job, @advance, @hop)
  (@start + offset, min(@size - offset, @job_size()) / @hop - 1)
}

fn Batch.job_size(self) -> Int { @advance + (overlap + 1) * @hop }
