// A part of a recording on its way through a rescan: first its samples, and then their readings.
//
// A batch is cut into jobs that are surveyed separately. A flux looks two frames back, so each job,
// and each batch, begins by measuring the last two frames of the one before it again.

import io
import parallel
import ./channel { Reader }
import ./rows { Row, lanes, zeros }
import ./survey { Survey }

const jobs_per_batch = 32

// A job has as many groups of 16 frames as fit in this many samples, from one to `most_groups`.
const samples_per_job = 1 << 14
const most_groups = 4

// The frames that a job repeats.
pub const overlap = 2

pub type Batch {
  hop: Size,
  groups: Size,
  bank_count: Size,
  first_frame: Size = 0,
  frame_count: Size = 0,
  sample_count: Size = 0,
  samples_read: Size = 0,
  bytes: List<u8> = [],
  readings: List<Row> = [],
}

pub fn Batch.new(survey: Survey) -> Batch {
  groups = (samples_per_job / (lanes * survey.hop())).clamp(1, most_groups)
  Batch { hop: survey.hop(), groups, bank_count: survey.bank_count() }
}

// Makes this the batch that starts at a frame, and returns where the next one starts, if any.
pub fn Batch.begin(edit self, first_frame: Size, recording_size: Size) -> Size? {
  @first_frame = first_frame
  advance = jobs_per_batch * @job_advance()
  remaining = recording_size - first_frame * @hop
  @sample_count = min(remaining, (advance + overlap + 1) * @hop)
  @frame_count = max(@sample_count / @hop - 1, 0)
  @samples_read = 0
  @bytes.grow_to(2 * @sample_count, 0)
  @readings.grow_to(@job_count() * @bank_count * lanes * @groups, zeros)
  if @sample_count < remaining { first_frame + advance } else { none }
}

pub fn Batch.is_read(self) -> Bool { @samples_read == @sample_count }

pub fn Batch.read_some(edit self, file: io.File, edit reader: Reader) {
  first = @first_frame * @hop + @samples_read
  @samples_read += reader.read_some(file, first, edit @bytes[2 * @samples_read..2 * @sample_count])
}

pub fn Batch.survey(edit self, survey: Survey) {
  (bytes, groups, step) = (@bytes[..2 * @sample_count], @groups, 2 * @hop * @job_advance())
  job_rows = @bank_count * lanes * groups
  job_count = @job_count()
  edit readings = @readings[..]
  parallel.each_index(job_count, job => {
    survey.read(bytes[job * step..], groups, edit readings.chunk(job, job_rows))
  })
}

// Passes `f` each job's readings for one bank, and the number of the first one's frame.
pub fn Batch.each_run(self, bank: Size, f: fn(Size, [Row])) {
  for job in 0..@job_count() {
    start = job * @job_advance()
    f(
      @first_frame + start,
      @readings.chunk(job * @bank_count + bank, lanes * @groups).first_items(@frame_count - start),
    )
  }
}

fn Batch.job_advance(self) -> Size { lanes * @groups - overlap }

fn Batch.job_count(self) -> Size { max(@frame_count - overlap, 0).ceil_div(@job_advance()) }
