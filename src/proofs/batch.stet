// Why a job's readings of its own samples are those of the whole recording.

part of batch

spec fn Batch.has_surveyed(self, survey: Survey, job: Int, readings: [Readings]) -> Bool {
  require 0 <= job < @jobs.size

  bytes = @bytes[..2 * @size][job * (2 * @advance)..].first_items(2 * @job_size())
  survey.has_read(readings, decoded(bytes), bytes.size / 2 / survey.hop() - 1)
}

proof fn job_reads_the_recording(
  batch: Batch,
  survey: Survey,
  job: Size,
  band: Int,
  recording: [i16],
) {
  require job < batch.jobs.size, 0 <= band < survey.bins.size
  require batch.suits(survey, recording.size), batch.is_read(), batch.holds(recording)
  require batch.has_surveyed(survey, job, batch.jobs[job])

  claim batch.job_has_readings(job, band, recording, survey.bins[band])

  (start, count) = batch.frames_of(job)
  bytes =
    batch.bytes[..2 * batch.size][job * (2 * batch.advance)..].first_items(2 * batch.job_size())
  size = bytes.size / 2
  prove decoded(bytes) == recording[start..start + size]
  prove count == size / batch.hop - 1
  prove every frame in (if start == 0 { 0 } else { overlap })..count {
    has_reading(
      batch.jobs[job][band / bank_size][frame],
      band,
      recording,
      start + (frame + 1) * batch.hop,
      batch.hop,
      survey.bins[band],
    )
  } by {
    part_reads_alike(
      batch.jobs[job][band / bank_size][frame],
      band,
      recording,
      start,
      size,
      (frame + 1) * batch.hop,
      batch.hop,
      survey.bins[band],
    )
  }
}

// A reading only depends on its own frame, and on the one two hops before it.
proof fn part_reads_alike(
  row: Row,
  band: Int,
  recording: [i16],
  start: Int,
  size: Int,
  middle: Int,
  hop: Hop,
  bins: Bins,
) {
  require 0 <= start <= start + size <= recording.size, hop <= middle <= size - hop
  require start == 0 or middle >= 3 * hop

  part = recording[start..start + size]

  require has_reading(row, band, part, middle, hop, bins)

  claim has_reading(row, band, recording, start + middle, hop, bins)
}

proof fn whole_hops(size: Int, job: Int, advance: Int, hop: Int) {
  require hop > 0, advance % hop == 0, size >= job * advance, job >= 0, advance > 0

  claim (size - job * advance) / hop * hop == size / hop * hop - job * advance
  claim (advance + (overlap + 1) * hop) / hop * hop == advance + (overlap + 1) * hop
}
