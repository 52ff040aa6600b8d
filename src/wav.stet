// Finds the samples in a WAV file, or in its form for files of over 4 GB, RF64.

must not panic

import io
import ./tuning { SampleRate }

pub type BadRecording =
  | not_wav
  | damaged_header
  | not_16_bit_pcm(format_tag: u16, bits: u16)
  | unsupported_sample_rate(u32)

BadRecording is Shown {
  fn text(self) -> Text {
    match self {
      :not_wav => "it isn't a WAV file"
      :damaged_header => "its WAV header is damaged"
      :not_16_bit_pcm(tag, bits) => "it isn't 16-bit PCM, but {bits}-bit in format {tag}"
      :unsupported_sample_rate(rate) => "its sample rate, {rate}, isn't from 1000 to 1000000"
    }
  }
}

pub type ChannelCount = Int where 1 <= it <= 65_535
pub data Format { sample_rate: SampleRate, channel_count: ChannelCount }

pub data Layout {
  format: Format,
  // The position of the first sample, in bytes.
  start: Size,
  // How many samples each channel has.
  sample_count: Size,
  has_wrong_length: Bool,
} where start + sample_count * 2 * format.channel_count <= Size.largest()

pub spec fn Layout.end(self) -> Int { @start + 2 * @format.channel_count * @sample_count }

const pcm_tag = 1
const extensible_tag = 0xFFFE

// All that's needed of a "fmt " or a "ds64" chunk is in this many bytes at its start.
const longest_field_list = 26

// `start` is the position of its body.
type Chunk { name: List<u8>, start: Size, size: u32 }

// Walks the file's chunks as far as its samples.
pub fn read_layout(file: io.File) -> Layout fails io.Error | BadRecording {
  // Whatever the header says, the samples are inside the file.
  claim every contents: List<u8> {
    if succeeds and io.holds(file.name, contents) { result.end() <= contents.size }
  }

  file_size = file.size()
  top = file.read_exact(0, 12) else fail BadRecording.not_wav
  if not (top.starts_with("RIFF") or top.starts_with("RF64")) or not top.ends_with("WAVE") {
    fail BadRecording.not_wav
  }

  var at = 12, format: Format? = none, large_size: u64? = none
  while chunk_at(file, at, file_size) is some(chunk) {
    if chunk.name == "data" {
      found = format else fail BadRecording.damaged_header
      return layout_of(file, file_size, found, chunk.start, large_size else u64(chunk.size))
    }

    if chunk.name == "fmt " { format = parse_format(chunk.fields(file)) }
    if chunk.name == "ds64" {
      large_size = chunk.fields(file).le64(8) else fail BadRecording.damaged_header
    }

    at = chunk.end()
  }

  fail BadRecording.damaged_header
}

// Returns none if no chunk begins at `at`. A chunk's name is always printable.
fn chunk_at(file: io.File, at: Int, file_size: Size) -> Chunk? {
  claim if succeeds and result is some(value) { value.start <= file_size }

  if at > file_size - 8 { return none }

  header = try file.read_exact(at, 8)
  if not header[..4].all(byte => byte is ' '..='~') { return none }
  Chunk { name: header[..4], start: at + 8, size: header.load_le32(4) }
}

// A chunk of an odd size is followed by a byte of padding.
fn Chunk.end(self) -> Int { @start + Int(@size).round_up(2) }

fn Chunk.fields(self, file: io.File) -> List<u8> {
  file.read_exact(@start, min(Int(@size), longest_field_list)) else fail BadRecording.damaged_header
}

fn parse_format(fields: [u8]) -> Format {
  if fields.size < 16 { fail BadRecording.damaged_header }

  var tag = fields.load_le16(0)
  if tag == extensible_tag { tag = fields.le16(24) else fail BadRecording.damaged_header }

  bits = fields.load_le16(14)
  if tag != pcm_tag or bits != 16 { fail BadRecording.not_16_bit_pcm(tag, bits) }

  rate = fields.load_le32(4)
  format = Format {
    sample_rate: SampleRate.of(rate) else fail BadRecording.unsupported_sample_rate(rate),
    channel_count: ChannelCount.of(fields.load_le16(2)) else fail BadRecording.damaged_header,
  }

  // The block size and the byte rate also say how far apart the samples are. Writers get one of
  // them wrong or leave them at 0, but if they agree on another spacing, we'd read out of step.
  (block_size, byte_rate) = (Int(fields.load_le16(12)), Int(fields.load_le32(8)))
  is_confirmed = block_size > 0 and byte_rate == block_size * format.sample_rate
  if is_confirmed and block_size != 2 * format.channel_count { fail BadRecording.damaged_header }

  format
}

// A recorder whose battery dies leaves a size in the header that's zero, stale or too large. So the
// size is only believed if nothing but whole chunks of metadata follows the samples. Otherwise
// they're taken to run to the end of the file.
fn layout_of(
  file: io.File,
  file_size: Size,
  format: Format,
  start: Size,
  stated_size: u64,
) -> Layout {
  require start <= file_size

  claim if succeeds {
    result.start == start and result.format == format and result.end() <= file_size
  }

  // No stated sample that's in the file is left out, and any other length is warned of.
  claim if succeeds {
    result.end() + 2 * format.channel_count > min(start + stated_size, file_size)
  }

  claim if succeeds {
    result.has_wrong_length or result.end() == start + stated_size
  }

  var size = file_size - start
  if stated_size < u64(size)
      and has_only_metadata(file, start + Int(stated_size).round_up(2), file_size) {
    size = Int(stated_size)
  }

  stride = 2 * format.channel_count
  has_wrong_length = u64(size) != stated_size or size % stride != 0
  Layout { format, start, sample_count: size / stride, has_wrong_length }
}

fn has_only_metadata(file: io.File, from: Int, file_size: Size) -> Bool {
  var at = from
  while chunk_at(file, at, file_size) is some(chunk) {
    // These hold more sound, as when two recordings have been joined.
    if chunk.name == "data" or chunk.name == "RIFF" or chunk.name == "RF64" { return false }
    at = chunk.end()
  }

  // Some recorders leave out the last byte of padding.
  file_size <= at <= file_size + 1
}
