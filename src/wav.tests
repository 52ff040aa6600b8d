import system { FakeDisk }
import ./recordings { chunk, format_fields, riff, wav_file }

with Fs, Disk, FileInfo, FileControl = FakeDisk.new()

fn layout_in(bytes: [u8]) -> Layout {
  Fs.files["hedge.wav"] = bytes
  read_layout(io.open("hedge.wav"))
}

fn mono(start: Size, sample_count: Size, has_wrong_length: Bool = false) -> Layout {
  Layout {
    format: Format { sample_rate: 48_000, channel_count: 1 },
    start,
    sample_count,
    has_wrong_length,
  }
}

fn with_fields(fields: [u8]) -> List<u8> { riff([chunk("fmt ", fields), chunk("data", "1234")]) }

test "a plain file's samples follow its 44 bytes of header" {
  expect layout_in(wav_file(48_000, [1, 2, 3])) == mono(44, 3)
  expect layout_in(wav_file(48_000, [])) == mono(44, 0)

  stereo = layout_in(wav_file(22_050, [1, 2, 3, 4], channels: 2))
  expect stereo.format == Format { sample_rate: 22_050, channel_count: 2 }
  expect stereo.sample_count == 2
}

test "other chunks are passed over, before the samples and after them" {
  samples = each("", "1234")
  bytes = riff([
    chunk("fmt ", format_fields(48_000)),
    chunk("LIST", "odd"),
    chunk("data", samples),
    chunk("guan", "GUANO|Version:1.0"),
  ])

  expect layout_in(bytes) == mono(56, samples.size / 2)
}

type Trailer = notes | more_samples | recording | large_recording

test "no sound after the samples is passed over as if it were notes" (trailers: List<Trailer>) {
  var bytes = wav_file(48_000, [1, 2, 3])
  for trailer in trailers {
    bytes += match trailer {
      :notes => chunk("guan", "odd")
      :more_samples => chunk("data", "1234")
      :recording => wav_file(48_000, [4, 5])
      :large_recording => concat(["RF64", wav_file(48_000, [4, 5])[4..]])
    }
  }

  if trailers.all(trailer => trailer is :notes) {
    expect layout_in(bytes) == mono(44, 3)
  } else {
    expect layout_in(bytes) == mono(44, (bytes.size - 44) / 2, has_wrong_length: true)
  }
}

test "an extensible format is read by the tag inside it" {
  fields = concat([format_fields(48_000, tag: 0xFFFE), [22, 0, 16, 0, 4, 0, 0, 0]])
  rest_of_guid = List.filled(14, u8(0))
  expect layout_in(with_fields(concat([fields, [1, 0], rest_of_guid]))) == mono(68, 2)
  expect layout_in(with_fields(concat([
    fields,
    [3, 0],
    rest_of_guid,
  ]))) fails BadRecording.not_16_bit_pcm(3, 16)
}

test "an RF64 file's sizes are in its ds64 chunk" {
  unknown = u32(0xFFFF_FFFF).le_bytes()
  sizes = concat([u64(88).le_bytes(), u64(4).le_bytes(), List.filled(12, u8(0))])
  head =
    concat(["RF64", unknown, "WAVE", chunk("ds64", sizes), chunk("fmt ", format_fields(48_000))])
  expect layout_in(concat([head, "data", unknown, "1234", chunk("guan", "1234")])) == mono(80, 2)
}

test "if the header was never finished, the samples run to the end of the file" {
  (riff_size, data_size) =
    each((0, 0), (36, 0), (56, 0), (40, 4), (1_036, 1_000), (0xFFFF_FFFF, 0xFFFF_FFFF))
  var bytes = wav_file(48_000, List.filled(10, i16(7)))
  bytes.store_le32(4, u32(riff_size))
  bytes.store_le32(40, u32(data_size))
  expect layout_in(bytes) == mono(44, 10, has_wrong_length: true)
}

test "a file that's cut off is refused in its header, and read as far as it goes after that" {
  bytes = wav_file(48_000, [1, 2, 3])
  size = each(0..50)
  if size < 12 {
    expect layout_in(bytes[..size]) fails BadRecording.not_wav
  } else if size < 44 {
    expect layout_in(bytes[..size]) fails BadRecording.damaged_header
  } else {
    expect layout_in(bytes[..size]) == mono(44, (size - 44) / 2, has_wrong_length: true)
  }
}

test "what can't be read is refused with the reason" {
  expect layout_in("fLaC and then some more") fails BadRecording.not_wav
  expect layout_in(riff([chunk("data", "1234")])) fails BadRecording.damaged_header
  expect layout_in(riff([List.filled(64, u8(0))])) fails BadRecording.damaged_header
  expect layout_in(with_fields("short")) fails BadRecording.damaged_header
  expect layout_in(
    with_fields(format_fields(48_000, tag: 0xFFFE))
  ) fails BadRecording.damaged_header
  expect layout_in(riff([chunk("ds64", "short")])) fails BadRecording.damaged_header
  expect layout_in(
    with_fields(format_fields(48_000, channels: 0))
  ) fails BadRecording.damaged_header
  expect layout_in(with_fields(format_fields(48_000, bits: 24))) fails BadRecording.not_16_bit_pcm(
    1,
    24,
  )
  expect layout_in(with_fields(format_fields(0))) fails BadRecording.unsupported_sample_rate(0)
}

test "16-bit samples that are four bytes apart aren't read as if they were packed" {
  var fields = format_fields(48_000, bits: 32)
  fields.store_le16(14, 16)
  expect layout_in(with_fields(fields)) fails BadRecording.damaged_header
}

test "one wrong field never puts the channels out of step" {
  (channels, wrong) = (each(1..=4), each(0..=16))
  var fields = format_fields(48_000, channels: u16(channels))

  // The channel count, the byte rate and the block size each say how far apart the samples are.
  at = each(2, 8, 12)
  fields.store_le16(at, u16(wrong))
  if at == 2 and wrong != channels {
    expect layout_in(with_fields(fields)) fails BadRecording.damaged_header
  } else {
    expect layout_in(with_fields(fields)).format.channel_count == channels
  }
}

test "whatever the header says, the samples are inside the file" (changes: List<(u8, u8)>) {
  var bytes = wav_file(48_000, [1, 2, 3, 4])
  for (at, byte) in changes.first_items(3) { bytes[Int(at) % bytes.size] = byte }
  layout = layout_in(bytes) catch BadRecording(_) { return }
  expect layout.start + 2 * layout.format.channel_count * layout.sample_count <= bytes.size
}
