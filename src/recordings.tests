// Builds the bytes of WAV files, for tests.

pub fn chunk(name: Str, body: [u8]) -> List<u8> {
  concat([name, u32(body.size).le_bytes(), body, List.filled(body.size % 2, u8(0))])
}

pub fn riff(chunks: [List<u8>]) -> List<u8> { chunk("RIFF", concat(["WAVE", chunks.join([])])) }

pub fn format_fields(rate: u32, channels: u16 = 1, bits: u16 = 16, tag: u16 = 1) -> List<u8> {
  var fields = List<u8>()
  fields.put_le16(tag)
  fields.put_le16(channels)
  fields.put_le32(rate)
  fields.put_le32(rate *% u32(channels * bits / 8))
  fields.put_le16(channels * bits / 8)
  fields.put_le16(bits)
  fields
}

// With several channels, `samples` has one of each in turn.
pub fn wav_file(rate: u32, samples: [i16], channels: u16 = 1) -> List<u8> {
  var bytes = List<u8>()
  for sample in samples { bytes.put_le16(u16.wrap(sample)) }
  riff([chunk("fmt ", format_fields(rate, channels)), chunk("data", bytes)])
}
