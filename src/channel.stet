// Reads one channel's samples from a recording.

import io
import system { Disk }
import ./survey { decoded }
import ./wav { Layout }

// Where there are other channels, this many bytes are in memory at a time. It holds a sample of
// even the most channels.
const piece_size = 1 << 17

// One call reads no more bytes than this, so that a rescan can give way between calls.
const most_per_call = 1 << 21

// Whether every read so far has agreed with `contents`, as it does unless the file is being
// changed.
spec fn has_read_from(contents: [u8]) -> Bool {
  every Disk.read_at(_, at, into) returned outcome {
    if outcome is :ok(size) { is_part_of(contents, at, into[..size.clamp(0, into.size)]) }
  }
}

spec fn is_part_of(contents: [u8], at: Int, part: [u8]) -> Bool {
  every i, byte in part { contents.get(at + i) == byte }
}

// Whether `samples` is one channel of a file, in which the channels take turns.
spec fn is_channel(samples: [i16], contents: [u8], layout: Layout, channel: Int) -> Bool {
  samples.size == layout.sample_count and every i, sample in samples {
    at = layout.start + 2 * (i * layout.format.channel_count + channel)
    at >= 0 and at + 2 <= contents.size and sample == i16.wrap(contents.load_le16(at))
  }
}

// Some bytes that were read, and their position in the file.
spec data Read { at: Int, bytes: List<u8> }

pub type Reader {
  pub readonly layout: Layout,
  pub readonly channel: Size,
  piece: List<u8> = [],
  // A proof can't follow the disk's calls through a parallel loop, so this notes what they gave.
  reads: ProofOnly<List<Read>> = proof_only([]),
} where channel < layout.format.channel_count
  claim every method { @layout == old @layout and @channel == old @channel }

// Whether `samples` is the reader's channel, in a file that agrees with all that it has read.
pub spec fn Reader.is_reading(self, samples: [i16]) -> Bool {
  any contents: List<u8> {
    @agrees_with(contents) and is_channel(samples, contents, @layout, @channel)
  }
}

spec fn Reader.agrees_with(self, contents: [u8]) -> Bool {
  every each in @reads { is_part_of(contents, each.at, each.bytes) }
}

pub fn Reader.new(layout: Layout, channel: Size) -> Reader {
  require channel < layout.format.channel_count

  claim result.layout == layout and result.channel == channel
  claim every contents: List<u8> { result.agrees_with(contents) }

  Reader { layout, channel }
}

// Writes 16-bit little-endian samples to the start of `into`, beginning with sample `first`, and
// returns how many. It fails if the file has become too short for them.
pub fn Reader.read_some(edit self, file: io.File, first: Size, edit into: [u8]) -> Size {
  require first + into.size / 2 <= @layout.sample_count

  claim if succeeds { min(into.size / 2, 1) <= result <= into.size / 2 }
  claim every samples: List<i16> {
    if succeeds and @is_reading(samples) {
      (old self).is_reading(samples)
        and decoded(into[..2 * result]) == samples[first..first + result]
    }
  }

  // It notes nothing but what the disk gave it.
  claim every contents: List<u8> {
    if succeeds and has_read_from(contents) and (old self).agrees_with(contents) {
      @agrees_with(contents)
    }
  }

  stride = 2 * @layout.format.channel_count
  count = min(into.size / 2, most_per_call / stride)
  if stride == 2 {
    fill(file, @layout.start + 2 * first, edit into[..2 * count], edit @reads)
    return count
  }

  var done: Size = 0
  while done < count {
    invariant every contents: List<u8> {
      if @agrees_with(contents) {
        (old self).agrees_with(contents) and @has_picked(into, contents, first, done)
      }
    }

    end = min(done + piece_size / stride, count)
    size = (end - done) * stride
    @piece.grow_to(size, 0)
    spec before = self
    fill(file, @layout.start + (first + done) * stride, edit @piece[..size], edit @reads)
    prove every contents: List<u8> {
      @agrees_with(contents)
        == (before.agrees_with(contents)
          and is_part_of(contents, @layout.start + (first + done) * stride, @piece[..size]))
    }

    pick(@piece[..size], stride, 2 * @channel, edit into[2 * done..2 * end])
    prove every contents: List<u8> {
      if @agrees_with(contents) { @has_picked(into, contents, first, end) }
    }

    done = end
  }

  count
}

// Whether `into` begins with `count` samples of the channel, from sample `first`.
spec fn Reader.has_picked(self, into: [u8], contents: [u8], first: Int, count: Int) -> Bool {
  2 * count <= into.size and every i in 0..count {
    at = @layout.start + 2 * ((first + i) * @layout.format.channel_count + @channel)
    contents.get(at) == into[2 * i] and contents.get(at + 1) == into[2 * i + 1]
  }
}

// Unlike `File.read_at`, this never suspends the task, so it can run beside a parallel loop.
fn fill(file: io.File, at: Size, edit into: [u8], edit reads: ProofOnly<List<Read>>) {
  claim if succeeds { reads == old reads + [Read { at, bytes: into }] }
  claim every contents: List<u8> {
    if succeeds and has_read_from(contents) { is_part_of(contents, at, into) }
  }

  var done: Size = 0
  while done < into.size {
    match Disk.read_at(file.handle, at + done, edit into[done..]) {
      :ok(0) => fail file.error(:changed)
      :ok(size) => done += size
      :failed(reason) => fail file.error(reason)
    }
  }

  reads = proof_only(reads + [Read { at, bytes: into }])
}

fn pick(bytes: [u8], stride: Size, offset: Size, edit into: [u8]) {
  require offset + 2 <= stride, bytes.size == into.size / 2 * stride

  claim every i in 0..into.size / 2 {
    into[2 * i] == bytes[i * stride + offset] and into[2 * i + 1] == bytes[i * stride + offset + 1]
  }

  for i in 0..into.size / 2 {
    invariant every done in 0..i {
      into[2 * done] == bytes[done * stride + offset]
        and into[2 * done + 1] == bytes[done * stride + offset + 1]
    }

    into.store_le16(2 * i, bytes.load_le16(i * stride + offset))
  }
}
