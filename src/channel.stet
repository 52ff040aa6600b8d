// Reads one channel's samples from a recording.

import io
import system { Disk }
import ./wav { Layout }

// Where there are other channels, this many bytes are in memory at a time. It holds a sample of
// even the most channels.
const piece_size = 1 << 17

// One call reads no more bytes than this, so that a rescan can give way between calls.
const most_per_call = 1 << 21

pub type Reader { pub readonly layout: Layout, channel: Size, piece: List<u8> = [] }
  where channel < layout.format.channel_count
  claim every method { @layout == old @layout }

pub fn Reader.new(layout: Layout, channel: Size) -> Reader {
  require channel < layout.format.channel_count

  claim result.layout == layout

  Reader { layout, channel }
}

// Writes 16-bit little-endian samples to the start of `into`, beginning with sample `first`, and
// returns how many. It fails if the file has become too short for them.
pub fn Reader.read_some(edit self, file: io.File, first: Size, edit into: [u8]) -> Size {
  require first + into.size / 2 <= @layout.sample_count

  claim if succeeds { min(into.size / 2, 1) <= result <= into.size / 2 }

  stride = 2 * @layout.format.channel_count
  count = min(into.size / 2, most_per_call / stride)
  if stride == 2 {
    fill(file, @layout.start + 2 * first, edit into[..2 * count])
    return count
  }

  var done: Size = 0
  while done < count {
    end = min(done + piece_size / stride, count)
    size = (end - done) * stride
    @piece.grow_to(size, 0)
    fill(file, @layout.start + (first + done) * stride, edit @piece[..size])
    pick(@piece[..size], stride, 2 * @channel, edit into[2 * done..2 * end])
    done = end
  }

  count
}

// Unlike `File.read_at`, this never suspends the task, so it can run beside a parallel loop.
fn fill(file: io.File, at: Size, edit into: [u8]) {
  var done: Size = 0
  while done < into.size {
    match Disk.read_at(file.handle, at + done, edit into[done..]) {
      :ok(0) => fail file.error(:changed)
      :ok(size) => done += size
      :failed(reason) => fail file.error(reason)
    }
  }
}

fn pick(bytes: [u8], stride: Size, offset: Size, edit into: [u8]) {
  require offset + 2 <= stride, bytes.size == into.size / 2 * stride

  for i in 0..into.size / 2 { into.store_le16(2 * i, bytes.load_le16(i * stride + offset)) }
}
