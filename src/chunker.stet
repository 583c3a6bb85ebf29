// Cuts a stream of bytes wherever a rolling checksum of the last 64 bytes hits a pattern. A
// boundary depends only on the bytes since the one before, so an edit disturbs only the chunks near
// it.
//
// Changing a constant here loses no data, but new uploads then share little with older ones.
import random

pub const min_chunk_size = 4 << 10
pub const max_chunk_size = 128 << 10

// The checksum is a Gear hash. Each byte shifts it left by one bit, so it forgets a byte 64 later.
const window_size = 64
const gear: List<u64> = gear_table()

// The pattern is 14 zero bits, which come every 16 KiB on average. They're the top ones, since only
// those depend on the whole window.
const pattern_bits = 14

fn gear_table() -> List<u64> {
  var rng = random.new(1)
  List.filled_by(256, _ => rng.next())
}

// Returns the size of the chunk that `bytes` begins with.
fn first_chunk_size(bytes: [u8]) -> Size {
  claim min(min_chunk_size, bytes.size) <= result <= min(max_chunk_size, bytes.size)

  limit = min(bytes.size, max_chunk_size)
  var checksum: u64 = 0
  for at in min_chunk_size - window_size..limit {
    checksum = (checksum <<% 1) +% gear[bytes[at]]
    size = at + 1
    if size >= min_chunk_size and checksum >> (64 - pattern_bits) == 0 { return size }
  }

  limit
}

// Removes the chunks from the front of `pending`, and returns them. Unless the stream `has_ended`,
// this leaves the bytes whose boundary might depend on what comes next, so the chunks are the same
// however the stream is delivered.
pub fn take_chunks(edit pending: List<u8>, has_ended: Bool) -> List<List<u8>> {
  // No byte is lost, repeated or moved.
  claim result.flat_map(chunk => chunk) + pending == old pending
  claim every chunk in result { 1 <= chunk.size <= max_chunk_size }
  claim if has_ended { pending.is_empty() } else { pending.size < max_chunk_size }

  needed = if has_ended { 1 } else { max_chunk_size }
  var chunks = List<List<u8>>(), start = 0
  while pending.size - start >= needed {
    end = start + first_chunk_size(pending[start..])
    chunks.push(copy pending[start..end])
    start = end
  }

  pending.remove_range(0, start)
  chunks
}
