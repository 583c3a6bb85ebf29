// Cuts a stream of bytes wherever a rolling checksum of the last 64 bytes hits a pattern. A
// boundary depends only on the bytes that follow the one before, so an edit disturbs only the
// chunks near it.
//
// Repetitive content has so few distinct windows that it may never hit the pattern, or hit it all
// the time. That's cut by a hash of a much wider window.
//
// Changing a constant here loses no data, but new uploads then share little with older ones.
import random

pub const min_chunk_size = 4 << 10
pub const max_chunk_size = 128 << 10

// The checksum is a Gear hash. Each byte shifts it left by one bit, so it forgets a byte 64 later.
const window_size = 64
const gear: List<u64> = gear_table()

// The pattern is 14 zero bits, which come every 16 KiB on average. They're the top ones, since only
// those depend on the whole window.
const pattern_bits = 14

// A stretch with no hit is repetitive if it's longer than this. A shorter one is cut at the largest
// size, so an edit disturbs the rest of it. Ordinary content has those too, and has to keep its
// cuts.
const max_stretch = 256 << 10
const blank_size = 64 << 10

// The wide window has to span a few rows, or each row would have the same least hash.
const wide_window_size = 32 << 10
const max_repetitive_size = 64 << 10
const wide_multiplier: u64 = 5  // A small one needs no multiply instruction.

fn gear_table() -> List<u64> {
  var rng = random.new(1)
  List.filled_by(256, _ => rng.next())
}

// Returns the first offset from `least` on that ends a window which hits the pattern, or else the
// size of `bytes`.
fn next_hit(bytes: [u8], least: Size) -> Size {
  require least >= window_size
  claim min(least, bytes.size) <= result <= bytes.size

  var checksum: u64 = 0
  for at in least - window_size..bytes.size {
    checksum = (checksum <<% 1) +% gear[bytes[at]]
    end = at + 1
    if end >= least and checksum >> (64 - pattern_bits) == 0 { return end }
  }

  bytes.size
}

// Returns the size of the chunk that `bytes` begins with. `hit` is the first that's far enough in.
fn first_chunk_size(bytes: [u8], hit: Size) -> Size {
  require min(min_chunk_size, bytes.size) <= hit <= bytes.size
  claim min(min_chunk_size, bytes.size) <= result <= min(max_chunk_size, bytes.size)

  if bytes.size < max_chunk_size { return hit }
  is_repetitive =
    hits_repeat(bytes[..min_chunk_size]) or (hit > max_stretch and not is_blank(bytes))
  if is_repetitive { repetitive_chunk_size(bytes) } else { min(hit, max_chunk_size) }
}

// Whether a cut at the largest size would be next to a long run of one byte. Such a run is the same
// wherever it's cut, so it shares well as it is.
fn is_blank(bytes: [u8]) -> Bool {
  around_cut = bytes[max_chunk_size - blank_size..max_chunk_size + blank_size]
  around_cut.chunks(blank_size).any(side => side.all(byte => byte == side[0]))
}

// Whether the bytes from one hit to the next ever come twice. Cutting at such hits would count off
// the same number of rows each time, and one more row would move every cut after it.
fn hits_repeat(bytes: [u8]) -> Bool {
  var seen = Set<List<u8>>(), start = next_hit(bytes, window_size)
  while start < bytes.size {
    end = next_hit(bytes, start + 1)
    if end < bytes.size and not seen.add(copy bytes[start..end]) { return true }
    start = end
  }

  false
}

// Cuts just before the wide window with the least hash, or the last such if they tie. Unlike a
// pattern, there always is one, and chunks that start in different places soon agree on it.
fn repetitive_chunk_size(bytes: [u8]) -> Size {
  require bytes.size >= max_repetitive_size + wide_window_size
  claim min_chunk_size <= result <= max_repetitive_size

  var hash: u64 = 0
  for byte in bytes[min_chunk_size..min_chunk_size + wide_window_size] {
    hash = hash *% wide_multiplier +% gear[byte]
  }

  var least = hash, size = min_chunk_size
  for at in min_chunk_size..max_repetitive_size {
    change = gear[bytes[at + wide_window_size]] -% gear[bytes[at]] *% leaving_multiplier
    hash = hash *% wide_multiplier +% change
    if hash <= least { (least, size) = (hash, at + 1) }
  }

  size
}

// What a byte's value has been multiplied by as it leaves the wide window.
const leaving_multiplier = wide_power()

fn wide_power() -> u64 {
  var power: u64 = 1
  for _ in 0..wide_window_size { power = power *% wide_multiplier }
  power
}

// Removes the chunks from the front of `pending`, and returns them. Unless the stream `has_ended`,
// this leaves the bytes whose boundary might depend on what comes next, so the chunks are the same
// however the stream is delivered.
pub fn take_chunks(edit pending: List<u8>, has_ended: Bool) -> List<List<u8>> {
  // No byte is lost, repeated or moved.
  claim result.flat_map(chunk => chunk) + pending == old pending
  claim every chunk in result { 1 <= chunk.size <= max_chunk_size }
  claim if has_ended { pending.is_empty() } else { pending.size <= max_stretch }

  needed = if has_ended { 1 } else { max_chunk_size }
  var chunks = List<List<u8>>(), start = 0, hit = 0
  while pending.size - start >= needed {
    if hit < start + min_chunk_size { hit = next_hit(pending, start + min_chunk_size) }
    if not has_ended and hit == pending.size and hit - start <= max_stretch { break }
    end = start + first_chunk_size(pending[start..], hit - start)
    chunks.push(copy pending[start..end])
    start = end
  }

  pending.remove_range(0, start)
  chunks
}
