// Cuts a stream of bytes wherever a rolling checksum of the last 64 bytes hits a pattern. A
// boundary depends only on the bytes that follow the one before, so an edit disturbs only the
// chunks near it.
//
// Repetitive content has so few distinct windows that it may never hit the pattern, or hit it all
// the time. That's cut by a hash of a much wider window. `choose_cut` says which content is which.
//
// Changing a constant here loses no data, but new uploads then share little with older ones.
import random

pub const min_chunk_size = 4 << 10
pub const max_chunk_size = 128 << 10

// The checksum is a Gear hash. Each byte shifts it left by one bit, so it forgets a byte 64 later.
const window_size = 64
const gear: List<u64> = gear_table()

// The pattern is 14 zero bits, which come every 16 KiB on average. They're the top ones, since only
// those depend on the whole window.
const pattern_bits = 14

// A chunk's *stretch* runs from its start to the first hit that's `min_chunk_size` or more in, or
// to the end of the bytes if there's none. Ordinary content can have a stretch as long as this.
const max_stretch = 256 << 10

// A run of one byte is blank if it's this long.
const blank_size = 64 << 10

// The wide window has to span a few rows, or each row would have the same least hash.
const wide_window_size = 32 << 10
const max_repetitive_size = 64 << 10
const wide_multiplier: u64 = 5  // A small one needs no multiply instruction.

fn gear_table() -> List<u64> {
  var rng = random.new(1)
  List.filled_by(256, _ => rng.next())
}

// Returns the first offset from `least` on that ends a window which hits the pattern.
fn next_hit(bytes: [u8], least: Size) -> Size? {
  require least >= window_size
  claim if result is some(end) { least <= end <= bytes.size }

  var checksum: u64 = 0
  for at in least - window_size..bytes.size {
    checksum = (checksum <<% 1) +% gear[bytes[at]]
    end = at + 1
    if end >= least and checksum >> (64 - pattern_bits) == 0 { return end }
  }

  none
}

type Cut = at_stretch_end | at_largest_size | by_wide_hash

// Says how to cut the chunk that `bytes` begins with, given the length of its stretch.
fn choose_cut(bytes: [u8], stretch: Size) -> Cut {
  require stretch <= bytes.size

  // The last bytes of a file are never repetitive, since they're too few to matter.
  if bytes.size < max_chunk_size { return :at_stretch_end }

  // Repetitive content that hits all the time, going by the hits that come too soon for a cut.
  if hits_repeat(bytes[..min_chunk_size - 1]) { return :by_wide_hash }

  // Ordinary content.
  if stretch <= max_chunk_size { return :at_stretch_end }

  // Ordinary content that seldom hits. An edit moves this cut, but only until the stretch ends.
  if stretch <= max_stretch { return :at_largest_size }

  // A blank run is the same wherever it's cut, so it shares well as it is.
  if is_blank_at_largest_size(bytes) { return :at_largest_size }

  // Repetitive content that never hits.
  :by_wide_hash
}

fn first_chunk_size(bytes: [u8], stretch: Size) -> Size {
  require min(min_chunk_size, bytes.size) <= stretch <= bytes.size
  claim min(min_chunk_size, bytes.size) <= result <= min(max_chunk_size, bytes.size)

  match choose_cut(bytes, stretch) {
    :at_stretch_end => stretch
    :at_largest_size => max_chunk_size
    :by_wide_hash => repetitive_chunk_size(bytes)
  }
}

// Whether a blank run ends or begins where the largest chunk would end. That takes 192 KiB of
// bytes. It's only asked about a stretch that's longer than `max_stretch`, which has more than
// that.
fn is_blank_at_largest_size(bytes: [u8]) -> Bool {
  require bytes.size >= max_chunk_size + blank_size

  around_cut = bytes[max_chunk_size - blank_size..max_chunk_size + blank_size]
  around_cut.chunks(blank_size).any(side => side.all(byte => byte == side[0]))
}

// Whether the bytes from one hit to the next ever come twice. Cutting at such hits would count off
// the same number of rows each time, and one more row would move every cut after it.
fn hits_repeat(bytes: [u8]) -> Bool {
  var start = next_hit(bytes, window_size) else return false
  var seen = Set<List<u8>>()
  while next_hit(bytes, start + 1) is some(end) {
    if not seen.add(copy bytes[start..end]) { return true }
    start = end
  }

  false
}

// Cuts just before the wide window with the least hash, or the last such if they tie. Unlike a
// pattern, there always is one, and chunks that start in different places soon agree on it.
fn repetitive_chunk_size(bytes: [u8]) -> Size {
  require bytes.size >= max_repetitive_size + wide_window_size
  claim min_chunk_size <= result <= max_repetitive_size

  var hash: u64 = 0
  for byte in bytes[min_chunk_size..min_chunk_size + wide_window_size] {
    hash = hash *% wide_multiplier +% gear[byte]
  }

  var least = hash, size = min_chunk_size
  for at in min_chunk_size..max_repetitive_size {
    change = gear[bytes[at + wide_window_size]] -% gear[bytes[at]] *% leaving_multiplier
    hash = hash *% wide_multiplier +% change
    if hash <= least { (least, size) = (hash, at + 1) }
  }

  size
}

// What a byte's value has been multiplied by as it leaves the wide window.
const leaving_multiplier = wide_power()

fn wide_power() -> u64 {
  var power: u64 = 1
  for _ in 0..wide_window_size { power = power *% wide_multiplier }
  power
}

// Removes the chunks from the front of `pending`, and returns them. Unless the stream `has_ended`,
// this leaves the bytes whose boundary might depend on what comes next, so the chunks are the same
// however the stream is delivered.
pub fn take_chunks(edit pending: List<u8>, has_ended: Bool) -> List<List<u8>> {
  // No byte is lost, repeated or moved.
  claim result.flat_map(chunk => chunk) + pending == old pending
  claim every chunk in result { 1 <= chunk.size <= max_chunk_size }
  claim if has_ended { pending.is_empty() } else { pending.size <= max_stretch }

  // With fewer bytes than this, `choose_cut` would take them for the last of the file.
  needed = if has_ended { 1 } else { max_chunk_size }
  var chunks = List<List<u8>>(), start = 0, stretch_end = 0
  while pending.size - start >= needed {
    // A long stretch has several chunks. It had no hit before its end, so a new search from inside
    // it would only find that end again, unless that's now too near to cut at.
    if stretch_end < start + min_chunk_size {
      stretch_end = next_hit(pending, start + min_chunk_size) else pending.size
    }

    // A stretch that reaches the end of `pending` may go on, so wait for the rest. Once it's past
    // `max_stretch` there's no need, since `choose_cut` treats all such stretches alike.
    stretch = stretch_end - start
    may_go_on = not has_ended and stretch_end == pending.size
    if may_go_on and stretch <= max_stretch { break }

    end = start + first_chunk_size(pending[start..], stretch)
    chunks.push(copy pending[start..end])
    start = end
  }

  pending.remove_range(0, start)
  chunks
}
