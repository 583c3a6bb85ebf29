import codec

fn noise(seed: Int, size: Size) -> List<u8> {
  var rng = random.new(seed)
  rng.bytes(size)
}

// Cuts `bytes` as it arrives in parts of `part_size`.
fn chunks_of(bytes: [u8], part_size: Int = 1 << 30) -> List<List<u8>> {
  var pending = List<u8>(), chunks = List<List<u8>>()
  for part in bytes.chunks(part_size) {
    pending.extend(part)
    chunks.append(take_chunks(edit pending, has_ended: false))
  }

  chunks + take_chunks(edit pending, has_ended: true)
}

// The plain version, which works out each window's checksum from nothing. It's for content that
// isn't repetitive.
fn plain_sizes(bytes: [u8]) -> List<Int> {
  var sizes = List<Int>(), start = 0
  for end in 1..=bytes.size {
    var is_boundary = end == bytes.size or end - start == 131_072
    if end - start >= 4096 {
      var checksum: u64 = 0
      for age in 0..64 { checksum = checksum +% (gear[bytes[end - 1 - age]] <<% age) }
      if checksum < 1 << 50 { is_boundary = true }
    }

    if is_boundary {
      sizes.push(end - start)
      start = end
    }
  }

  sizes
}

fn export_rows(count: Int) -> List<u8> {
  var rows = ""
  for id in 0..count {
    rows.add("{id},customer {id % 977},2027-01-05,{id * 37 % 1000}.00\n")
  }

  rows.into_bytes()
}

test "cuts where the plain version does, however the bytes arrive" {
  bytes = each(noise(1, 300_000), export_rows(8000), List.filled(300_000, u8(0)))
  chunks = chunks_of(bytes, each(1000, 131_072, 1 << 30))
  expect chunks.map(chunk => Int(chunk.size)) == plain_sizes(bytes)
  expect chunks.flat_map(chunk => chunk) == bytes
}

test "a file of up to the least size is one chunk, and an empty one has none" {
  expect chunks_of([]).is_empty()
  bytes = noise(2, each(1, 63, 64, 4095, 4096))
  expect chunks_of(bytes) == [bytes]
}

test "an insertion or a removal disturbs only nearby chunks" {
  original = each(noise(3, 1_000_000), export_rows(30_000))
  at = each(0, 5000, 500_000, 999_000)
  inserted = concat([original[..at], "a new row\n", original[at..]])
  removed = concat([original[..at], original[at + 100..]])
  known = Set.of(chunks_of(original))
  expect known.size >= 35
  for edited in [inserted, removed] {
    expect 1 <= chunks_of(edited).count(chunk => not known.has(chunk)) <= 2
  }
}

// Any window that ends with these bytes hits the pattern.
fn hit_bytes() -> List<u8> {
  bytes = noise(1, 50_000)
  end = plain_sizes(bytes)[0]
  copy bytes[end - 64..end]
}

type Shape = few_rows | grouped_rows | rows_that_hit | zeros_and_ones | numbered_zeros_and_ones

// The number of distinct rows, or of a table's columns in hundreds.
type Variety = Int where 1 <= it <= 40

// Returns the rows of a repetitive export of about `size` bytes.
fn repetitive_rows(shape: Shape, variety: Variety, seed: Int, size: Size) -> List<List<u8>> {
  var rng = random.new(seed)
  if shape is :zeros_and_ones | :numbered_zeros_and_ones {
    width = 100 * variety
    return List.filled_by(size / (2 * width), number => {
      id = if shape is :zeros_and_ones { "" } else { "{number}," }
      column = rng.below(width)
      concat([id, "0,".repeat(column), "1", ",0".repeat(width - 1 - column), "\n"])
    })
  }

  ending = if shape is :rows_that_hit { hit_bytes() } else { copy ",shipped".bytes }
  length = rng.between(2, 40)
  distinct = List.filled_by(variety, _ => concat([codec.hex(rng.bytes(length)), ending, "\n"]))
  rows = List.filled_by(size / distinct[0].size, _ => copy distinct[rng.below(variety)])
  if shape is :grouped_rows { rows.sorted() } else { rows }
}

test "inserting or removing a row of a repetitive export adds at most 500,000 bytes" (
  variety: Variety,
  seed: u16,
) {
  set_time_limit(120s)
  rows = repetitive_rows(each(Shape.all), variety, seed, 1_000_000)
  known = Set.of(chunks_of(rows.flat_map(row => row)))

  // Most of the export comes after the edit.
  at = seed % (rows.size / 3)
  for edited in [rows[..at + 1] + rows[at..], rows[..at] + rows[at + 1..]] {
    added = Set.of(chunks_of(edited.flat_map(row => row))).difference(known)
    expect added.keys().sum(chunk => Int(chunk.size)) <= 500_000
  }
}

test "a repetitive export is cut alike, however its bytes arrive" {
  rows = repetitive_rows(each(Shape.all), 6, 1, 600_000).flat_map(row => row)
  bytes = concat([rows, noise(6, 50_000), rows[..each(100_000, max_stretch + 1)]])
  expect chunks_of(bytes, each(20_000, 131_072)) == chunks_of(bytes)
}

// These share well as they are, and other cuts wouldn't share with the files that are stored.
test "a short repetitive stretch, a blank one and numbered rows that all hit keep their cuts" {
  hit = hit_bytes()
  middle = each(
    repetitive_rows(:zeros_and_ones, 10, 1, 200_000).flat_map(row => row),
    List.filled(600_000, u8(' ')),
    repetitive_rows(:zeros_and_ones, 10, 1, 80_000).flat_map(row => row)
      + List.filled(600_000, u8(0)),
    List.filled_by(3000, number => concat(["{number},", hit])).flat_map(row => row),
  )

  bytes = concat([noise(4, 50_000), middle, noise(5, 150_000)])
  expect chunks_of(bytes).map(chunk => Int(chunk.size)) == plain_sizes(bytes)
}

// If this changes, new uploads stop sharing chunks with the ones that are already stored.
test "the boundaries stay where they have been" {
  expect chunks_of(export_rows(3000)).map(chunk => chunk.size)
    == [37365, 7510, 17545, 19935, 10549, 13247]
}

test "so do the boundaries of a repetitive export" {
  bytes = repetitive_rows(:zeros_and_ones, 10, 1, 400_000).flat_map(row => row)
  expect chunks_of(bytes).map(chunk => chunk.size) == [36128, 64671, 41156, 131072, 126973]
}

// Returns `size` bytes with no blank run, of which only the last window hits the pattern.
fn stretch_of(size: Size) -> List<u8> {
  concat(["0,".repeat(size).bytes[..size - 64], hit_bytes()])
}

fn first_size(bytes: [u8]) -> Int { chunks_of(concat([bytes, noise(7, 300_000)]))[0].size }

test "so do the boundaries on each side of every limit" {
  expect [131_071, 131_073, 262_144, 262_145].map(size => first_size(stretch_of(size)))
    == [131_071, 131_072, 131_072, 65_535]

  // Two equal rows, the second of which ends just before the least size, or at it.
  row = stretch_of(1000)
  expect [4095, 4096].map(end => first_size(concat([stretch_of(end - 2000), row, row])))
    == [25_058, 4096]

  // A blank run that ends or begins at the largest size, or misses it by a byte.
  expect [65_535, 65_536, 131_072, 131_073].map(start => {
    first_size(concat(["0,".repeat(start).bytes[..start], " ".repeat(65_536), stretch_of(300_000)]))
  }) == [48_727, 131_072, 131_072, 65_535]
}
