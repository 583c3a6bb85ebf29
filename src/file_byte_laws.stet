// What it means for a file to come back whole. Take any `body`: if an upload is given its bytes in
// order, then its pieces match `body`, no later change disturbs them, and reading gives them back.
part of files

// The size of an upload so far, or of a file.
pub spec fn Files.size_of(self, id: Str) -> Size? {
  @uploads.row(id)?.size else @finished.row(id)?.size
}

// The bytes of the piece that begins at `offset`.
spec fn Files.piece_at(self, id: Str, offset: Int) -> List<u8>? {
  if 0 <= offset <= Int.max_value() and @pieces.row((id, offset)) is some(chunk) {
    @chunks.bytes_at(chunk)
  } else {
    none
  }
}

// Whether each of the pieces has the bytes that `body` has there.
pub spec fn Files.matches(self, id: Str, body: [u8]) -> Bool {
  every offset: Int {
    if @piece_at(id, offset) is some(bytes) { appears_at(body, bytes, offset) }
  }
}

// Whether the pieces run from 0 to `size`, with no gap and no overlap.
spec fn Files.covers(self, id: Str, size: Int) -> Bool {
  opaque
  (size == 0 or @piece_at(id, 0) is not none) and every offset: Int {
    if @piece_at(id, offset) is some(bytes) {
      bytes.size > 0
        and offset + bytes.size <= size
        and (offset + bytes.size == size or @piece_at(id, offset + bytes.size) is not none)
        and every later: Int {
          later <= offset or @piece_at(id, later) is none or later >= offset + bytes.size
        }
    }
  }
}

// Whether the pieces of each upload and file cover exactly its size.
pub spec fn Files.is_whole(self) -> Bool {
  @is_valid() and every id: Text {
    if @size_of(id) is some(size) { @covers(id, size) }
  }
}

pub proof fn new_store_is_whole() {
  claim Files().is_whole()

  new_store_is_valid()
}

// Whether a piece of a finished file begins at `offset`, or the file ends there.
pub spec fn Files.is_boundary(self, id: Str, offset: Int) -> Bool {
  @finished.row(id) is some(file) and (offset == file.size or @piece_at(id, offset) is not none)
}

// Whether each upload and file that's still here has the bytes that it had in `before`. Only an
// upload may have more.
pub spec fn Files.keeps_bytes_of(self, before: Files) -> Bool {
  every id: Text {
    @size_of(id) is none or every offset: Int {
      @piece_at(id, offset) == before.piece_at(id, offset)
        or (before.piece_at(id, offset) is none and before.finished.row(id) is none)
    }
  }
}

// So a file goes on matching what was uploaded, whatever anyone else uploads or deletes.
pub proof fn file_still_matches(before: Files, after: Files, id: Str, body: [u8]) {
  require after.keeps_bytes_of(before),
    before.finished.row(id) is not none,
    after.finished.row(id) is not none
  claim if before.matches(id, body) { after.matches(id, body) }
}

spec fn Files.has_same_pieces(self, id: Str, before: Files) -> Bool {
  every offset: Int { @piece_at(id, offset) == before.piece_at(id, offset) }
}

spec fn Files.changed_only(self, id: Str, before: Files) -> Bool {
  every other: Text { other == id or @has_same_pieces(other, before) }
}

spec fn joined(contents: [Content]) -> [u8] { contents.flat_map(content => content.bytes) }

spec fn total_size(contents: [Content]) -> Int { contents.sum(content => content.bytes.size) }

spec fn Files.has_piece(self, id: Str, offset: Int, bytes: [u8]) -> Bool {
  Int.min_value() <= offset <= Int.max_value()
    and @pieces.row((id, offset)) is some(chunk_id)
    and @chunks.holds(chunk_id, bytes)
}

proof fn same_pieces_cover(before: Files, after: Files, id: Str, size: Int) {
  claim if after.has_same_pieces(id, before) and before.covers(id, size) { after.covers(id, size) }
}

// A change keeps the store whole if it covers `id`, and leaves every other upload and file alone.
proof fn others_stay_whole(before: Files, after: Files, id: Str) {
  claim if before.is_whole()
      and after.is_valid()
      and after.changed_only(id, before)
      and (every other: Text { other == id or after.size_of(other) == before.size_of(other) })
      and (if after.size_of(id) is some(size) { after.covers(id, size) }) {
    after.is_whole()
  }
}

// So does one that leaves every upload and file alone.
proof fn same_bytes_stay_whole(before: Files, after: Files) {
  claim if before.is_whole() and after.is_valid() and every id: Text {
    after.has_same_pieces(id, before) and after.size_of(id) == before.size_of(id)
  } {
    after.is_whole()
  }
}

proof fn next_piece_covers(before: Files, after: Files, id: Str, size: Size, bytes: [u8]) {
  claim if before.covers(id, size)
      and bytes.size > 0
      and after.piece_at(id, size) is some(added)
      and added == bytes
      and every offset: Int {
        offset == size or after.piece_at(id, offset) == before.piece_at(id, offset)
      } {
    after.covers(id, size + bytes.size)
  }
}

// In a valid store, every piece has its bytes.
proof fn pieces_have_chunks(files: Files) {
  claim if files.is_valid() {
    every key: PieceKey {
      if files.pieces.row(key) is some(chunk) { files.chunks.bytes_at(chunk) is not none }
    }
  }
}

proof fn piece_ends_at_boundary(files: Files, id: Str, offset: Int) {
  claim if files.is_whole()
      and files.finished.row(id) is not none
      and files.piece_at(id, offset) is some(bytes) {
    bytes.size > 0
      and files.is_boundary(id, offset + bytes.size)
      and files.size_of(id) is some(size)
      and offset + bytes.size <= size
      and every later: Int {
        later <= offset or files.piece_at(id, later) is none or later >= offset + bytes.size
      }
  }
}

proof fn joined_has_each(contents: [Content], at: Int, start: Int) {
  require 0 <= at < contents.size
  claim every body: List<u8> {
    if appears_at(body, joined(contents), start) {
      appears_at(body, contents[at].bytes, start + total_size(contents[..at]))
    }
  }

  prove joined(contents[..at]).size == total_size(contents[..at])
  prove contents == contents[..at] + [contents[at]] + contents[at + 1..]
  prove joined(contents) == joined(contents[..at]) + contents[at].bytes + joined(contents[at + 1..])
}

// Whether `batch` is the first few of a file's pieces from `offset` on, in order and with none left
// out.
spec fn Files.are_next_pieces(self, batch: [Piece], id: Str, offset: Int) -> Bool {
  opaque
  (every (key, chunk) in batch {
    key.0 == id and key.1 >= offset and @pieces.row(key) == some(chunk)
  })
    and (every j in 0..batch.size {
      every i in 0..j { batch[i].0.1 < batch[j].0.1 }
    })
    and every start: Int {
      if start >= offset and @pieces.row((id, start)) is some(chunk) {
        batch.last() is some(last) and (start > last.0.1 or batch.has(((id, start), chunk)))
      }
    }
}

// Whether `end` is where the last of these pieces ends, or `offset` if there are none.
spec fn Files.ends_at(self, batch: [Piece], id: Str, offset: Int, end: Int) -> Bool {
  ((_, start), _) = batch.last() else return end == offset
  @piece_at(id, start) is some(bytes) and end == start + bytes.size
}

proof fn pieces_follow(files: Files, batch: [Piece], at: Int, id: Str, offset: Size, end: Int) {
  require 0 <= at < batch.size,
    files.are_next_pieces(batch, id, offset),
    files.ends_at(batch[..at], id, offset, end)
  claim if files.is_whole() and files.is_boundary(id, offset) { batch[at].0.1 == end }

  if files.is_whole() and files.is_boundary(id, offset) {
    prove files.piece_at(id, batch[at].0.1) is not none
    if at > 0 { piece_ends_at_boundary(files, id, batch[at - 1].0.1) }
    prove end <= batch[at].0.1
    prove files.piece_at(id, end) is not none
  }
}

// Pins, rules, places and alarms have no bearing on whether the store is whole.
proof fn same_files_stay_whole(before: Files, after: Files) {
  require identical(after.pieces, before.pieces), identical(after.chunks, before.chunks)
  require identical(after.uploads, before.uploads),
    identical(after.finished, before.finished),
    identical(after.trash, before.trash)
  claim if before.is_whole() { after.is_whole() and after.keeps_bytes_of(before) }

  same_pieces_stay_valid(before, after)
}
