// What deleting files frees, in terms of the files alone. A prediction and a deletion are each
// proved to agree with `needed_bytes`, which is what the store holds once the trash is swept.
part of files

// The total size of the distinct chunks that some running upload or file needs.
pub spec fn Files.needed_bytes(self) -> Int { @needed_without([]) }

// The same, if the files in `gone` are left out.
pub spec fn Files.needed_without(self, gone: [Text]) -> Int { @needed_below(gone, id_limit) }

spec fn Files.needed_below(self, gone: [Text], limit: Int) -> Int {
  if limit <= 0 { return 0 }
  id = limit - 1
  @needed_below(gone, id) + if @pieces_needing(id, gone) > 0 { @chunks.size_at(id) } else { 0 }
}

spec fn Files.pieces_needing(self, chunk: Int, gone: [Text]) -> Int {
  @pieces.entries().count(piece => piece.1 == chunk and @is_kept(piece.0.0, gone))
}

spec fn Files.is_kept(self, id: Str, gone: [Text]) -> Bool {
  not @is_discarded(id) and not gone.has(id)
}

// Whether `id` is in the trash, or is an upload that was cut off.
spec fn Files.is_discarded(self, id: Str) -> Bool {
  @trash.row(id) is not none or (@uploads.row(id) is not none and @running.row(id) is none)
}

spec fn Files.is_deletable(self, id: Str) -> Bool {
  @finished.row(id) is not none and @retention.pins.row(id) is none
}

// Whether this is `before` with these files, and no others, moved to the trash.
spec fn Files.has_trashed(self, ids: [Text], before: Files) -> Bool {
  identical(@pieces, before.pieces)
    and identical(@chunks, before.chunks)
    and identical(@uploads, before.uploads)
    and identical(@running, before.running)
    and every id: Text {
      if ids.has(id) {
        @finished.row(id) is none and @trash.row(id) is not none
      } else {
        @finished.row(id) == before.finished.row(id) and @trash.row(id) == before.trash.row(id)
      }
    }
}

// The number of pieces of these files that name the chunk.
spec fn Files.pieces_among(self, ids: [Text], chunk: ChunkId) -> Int {
  @pieces.entries().count(piece => piece.1 == chunk and ids.has(piece.0.0))
}

// Whether `released` has the chunk of each piece that's discarded or in `gone`, and no more.
spec fn Files.are_unneeded_uses(self, released: [ChunkId], gone: [Text]) -> Bool {
  every chunk: ChunkId {
    times(released, chunk) == @pieces_with(chunk) - @pieces_needing(chunk, gone)
  }
}

// Once all that was discarded has been swept, the chunks that are stored are just those that are
// needed.
pub proof fn swept_store_holds_what_is_needed(files: Files) {
  require files.is_valid(), every id: Text { not files.is_discarded(id) }
  claim files.chunks.total_bytes() == files.needed_bytes()
  claim files.held_bytes() == files.needed_bytes()

  prove every chunk: ChunkId { files.pieces_with(chunk) == files.pieces_needing(chunk, []) }

  // With no trash there's nothing to release, and releasing nothing leaves every chunk.
  release_leaves_what_is_needed(files, [], [], id_limit)
}

proof fn release_leaves_what_is_needed(
  files: Files,
  released: [ChunkId],
  gone: [Text],
  limit: Int,
) {
  require limit <= id_limit
  claim if files.is_valid() and files.are_unneeded_uses(released, gone) {
    files.chunks.bytes_below(limit) - files.chunks.freed_below(released, limit)
      == files.needed_below(gone, limit)
  }

  if limit > 0 {
    release_leaves_what_is_needed(files, released, gone, limit - 1)
  }
}

// Two stores that need the same chunks need the same space.
proof fn same_needs(a: Files, gone_a: [Text], b: Files, gone_b: [Text], limit: Int) {
  require limit <= id_limit
  claim if every chunk: ChunkId {
    a.pieces_needing(chunk, gone_a) == b.pieces_needing(chunk, gone_b)
      and (b.pieces_needing(chunk, gone_b) <= 0
        or a.chunks.size_at(chunk) == b.chunks.size_at(chunk))
  } {
    a.needed_below(gone_a, limit) == b.needed_below(gone_b, limit)
  }

  if limit > 0 { same_needs(a, gone_a, b, gone_b, limit - 1) }
}

// Pieces whose files are trashed in `after`, and were listed as gone in `before`, count the same.
proof fn trashed_is_gone(before: Files, gone: [Text], after: Files) {
  require identical(after.pieces, before.pieces), identical(after.chunks, before.chunks)
  require every key: PieceKey {
    before.pieces.row(key) is none or after.is_kept(key.0, []) == before.is_kept(key.0, gone)
  }

  claim after.needed_bytes() == before.needed_without(gone)

  same_needs(before, gone, after, [], id_limit)
}

// A walk that gives each of a file's pieces once, in order, gives the table's own list of them.
proof fn walk_is_complete(files: Files, id: Str, seen: [Piece]) {
  require every (key, chunk) in seen { key.0 == id and files.pieces.row(key) == some(chunk) }
  require every j in 0..seen.size {
    every i in 0..j { seen[i].0.1 < seen[j].0.1 }
  }

  require every offset: Int {
    if files.pieces.row((id, offset)) is some(chunk) { seen.has(((id, offset), chunk)) }
  }

  claim seen == files.pieces_of(id)

  filter_is(files.pieces.entries(), piece => piece.0.0 == id)
  same_members_sorted(seen, files.pieces_of(id), (a, b) => a.0 < b.0)
}

spec fn Files.pieces_of(self, id: Str) -> [Piece] {
  @pieces.entries().filter(piece => piece.0.0 == id)
}

proof fn one_more_file(files: Files, ids: [Text], at: Int) {
  require 0 <= at < ids.size, ids.all_distinct(id => id)
  claim every chunk: ChunkId {
    files.pieces_among(ids[..at + 1], chunk)
      == files.pieces_among(ids[..at], chunk)
        + times(files.pieces_of(ids[at]).map(piece => piece.1), chunk)
  }

  prove not ids[..at].has(ids[at])
}

// A piece is needed, discarded or in the group, and never two of those.
proof fn pieces_add_up(files: Files, trashed: [Text], gone: [Text]) {
  require every id: Text { trashed.has(id) == files.is_discarded(id) }
  require every id in gone { not files.is_discarded(id) }
  claim every chunk: ChunkId {
    files.pieces_with(chunk)
      == files.pieces_needing(chunk, gone)
        + files.pieces_among(trashed, chunk)
        + files.pieces_among(gone, chunk)
  }
}
