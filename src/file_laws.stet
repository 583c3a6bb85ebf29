// What's always true of the stored files. A new store is valid, and `State.rules` has every route
// and job prove that it stays so. The other parts' claims rest on that.
part of files

pub spec fn Files.is_valid(self) -> Bool {
  @chunks.is_valid() and @has_each_id_in_one_table() and @counts_every_use()
}

pub proof fn new_store_is_valid() {
  claim Files().is_valid()

  chunks.new_chunks_have_no_bytes(id_limit)
}

// Whether `id` is one of this team's uploads, files or discarded files.
spec fn Files.is_owner(self, team: Str, id: Str) -> Bool {
  @owner_of(id) is some(owner) and owner == team
}

spec fn Files.owner_of(self, id: Str) -> Text? {
  @uploads.row(id)?.team else @finished.row(id)?.team else @trash.row(id)?.team
}

// No id is in two tables, and each piece's is in one.
spec fn Files.has_each_id_in_one_table(self) -> Bool {
  (every id: Text {
    Int(@uploads.row(id) is not none)
        + Int(@finished.row(id) is not none)
        + Int(@trash.row(id) is not none)
      <= 1
  }) and every key: PieceKey { @pieces.row(key) is none or @owner_of(key.0) is not none }
}

// A chunk has one use for each piece that names it, which is credited to that piece's team.
spec fn Files.counts_every_use(self) -> Bool {
  (every chunk: ChunkId { @chunks.uses_of(chunk) == @pieces_with(chunk) })
    and every chunk: ChunkId {
      every team: Text {
        @chunks.uses_by(team, chunk) == @team_pieces_with(team, chunk)
      }
    }
}

spec fn Files.pieces_with(self, chunk: ChunkId) -> Int {
  @pieces.entries().count(piece => piece.1 == chunk)
}

spec fn Files.team_pieces_with(self, team: Str, chunk: ChunkId) -> Int {
  @pieces.entries().count(piece => piece.1 == chunk and @is_owner(team, piece.0.0))
}

spec fn Files.has_all_pieces_but(self, removed: [Piece], before: Files) -> Bool {
  every key: PieceKey {
    @pieces.row(key)
      == if removed.any(piece => piece.0 == key) { none } else { before.pieces.row(key) }
  }
}

proof fn team_uses_are_uses(files: Files) {
  claim every chunk: ChunkId {
    every team: Text {
      0 <= files.team_pieces_with(team, chunk) <= files.pieces_with(chunk)
    }
  }
}

// Moving an id from one table to another changes no count.
proof fn same_pieces_stay_valid(before: Files, after: Files) {
  require identical(after.pieces, before.pieces), identical(after.chunks, before.chunks)
  claim if before.is_valid() and after.has_each_id_in_one_table() and every key: PieceKey {
    before.pieces.row(key) is none or after.owner_of(key.0) == before.owner_of(key.0)
  } {
    after.is_valid()
  }
}

// Whether the two differ only in their pieces, chunks and padding, and in what's left to be swept.
pub spec fn Files.lists_same_files_as(self, other: Files) -> Bool {
  identical(@uploads, other.uploads)
    and identical(@running, other.running)
    and identical(@finished, other.finished)
    and identical(@retention, other.retention)
}
