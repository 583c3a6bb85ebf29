// Finding a team's files, and reading their bytes.
part of files

// Returns the file that was uploaded with this key, and its id.
pub fn Files.find_retried(self, team: Str, retry_key: RetryKey?) -> (Text, File)? {
  claim if result is some((_, file)) { file.team == team and file.label.retry_key == retry_key }

  (user_id, key) = try retry_key
  @finished.find(it => it.retry_key, (team, user_id, key))
}

// Returns a page of a team's files, oldest first.
pub fn Files.page(self, team: Str, cursor: Str, limit: Int) -> store.Page<(Text, File)> {
  claim if succeeds {
    every (id, file) in result.items { file.team == team and @get(id) == some(file) }
  }

  rows = @finished.all_by(it => it.age).under(team)

  // This reads no row. A proof only learns which rows an index's range has from a call such as
  // `keys`, and not from `page`.
  _ = rows.limit(0).keys()
  rows.page(cursor, limit, (id, file) => (id, file))
}

// Returns the bytes of a file's next `max_pieces` pieces. The first part is at offset 0, and each
// other begins where the one before it ended.
pub fn Files.read_part(self, id: Str, offset: Size, max_pieces: BatchSize) -> List<u8> {
  // These are the bytes that were uploaded there.
  claim every body: List<u8> {
    if @matches(id, body) and offset <= body.size { appears_at(body, result, offset) }
  }

  // So a reader that starts at 0 gets to the end of the file, and no further.
  claim if @is_whole() and @is_boundary(id, offset) {
    @is_boundary(id, offset + result.size) and (result.size > 0 or @size_of(id) == some(offset))
  }

  var part = List<u8>()
  batch = @next_pieces(id, offset, max_pieces)
  for at, ((_, start), chunk) in batch {
    invariant every body: List<u8> {
      if @matches(id, body) and offset <= body.size { appears_at(body, part, offset) }
    }

    invariant @ends_at(batch[..at], id, offset, offset + part.size)

    // The claims above say nothing of a call that panics, so this shows that it won't here.
    prove if @is_whole() and @is_boundary(id, offset) { start == offset + part.size } by {
      pieces_follow(self, batch, at, id, offset, offset + part.size)
    }

    if start != offset + part.size { panic("a file's pieces follow one another") }
    bytes = @chunks.bytes_of(chunk)
    prove @piece_at(id, start) == some(bytes)
    part.extend(bytes)
  }

  proof piece_ends_at_boundary(self, id, batch.last()?.0.1 else offset)
  part
}

fn Files.next_pieces(self, id: Str, offset: Size, max_pieces: BatchSize) -> List<Piece> {
  claim @are_next_pieces(result, id, offset)

  @pieces.all().under(id).from((id, offset)).limit(max_pieces).to_list()
}
