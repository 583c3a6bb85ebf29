// What it means to free chunks. `Chunks.release` and `Chunks.predict_release` are each proved to
// agree with `freed_by`, and the lemmas here show that batches and their order make no difference.
part of chunks

// Every ChunkId is below this.
pub const id_limit = (1 << 56) + 1

pub spec fn times(ids: [ChunkId], id: Int) -> Int { ids.count(each_id => each_id == id) }

pub spec fn Chunks.size_at(self, id: Int) -> Int {
  if 0 <= id < id_limit and @contents.row(id) is some(bytes) { bytes.size } else { 0 }
}

pub spec fn Chunks.bytes_below(self, limit: Int) -> Int {
  if limit <= 0 { 0 } else { @bytes_below(limit - 1) + @size_at(limit - 1) }
}

// The number of bytes that all the chunks really have.
pub spec fn Chunks.total_bytes(self) -> Int { @bytes_below(id_limit) }

// A chunk is freed by a list of releases that covers all of its uses.
spec fn Chunks.is_freed(self, ids: [ChunkId], id: ChunkId) -> Bool {
  @records.row(id) is some(chunk) and times(ids, id) > 0 and times(ids, id) >= chunk.uses
}

spec fn Chunks.freed_at(self, ids: [ChunkId], id: Int) -> Int {
  if 0 <= id < id_limit and @is_freed(ids, id) { @records.row(id)?.size else 0 } else { 0 }
}

pub spec fn Chunks.freed_below(self, ids: [ChunkId], limit: Int) -> Int {
  if limit <= 0 { 0 } else { @freed_below(ids, limit - 1) + @freed_at(ids, limit - 1) }
}

// The total size of the chunks that are freed by releasing one use for each item of `ids`.
pub spec fn Chunks.freed_by(self, ids: [ChunkId]) -> Int { @freed_below(ids, id_limit) }

// Whether this is `before` with those uses released. A chunk that's freed is gone, with its bytes,
// and every other has the bytes that it had.
pub spec fn Chunks.is_after_release(self, before: Chunks, ids: [ChunkId]) -> Bool {
  @stored_bytes == before.stored_bytes - before.freed_by(ids)
    and every id: ChunkId { @is_after_release_at(before, ids, id) }
}

spec fn Chunks.is_after_release_at(self, before: Chunks, ids: [ChunkId], id: ChunkId) -> Bool {
  if before.is_freed(ids, id) {
    return @records.row(id) is none and @contents.row(id) is none
  }

  @contents.row(id) == before.contents.row(id) and match before.records.row(id) {
    none => @records.row(id) is none
    some(was) => @records.row(id) is some(now)
      and now.size == was.size
      and now.uses == was.uses - times(ids, id)
  }
}

// Whether each chunk has lost those uses from `team`, and none from any other team.
pub spec fn Chunks.is_released_by(self, team: Str, before: Chunks, ids: [ChunkId]) -> Bool {
  every id: ChunkId {
    every user: Text {
      @uses_by(user, id) == before.uses_by(user, id) - if user == team { times(ids, id) } else { 0 }
    }
  }
}

pub spec fn all_of(releases: [(Text, List<ChunkId>)]) -> [ChunkId] {
  releases.flat_map(release => release.1)
}

// Releasing in two batches is the same as releasing in one.
pub proof fn batches_add_up(
  start: Chunks,
  middle: Chunks,
  end: Chunks,
  first: [ChunkId],
  second: [ChunkId],
) {
  require middle.is_after_release(start, first), end.is_after_release(middle, second)
  claim end.is_after_release(start, first + second)

  freed_adds_up(start, middle, first, second, id_limit)
}

// This is the sum that `Files.predict_deletion` does: what the group frees once the trash is gone.
pub proof fn prediction_is_exact(
  start: Chunks,
  swept: Chunks,
  end: Chunks,
  trash: [ChunkId],
  group: [ChunkId],
) {
  require swept.is_after_release(start, trash), end.is_after_release(swept, group)
  claim swept.stored_bytes - end.stored_bytes
    == start.freed_by(trash + group) - start.freed_by(trash)

  batches_add_up(start, swept, end, trash, group)
}

proof fn freed_adds_up(
  start: Chunks,
  middle: Chunks,
  first: [ChunkId],
  second: [ChunkId],
  limit: Int,
) {
  require every id: ChunkId { middle.is_after_release_at(start, first, id) }
  claim start.freed_below(first + second, limit)
    == start.freed_below(first, limit) + middle.freed_below(second, limit)

  if limit > 0 { freed_adds_up(start, middle, first, second, limit - 1) }
}

// Only how often each chunk is released matters, and not the order.
pub proof fn order_is_ignored(chunks: Chunks, a: [ChunkId], b: [ChunkId]) {
  require every id: Int { times(a, id) == times(b, id) }
  claim chunks.freed_by(a) == chunks.freed_by(b)
}

// Releasing one chunk more or less often changes only what that chunk frees.
proof fn differs_at(chunks: Chunks, a: [ChunkId], b: [ChunkId], id: ChunkId, limit: Int) {
  require every other: Int { other == id or times(a, other) == times(b, other) }
  claim chunks.freed_below(b, limit) - chunks.freed_below(a, limit)
    == if id < limit { chunks.freed_at(b, id) - chunks.freed_at(a, id) } else { 0 }

  if limit > 0 { differs_at(chunks, a, b, id, limit - 1) }
}

// Storing or removing one chunk changes the total by its size.
proof fn total_differs_at(before: Chunks, after: Chunks, id: ChunkId, limit: Int) {
  require every other: ChunkId {
    other == id or after.contents.row(other) == before.contents.row(other)
  }

  claim after.bytes_below(limit) - before.bytes_below(limit)
    == if id < limit { after.size_at(id) - before.size_at(id) } else { 0 }

  if limit > 0 { total_differs_at(before, after, id, limit - 1) }
}

pub proof fn new_chunks_have_no_bytes(limit: Int) {
  claim Chunks().bytes_below(limit) == 0

  if limit > 0 { new_chunks_have_no_bytes(limit - 1) }
}

// A record says that its chunk is shared just when two teams use it, whether it lists them or not.
pub proof fn shared_means_two_teams(chunks: Chunks, id: ChunkId) {
  require chunks.is_valid()
  claim if chunks.records.row(id) is some(chunk) {
    chunk.is_shared() == any one: Text {
      any other: Text {
        one != other and chunks.uses_by(one, id) > 0 and chunks.uses_by(other, id) > 0
      }
    }
  }
}
