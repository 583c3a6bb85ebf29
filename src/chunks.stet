// Keeps one copy of each distinct chunk, for as long as something uses it.
part chunk_teams, chunk_shares, chunk_trimming, chunk_laws

import sha256
import server/saved_state { Tx }
import server/store

pub type ChunkId = Size
pub type Checksum = [u8; 32]

// A chunk's bytes, with the checksum that finds the stored chunks which may equal it. It's worked
// out ahead of the change that stores it, since other writers wait for that.
pub type Content { checksum: Checksum, pub readonly bytes: List<u8> } where bytes.size > 0

pub fn Content.of(take bytes: List<u8>) -> Content {
  require bytes.size > 0
  claim result.bytes == old bytes and result.checksum == sha256.sha256(result.bytes)

  Content { checksum: sha256.sha256(bytes), bytes }
}

// What's known of a chunk, apart from its bytes, which would otherwise be rewritten at each use. A
// file that has the chunk in three places is three uses.
//
// `uses` counts every team's uses, but `uses_by_team` lists only a few teams. See chunk_teams.stet.
data Chunk { size: Size, checksum: Checksum, uses: Size = 0, uses_by_team: Map<Text, Int> = Map() }

// Whether more than one team uses the chunk. The saved indexes are built with this, so editing it
// changes the saved layout.
fn Chunk.is_shared(self) -> Bool {
  claim result == any one in @uses_by_team.keys() {
    any other in @uses_by_team.keys() { one != other }
  }

  @uses_by_team.size > 1
}

// `exclusive` and `shared` add up the sizes of each team's chunks.
data ChunkIndexes {
  checksum: store.Index<Checksum>,
  exclusive: store.Index<Text>,
  shared: store.Index<Text>,
}

ChunkIndexes is store.Indexes<ChunkId, Chunk> {
  fn add_keys(edit self, _id: ChunkId, chunk: Chunk) {
    @checksum.add(chunk.checksum)
    edit totals = if chunk.is_shared() { @shared } else { @exclusive }
    for team, _ in chunk.uses_by_team { totals.add_amount(team, chunk.size) }
  }
}

pub type Uses = store.Table<(Text, Int), ChunkId, store.OnDisk>

pub type Chunks {
  records: store.Table<ChunkId, Chunk, store.OnDisk, ChunkIndexes> = store.Table(),
  contents: store.Table<ChunkId, List<u8>, store.OnDisk> = store.Table(),
  unlisted: store.Table<(ChunkId, Text), Unlisted, store.OnDisk, UnlistedIndexes> = store.Table(),
  next_id: ChunkId = 0,
  pub readonly stored_bytes: Int = 0,

  // An earlier build may have listed too many teams in the records from this one on.
  untrimmed_from: ChunkId? = 0,
}

pub Chunks is store.Tables

pub fn Chunks.new() -> Chunks { Chunks {} }

pub spec fn Chunks.holds(self, id: ChunkId, bytes: [u8]) -> Bool {
  @contents.row(id) is some(stored) and stored == bytes
}

pub spec fn Chunks.bytes_at(self, id: ChunkId) -> List<u8>? { @contents.row(id) }

pub spec fn Chunks.uses_of(self, id: ChunkId) -> Int { @records.row(id)?.uses else 0 }

pub spec fn Chunks.uses_by(self, team: Str, id: ChunkId) -> Int {
  listed = if @records.row(id) is some(chunk) { chunk.listed_uses(team) } else { 0 }
  listed + @unlisted_uses(team, id)
}

// Whether `stored_bytes` is the true total, and each chunk has a record and bytes that agree, and
// is in use by each team that it lists.
pub spec fn Chunks.is_valid(self) -> Bool {
  @stored_bytes == @total_bytes() and @has_true_unlisted() and every id: ChunkId {
    match (@records.row(id), @contents.row(id)) {
      (some(chunk), some(bytes)) =>
        chunk.size == bytes.size and chunk.uses > 0 and chunk.lists_only_users()
      (none, none) => true
      else => false
    }
  }
}

// Whether every chunk of `before` is still here, with the same bytes.
pub spec fn Chunks.keeps_all_of(self, before: Chunks) -> Bool {
  every id: ChunkId {
    if before.contents.row(id) is some(bytes) { @holds(id, bytes) }
  }
}

fn Chunks.with_checksum(self, checksum: Checksum) -> List<ChunkId> {
  @records.all_with_key(it => it.checksum, checksum).keys()
}

// A proof doesn't know what an index on disk holds, so the claims that need this say so.
spec fn Chunks.index_missed_nothing(self) -> Bool {
  every Chunks.with_checksum(_, checksum) returned ids {
    every id: ChunkId { @records.row(id)?.checksum != some(checksum) or ids.has(id) }
  }
}

spec fn Chunks.has_content(self, content: Content) -> Bool {
  any id: ChunkId {
    @records.row(id)?.checksum == some(content.checksum) and @holds(id, content.bytes)
  }
}

// The checksum only narrows the search. It's the bytes that decide.
fn Chunks.find(self, content: Content) -> ChunkId? {
  claim if result is some(id) { @holds(id, content.bytes) }
  claim if @index_missed_nothing() and @has_content(content) { result is not none }

  for id in @with_checksum(content.checksum) {
    if @bytes_of(id) == content.bytes { return id }
  }

  none
}

// Adds a use of this content by `team`, and returns the chunk that has it.
pub fn Chunks.add(edit self, team: Str, content: Content) -> ChunkId {
  // The chunk has exactly these bytes, whatever the checksum says.
  claim @holds(result, content.bytes)
  claim @keeps_all_of(old self)

  claim if (old self).is_valid() { @is_valid() }
  claim every id: ChunkId { @uses_of(id) == (old self).uses_of(id) + Int(id == result) }
  claim every id: ChunkId {
    every user: Text {
      @uses_by(user, id) == (old self).uses_by(user, id) + Int(id == result and user == team)
    }
  }

  // Content that's already stored isn't stored again.
  claim if (old self).index_missed_nothing() and (old self).has_content(content) {
    identical(@contents, old @contents) and @stored_bytes == old @stored_bytes
  }

  id = @find(content) else @store_unused(content)
  _ = @save_use(team, id)
  proof total_differs_at(old self, self, id, id_limit)
  id
}

// Adds a use of a stored chunk by `team`, and returns its size.
pub fn Chunks.reuse(edit self, team: Str, id: ChunkId) -> Size {
  claim every other: ChunkId { @bytes_at(other) == (old self).bytes_at(other) }
  claim if (old self).is_valid() {
    @is_valid() and @bytes_at(id) is some(bytes) and result == bytes.size
  }

  claim every other: ChunkId {
    @uses_of(other) == (old self).uses_of(other) + Int(other == id)
  }

  claim every other: ChunkId {
    every user: Text {
      @uses_by(user, other) == (old self).uses_by(user, other) + Int(other == id and user == team)
    }
  }

  @save_use(team, id)
}

// Counts one more use of the chunk by `team`, and returns its size.
fn Chunks.save_use(edit self, team: Str, id: ChunkId) -> Size {
  var chunk = @record(id)
  @add_use(id, edit chunk, team)
  @records.put(id, chunk)
  chunk.size
}

fn Chunks.store_unused(edit self, content: Content) -> ChunkId {
  id = @next_id
  @next_id += 1
  @records.insert(id, Chunk { size: content.bytes.size, checksum: content.checksum })
  @contents.insert(id, content.bytes)
  @stored_bytes += content.bytes.size
  id
}

// Takes away one of `team`'s uses for each item of `ids`, and frees the chunks that have none left.
pub fn Chunks.release(edit self, team: Str, ids: [ChunkId]) {
  claim @is_after_release(old self, ids)
  claim @is_released_by(team, old self, ids)
  claim if (old self).is_valid() { @is_valid() }

  for at, id in ids {
    // Each release is a batch of one, which adds to the batch so far.
    invariant @is_after_release(old self, ids[..at])

    spec before = self
    @release_one(team, id)
    proof batches_add_up(old self, before, self, ids[..at], [id])
  }
}

fn Chunks.release_one(edit self, team: Str, id: ChunkId) {
  claim @is_after_release(old self, [id])
  claim @is_released_by(team, old self, [id])
  claim if (old self).is_valid() { @is_valid() }

  var chunk = @record(id)
  @remove_use(id, edit chunk, team)
  if chunk.uses == 0 {
    if not chunk.uses_by_team.is_empty() { panic("a chunk with no uses has no teams") }
    @records.remove(id)
    @contents.remove(id)
    @stored_bytes -= chunk.size
  } else {
    // Freeing a chunk reads its bytes. Keeping one has to take about as long, or a member could
    // time the sweep of their file, and learn that another team holds its content.
    _ = @bytes_of(id)
    @records.put(id, chunk)
  }

  proof total_differs_at(old self, self, id, id_limit)
}

// Returns the bytes that would be freed by releasing one use for each item of `ids`.
pub fn Chunks.predict_release(self, ids: [ChunkId]) -> Int {
  claim result == @freed_by(ids)

  var released = Map<ChunkId, Int>(), freed = 0
  for at, id in ids {
    invariant every other: ChunkId { (released.get(other) else 0) == times(ids[..at], other) }
    invariant every _, count in released { count > 0 }

    released.increment(id)
  }

  // These are the releases of the chunks that the loop has been through.
  spec var counted = ids[..0]
  for id, count in released {
    invariant freed == @freed_by(counted)
    invariant every other: ChunkId {
      times(counted, other) == if _rest.has(other) { 0 } else { times(ids, other) }
    }

    chunk = @record(id)
    if count >= chunk.uses { freed += chunk.size }

    spec more = counted + ids.filter(each_id => each_id == id)
    prove every other: Int {
      times(more, other) == times(counted, other) + if other == id { count } else { 0 }
    }

    proof differs_at(self, counted, more, id, id_limit)
    spec counted = more
  }

  proof order_is_ignored(self, counted, ids)
  freed
}

pub fn Chunks.bytes_of(self, id: ChunkId) -> List<u8> {
  @contents.get(id) else panic("a chunk that's in use has its bytes")
}

fn Chunks.record(self, id: ChunkId) -> Chunk {
  @records.get(id) else panic("a chunk that's in use has its record")
}

// Part of `State.rules`. Each row of `uses` is one use of the chunk that it names.
pub fn Chunks.check_rules(self, before: Chunks, uses: Uses, uses_before: Uses, edit tx: Tx) {
  bytes_fixed = @contents.all_changes(before.contents, (_, was, now) => was is none or now is none)
  tx.guard_rule("a stored chunk's bytes never change", bytes_fixed)

  records_follow = @contents.all_changes(before.contents, (id, _, now) => {
    @records.has(id) == (now is not none)
  })

  bytes_follow = @records.all_changes(before.records, (id, was, now) => {
    (was is not none and now is not none) or @contents.has(id) == (now is not none)
  })

  paired = records_follow and bytes_follow
  tx.guard_rule("a chunk's record and its bytes come and go together", paired)

  counted = uses.totals_match(
    uses_before,
    key: id => id,
    amount: _ => 1,
    totals: @records,
    totals_before: before.records,
    total: chunk => chunk.uses,
  )
  tx.guard_rule("a chunk counts every use, and isn't freed while it has one", counted)

  all_used = @records.all_new_values(before.records, chunk => chunk.uses, count => count > 0)
  tx.guard_rule("a chunk that nothing uses is freed", all_used)

  kept_once = @records.all_changes(before.records, (id, was, now) => match (was, now) {
    (none, some(added)) => not @has_twin(id, added.checksum)
    else => true
  })

  tx.guard_rule("no two chunks have the same bytes", kept_once)

  growth = @records.total_change(before.records, chunk => chunk.size)
  adds_up = growth == i128(@stored_bytes) - i128(before.stored_bytes)
  tx.guard_rule("the stored bytes are the total of the chunks' sizes", adds_up)
}

fn Chunks.has_twin(self, id: ChunkId, checksum: Checksum) -> Bool {
  @with_checksum(checksum).any(other => other != id and @bytes_of(other) == @bytes_of(id))
}
