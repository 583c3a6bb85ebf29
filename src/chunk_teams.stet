// Counting each team's uses of a chunk, when there are more teams than its record lists.
part of chunks

// One team's uses of a chunk whose record doesn't list that team. `size` is the chunk's.
data Unlisted { size: Size, uses: Size }
data UnlistedIndexes { shared: store.Index<Text> }

UnlistedIndexes is store.Indexes<(ChunkId, Text), Unlisted> {
  fn add_keys(edit self, key: (ChunkId, Text), row: Unlisted) {
    @shared.add_amount(key.1, row.size)
  }
}

// Whether this team's uses belong in `Chunks.unlisted`.
fn Chunk.leaves_out(self, team: Str) -> Bool { @is_shared() and not @uses_by_team.has(team) }

// The caller saves `chunk`, which is the record for `id`.
fn Chunks.add_use(edit self, id: ChunkId, edit chunk: Chunk, team: Str) {
  claim @has_counted(id, chunk, old self, old chunk, team, 1)

  if not chunk.leaves_out(team) { return chunk.add_use(team) }
  chunk.uses += 1
  @add_unlisted(id, team, chunk.size, 1)
}

fn Chunks.remove_use(edit self, id: ChunkId, edit chunk: Chunk, team: Str) {
  claim @has_counted(id, chunk, old self, old chunk, team, -1)

  if chunk.leaves_out(team) {
    chunk.uses -= 1
    return @add_unlisted(id, team, chunk.size, -1)
  }

  was_shared = chunk.is_shared()
  chunk.remove_use(team)
  prove chunk.uses_by_team.size >= (old chunk).uses_by_team.size - 1
  prove every user: Text {
    chunk.uses_by(user) == (old chunk).uses_by(user) - Int(user == team)
  }

  prove every user: Text {
    if chunk.uses_by_team.has(user) { (old chunk).uses_by_team.has(user) }
  }

  if was_shared and not chunk.is_shared() { @list_another_team(id, edit chunk) }
}

// Moves one of the chunk's unlisted teams, if it has any, into its record.
fn Chunks.list_another_team(edit self, id: ChunkId, edit chunk: Chunk) {
  rows = @unlisted.all().under(id).limit(1).to_list()
  prove if rows.is_empty() {
    every team: Text { @unlisted.row((id, team)) is none }
  }

  prove every (key, row) in rows { key.0 == id and @unlisted.row(key) == some(row) }
  [((_, team), row)] = rows else return
  @unlisted.remove((id, team))
  chunk.uses_by_team.get_or_insert(team, 0) += row.uses
}

fn Chunks.add_unlisted(edit self, id: ChunkId, team: Str, size: Size, more_uses: Int) {
  uses = (@unlisted.get((id, team))?.uses else 0) + more_uses
  if uses == 0 {
    @unlisted.remove((id, team))
  } else {
    @unlisted.put((id, team), Unlisted { size, uses })
  }
}

// Returns the chunk's record, with each of the `releasing` teams listed in it. Any team that's
// still left out shares the chunk afterward too, since two that are listed release nothing.
fn Chunks.record_for_release(self, id: ChunkId, releasing: [Str]) -> Chunk {
  var chunk = @record(id)
  if not chunk.is_shared() { return chunk }
  for ((_, team), row) in @unlisted.all().under(id).limit(releasing.size).to_list() {
    chunk.uses_by_team[team] = row.uses
  }

  for team in releasing {
    if chunk.leaves_out(team) and @unlisted.get((id, team)) is some(row) {
      chunk.uses_by_team[team] = row.uses
    }
  }

  chunk
}

spec fn Chunks.unlisted_uses(self, team: Str, id: ChunkId) -> Int {
  @unlisted.row((id, team))?.uses else 0
}

// Whether `chunk` lists two teams if it has unlisted ones, and those are other teams that use it.
spec fn Chunks.agrees_with_unlisted(self, id: ChunkId, chunk: Chunk) -> Bool {
  every team: Text {
    if @unlisted.row((id, team)) is some(row) {
      chunk.leaves_out(team) and row.uses > 0 and row.size == chunk.size
    }
  }
}

spec fn Chunks.has_true_unlisted(self) -> Bool {
  every id: ChunkId {
    match @records.row(id) {
      some(chunk) => @agrees_with_unlisted(id, chunk)
      none => every team: Text { @unlisted.row((id, team)) is none }
    }
  }
}

spec fn Chunks.has_same_unlisted_but(self, id: ChunkId, before: Chunks) -> Bool {
  every other: ChunkId {
    every team: Text {
      other == id or @unlisted.row((other, team)) == before.unlisted.row((other, team))
    }
  }
}

// Whether `chunk` and its unlisted teams are as they were, but for `more` uses by `team`.
spec fn Chunks.has_counted(
  self,
  id: ChunkId,
  chunk: Chunk,
  before: Chunks,
  was: Chunk,
  team: Str,
  more: Int,
) -> Bool {
  @changed_only_counts(id, chunk, before, was)
    and chunk.uses == was.uses + more
    and every user: Text {
      @counted_uses(id, chunk, user)
        == before.counted_uses(id, was, user) + if user == team { more } else { 0 }
    }
}

// A team's uses, listed or not, given `chunk` as the record for `id`.
spec fn Chunks.counted_uses(self, id: ChunkId, chunk: Chunk, team: Str) -> Int {
  chunk.uses_by(team) + @unlisted_uses(team, id)
}

// Whether only this chunk's counts have changed, and they still agree with each other.
spec fn Chunks.changed_only_counts(
  self,
  id: ChunkId,
  chunk: Chunk,
  before: Chunks,
  was: Chunk,
) -> Bool {
  chunk.size == was.size
    and chunk.checksum == was.checksum
    and @has_same_unlisted_but(id, before)
    and if was.lists_only_users() and before.agrees_with_unlisted(id, was) {
      chunk.lists_only_users() and @agrees_with_unlisted(id, chunk)
    }
}
