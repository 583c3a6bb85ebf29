// Counting each team's uses of a chunk, when there are more teams than its record lists.
part of chunks

// One team's uses of a chunk whose record doesn't list that team. `size` is the chunk's.
data Unlisted { size: Size, uses: Size }
data UnlistedIndexes { shared: store.Index<Text> }

UnlistedIndexes is store.Indexes<(ChunkId, Text), Unlisted> {
  fn add_keys(edit self, key: (ChunkId, Text), row: Unlisted) {
    @shared.add_amount(key.1, row.size)
  }
}

// Whether this team's uses belong in `Chunks.unlisted`.
fn Chunk.leaves_out(self, team: Str) -> Bool { @is_shared() and not @uses_by_team.has(team) }

// The caller saves `chunk`, which is the record for `id`.
fn Chunks.add_use(edit self, id: ChunkId, edit chunk: Chunk, team: Str) {
  claim @has_counted(id, chunk, old self, old chunk, team, 1)

  if not chunk.leaves_out(team) { return chunk.add_use(team) }
  chunk.uses += 1
  @add_unlisted(id, team, chunk.size, 1)
}

fn Chunks.remove_use(edit self, id: ChunkId, edit chunk: Chunk, team: Str) {
  claim @has_counted(id, chunk, old self, old chunk, team, -1)

  if chunk.leaves_out(team) {
    chunk.uses -= 1
    return @add_unlisted(id, team, chunk.size, -1)
  }

  was_shared = chunk.is_shared()
  chunk.remove_use(team)
  prove chunk.uses_by_team.size >= (old chunk).uses_by_team.size - 1
  prove every user: Text {
    chunk.uses_by(user) == (old chunk).uses_by(user) - Int(user == team)
  }

  prove every user: Text {
    if chunk.uses_by_team.has(user) { (old chunk).uses_by_team.has(user) }
  }

  if was_shared and not chunk.is_shared() { @list_another_team(id, edit chunk) }
}

// Moves one of the chunk's unlisted teams, if it has any, into its record.
fn Chunks.list_another_team(edit self, id: ChunkId, edit chunk: Chunk) {
  rows = @unlisted.all().under(id).limit(1).to_list()
  prove if rows.is_empty() {
    every team: Text { @unlisted.row((id, team)) is none }
  }

  prove every (key, row) in rows { key.0 == id and @unlisted.row(key) == some(row) }
  [((_, team), row)] = rows else return
  @unlisted.remove((id, team))
  chunk.uses_by_team.get_or_insert(team, 0) += row.uses
}

fn Chunks.add_unlisted(edit self, id: ChunkId, team: Str, size: Size, more_uses: Int) {
  uses = (@unlisted.get((id, team))?.uses else 0) + more_uses
  if uses == 0 {
    @unlisted.remove((id, team))
  } else {
    @unlisted.put((id, team), Unlisted { size, uses })
  }
}

// Returns the chunk's record, with each of the `releasing` teams listed in it. Any team that's
// still left out shares the chunk afterward too, since two that are listed release nothing.
fn Chunks.record_for_release(self, id: ChunkId, releasing: [Str]) -> Chunk {
  var chunk = @record(id)
  if not chunk.is_shared() { return chunk }
  for ((_, team), row) in @unlisted.all().under(id).limit(releasing.size).to_list() {
    chunk.uses_by_team[team] = row.uses
  }

  for team in releasing {
    if chunk.leaves_out(team) and @unlisted.get((id, team)) is some(row) {
      chunk.uses_by_team[team] = row.uses
    }
  }

  chunk
}

pub fn Chunks.is_trimmed(self) -> Bool { @untrimmed_from is none }

// Leaves two teams in each of the next records, until it has been through about `max_rows` rows.
pub fn Chunks.trim_records(edit self, max_rows: Int) {
  claim @has_same_uses(old self)

  var rows = 0
  while rows < max_rows and @untrimmed_from is some(start) {
    next = @records.all().from(start).limit(1).keys().first()
    if next is some(id) { rows += @trim_record(id) }
    @untrimmed_from = next.map(id => id + 1)
  }
}

// Returns the number of teams that it listed.
fn Chunks.trim_record(edit self, id: ChunkId) -> Size {
  claim @has_same_uses(old self)

  var chunk = @record(id)
  listed = chunk.uses_by_team.size
  if listed <= 2 { return listed }
  spec was = chunk
  for team in chunk.uses_by_team.keys()[2..] {
    invariant @has_counted(id, chunk, old self, was, "", 0)

    @unlist(id, edit chunk, team)
  }

  @records.put(id, chunk)
  listed
}

fn Chunks.unlist(edit self, id: ChunkId, edit chunk: Chunk, team: Str) {
  require chunk.uses_by_team.size > 2
  claim @has_counted(id, chunk, old self, old chunk, team, 0)

  uses = chunk.uses_by_team.swap_remove(team) else panic("a team is only unlisted once")
  @add_unlisted(id, team, chunk.size, uses)
}

// Whether this differs from `before` only in where teams' uses are kept.
pub spec fn Chunks.has_same_uses(self, before: Chunks) -> Bool {
  identical(@contents, before.contents)
    and (if before.is_valid() { @is_valid() })
    and every id: ChunkId {
      @uses_of(id) == before.uses_of(id)
        and every team: Text { @uses_by(team, id) == before.uses_by(team, id) }
    }
}

spec fn Chunks.unlisted_uses(self, team: Str, id: ChunkId) -> Int {
  @unlisted.row((id, team))?.uses else 0
}

// Whether `chunk` lists two teams if it has unlisted ones, and those are other teams that use it.
spec fn Chunks.agrees_with_unlisted(self, id: ChunkId, chunk: Chunk) -> Bool {
  every team: Text {
    if @unlisted.row((id, team)) is some(row) {
      chunk.leaves_out(team) and row.uses > 0 and row.size == chunk.size
    }
  }
}

spec fn Chunks.has_true_unlisted(self) -> Bool {
  every id: ChunkId {
    match @records.row(id) {
      some(chunk) => @agrees_with_unlisted(id, chunk)
      none => every team: Text { @unlisted.row((id, team)) is none }
    }
  }
}

spec fn Chunks.has_same_unlisted_but(self, id: ChunkId, before: Chunks) -> Bool {
  every other: ChunkId {
    every team: Text {
      other == id or @unlisted.row((other, team)) == before.unlisted.row((other, team))
    }
  }
}

// Whether `chunk` and its unlisted teams are as they were, but for `more` uses by `team`.
spec fn Chunks.has_counted(
  self,
  id: ChunkId,
  chunk: Chunk,
  before: Chunks,
  was: Chunk,
  team: Str,
  more: Int,
) -> Bool {
  chunk.uses == was.uses + more
    and chunk.size == was.size
    and chunk.checksum == was.checksum
    and @has_same_unlisted_but(id, before)
    and (every user: Text {
      chunk.uses_by(user) + @unlisted_uses(user, id)
        == was.uses_by(user) + before.unlisted_uses(user, id) + if user == team { more } else { 0 }
    })
    and if was.lists_only_users() and before.agrees_with_unlisted(id, was) {
      chunk.lists_only_users() and @agrees_with_unlisted(id, chunk)
    }
}
