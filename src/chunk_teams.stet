// Counting each team's uses of a chunk. The first teams are *listed* in the chunk's record. Once
// that's full, each other team is *unlisted*, and has a row of its own in `Chunks.unlisted`. So the
// work for a use doesn't grow with the number of teams.
//
// The methods of `Chunk` see only the listed teams, and those of `Chunks` see them all.
part of chunks

// It takes two teams to share a chunk, so this is the fewest that lets a record say whether it's
// shared. For that, a record is kept full for as long as its chunk has an unlisted team.
const max_listed_teams = 2

// One team's uses of a chunk whose record doesn't list that team. `size` is the chunk's.
data Unlisted { size: Size, uses: Size }
data UnlistedIndexes { shared: store.Index<Text> }

UnlistedIndexes is store.Indexes<(ChunkId, Text), Unlisted> {
  fn add_keys(edit self, key: (ChunkId, Text), row: Unlisted) {
    @shared.add_amount(key.1, row.size)
  }
}

fn Chunk.is_full(self) -> Bool { @uses_by_team.size >= max_listed_teams }

// Whether this team's uses belong in `Chunks.unlisted`.
fn Chunk.leaves_out(self, team: Str) -> Bool { @is_full() and not @uses_by_team.has(team) }

fn Chunk.add_listed_use(edit self, team: Str) {
  claim @uses == old @uses + 1 and @size == old @size and @checksum == old @checksum
  claim every user: Text {
    @listed_uses(user) == (old self).listed_uses(user) + Int(user == team)
  }

  claim if (old self).lists_only_users() { @lists_only_users() }

  @uses += 1
  @uses_by_team.get_or_insert(team, 0) += 1
}

fn Chunk.remove_listed_use(edit self, team: Str) {
  claim @uses == old @uses - 1 and @size == old @size

  left = (@uses_by_team.get(team) else panic("a team only releases what it uses")) - 1
  @uses -= 1
  if left == 0 { _ = @uses_by_team.swap_remove(team) } else { @uses_by_team[team] = left }
}

// This and `remove_use` change `chunk`, which is the record for `id`, and the caller saves it.
fn Chunks.add_use(edit self, id: ChunkId, edit chunk: Chunk, team: Str) {
  claim @has_counted(id, chunk, old self, old chunk, team, 1)

  if not chunk.leaves_out(team) { return chunk.add_listed_use(team) }
  chunk.uses += 1
  @add_unlisted(id, team, chunk.size, 1)
}

fn Chunks.remove_use(edit self, id: ChunkId, edit chunk: Chunk, team: Str) {
  claim @has_counted(id, chunk, old self, old chunk, team, -1)

  if chunk.leaves_out(team) {
    chunk.uses -= 1
    return @add_unlisted(id, team, chunk.size, -1)
  }

  was_full = chunk.is_full()
  chunk.remove_listed_use(team)
  prove chunk.uses_by_team.size >= (old chunk).uses_by_team.size - 1
  prove every user: Text {
    chunk.listed_uses(user) == (old chunk).listed_uses(user) - Int(user == team)
  }

  prove every user: Text {
    if chunk.uses_by_team.has(user) { (old chunk).uses_by_team.has(user) }
  }

  if was_full and not chunk.is_full() { @list_another_team(id, edit chunk) }
}

// Moves one of the chunk's unlisted teams, if it has any, into its record.
fn Chunks.list_another_team(edit self, id: ChunkId, edit chunk: Chunk) {
  rows = @unlisted.all().under(id).limit(1).to_list()
  prove if rows.is_empty() {
    every team: Text { @unlisted.row((id, team)) is none }
  }

  prove every (key, row) in rows { key.0 == id and @unlisted.row(key) == some(row) }
  [((_, team), row)] = rows else return
  @unlisted.remove((id, team))
  chunk.uses_by_team.get_or_insert(team, 0) += row.uses
}

fn Chunks.add_unlisted(edit self, id: ChunkId, team: Str, size: Size, more_uses: Int) {
  uses = (@unlisted.get((id, team))?.uses else 0) + more_uses
  if uses == 0 {
    @unlisted.remove((id, team))
  } else {
    @unlisted.put((id, team), Unlisted { size, uses })
  }
}

spec fn Chunk.listed_uses(self, team: Str) -> Int { @uses_by_team.get(team) else 0 }

spec fn Chunk.lists_only_users(self) -> Bool {
  every _, count in @uses_by_team { count > 0 }
}

spec fn Chunks.unlisted_uses(self, team: Str, id: ChunkId) -> Int {
  @unlisted.row((id, team))?.uses else 0
}

// Whether `chunk` is full if it has unlisted teams, and those are other teams that use it.
spec fn Chunks.agrees_with_unlisted(self, id: ChunkId, chunk: Chunk) -> Bool {
  every team: Text {
    if @unlisted.row((id, team)) is some(row) {
      chunk.leaves_out(team) and row.uses > 0 and row.size == chunk.size
    }
  }
}

spec fn Chunks.has_true_unlisted(self) -> Bool {
  every id: ChunkId {
    match @records.row(id) {
      some(chunk) => @agrees_with_unlisted(id, chunk)
      none => every team: Text { @unlisted.row((id, team)) is none }
    }
  }
}

spec fn Chunks.has_same_unlisted_but(self, id: ChunkId, before: Chunks) -> Bool {
  every other: ChunkId {
    every team: Text {
      other == id or @unlisted.row((other, team)) == before.unlisted.row((other, team))
    }
  }
}

// Whether `chunk` and its unlisted teams are as they were, but for `more` uses by `team`.
spec fn Chunks.has_counted(
  self,
  id: ChunkId,
  chunk: Chunk,
  before: Chunks,
  was: Chunk,
  team: Str,
  more: Int,
) -> Bool {
  @changed_only_counts(id, chunk, before, was)
    and chunk.uses == was.uses + more
    and every user: Text {
      @counted_uses(id, chunk, user)
        == before.counted_uses(id, was, user) + if user == team { more } else { 0 }
    }
}

// A team's uses, listed or not, given `chunk` as the record for `id`.
spec fn Chunks.counted_uses(self, id: ChunkId, chunk: Chunk, team: Str) -> Int {
  chunk.listed_uses(team) + @unlisted_uses(team, id)
}

// Whether only this chunk's counts have changed, and they still agree with each other.
spec fn Chunks.changed_only_counts(
  self,
  id: ChunkId,
  chunk: Chunk,
  before: Chunks,
  was: Chunk,
) -> Bool {
  chunk.size == was.size
    and chunk.checksum == was.checksum
    and @has_same_unlisted_but(id, before)
    and if was.lists_only_users() and before.agrees_with_unlisted(id, was) {
      chunk.lists_only_users() and @agrees_with_unlisted(id, chunk)
    }
}
