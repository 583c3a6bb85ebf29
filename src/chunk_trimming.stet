// A one-time upgrade. Earlier builds listed all of a chunk's teams in its record, and this moves
// the extra ones to `Chunks.unlisted`. Counting is right without it, but a long list is slow to
// rewrite.
part of chunks

pub fn Chunks.is_trimmed(self) -> Bool { @untrimmed_from is none }

// Trims the next records, until it has been through about `max_rows` rows.
pub fn Chunks.trim_records(edit self, max_rows: Int) {
  claim @has_same_uses(old self)

  var rows = 0
  while rows < max_rows and @untrimmed_from is some(start) {
    next = @records.all().from(start).limit(1).keys().first()
    if next is some(id) { rows += @trim_record(id) }
    @untrimmed_from = next.map(id => id + 1)
  }
}

// Returns the number of teams that it listed.
fn Chunks.trim_record(edit self, id: ChunkId) -> Size {
  claim @has_same_uses(old self)

  var chunk = @record(id)
  listed = chunk.uses_by_team.size
  if listed <= max_listed_teams { return listed }
  spec was = chunk
  for team in chunk.uses_by_team.keys()[max_listed_teams..] {
    invariant @has_same_counts(id, chunk, old self, was)

    @unlist(id, edit chunk, team)
  }

  @records.put(id, chunk)
  listed
}

fn Chunks.unlist(edit self, id: ChunkId, edit chunk: Chunk, team: Str) {
  require chunk.uses_by_team.size > max_listed_teams
  claim @has_same_counts(id, chunk, old self, old chunk)

  uses = chunk.uses_by_team.swap_remove(team) else panic("a team is only unlisted once")
  @add_unlisted(id, team, chunk.size, uses)
}

// Whether this differs from `before` only in where teams' uses are kept.
pub spec fn Chunks.has_same_uses(self, before: Chunks) -> Bool {
  identical(@contents, before.contents)
    and (if before.is_valid() { @is_valid() })
    and every id: ChunkId {
      @uses_of(id) == before.uses_of(id)
        and every team: Text { @uses_by(team, id) == before.uses_by(team, id) }
    }
}

// Whether `chunk` and its unlisted teams give every team the uses that it had.
spec fn Chunks.has_same_counts(
  self,
  id: ChunkId,
  chunk: Chunk,
  before: Chunks,
  was: Chunk,
) -> Bool {
  @changed_only_counts(id, chunk, before, was) and chunk.uses == was.uses and every team: Text {
    @counted_uses(id, chunk, team) == before.counted_uses(id, was, team)
  }
}
