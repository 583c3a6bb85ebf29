// Each team's shared and exclusive bytes, for the usage report.
part of chunks

// The bytes of a team's distinct chunks, split by whether another team uses them too.
pub data Share { exclusive_bytes: Int, shared_bytes: Int }

pub data Usage { stored_bytes: Int, shares: Map<Text, Share> }

fn Chunks.share_of(self, team: Str) -> Share {
  Share {
    exclusive_bytes: @records.sum_by(it => it.exclusive, team),
    shared_bytes: @records.sum_by(it => it.shared, team) + @unlisted.sum_by(it => it.shared, team),
  }
}

// Returns the usage as it will be once each of `releases` has been made. Each is a team, and the
// chunks that it's to release. `teams` has to list every team.
pub fn Chunks.usage_after(self, teams: [Text], releases: [(Text, List<ChunkId>)]) -> Usage {
  // The total leaves out just what those releases will free. The teams' shares are only tested.
  claim result.stored_bytes == @stored_bytes - @freed_by(all_of(releases))

  freed = @predict_release(releases.flat_map(release => release.1))
  Usage { stored_bytes: @stored_bytes - freed, shares: @shares_after(teams, releases) }
}

fn Chunks.shares_after(self, teams: [Text], releases: [(Text, List<ChunkId>)]) -> Map<Text, Share> {
  // There may be millions of chunks, so this sorts their uses, and holds one record at a time.
  var uses = List<(ChunkId, Int)>()
  for at, (_, ids) in releases {
    for id in ids { uses.push((id, at)) }
  }

  uses.sort_by_int(use => use.0)
  var shares = Map.of(teams, team => (team, @share_of(team)))
  for of_one_chunk in uses.chunks_by(use => use.0) {
    releasing = of_one_chunk.map(use => releases[use.1].0[..])
    @adjust_shares(edit shares, of_one_chunk[0].0, releasing)
  }

  shares
}

// Changes `shares` as releasing these uses of the chunk will. `releasing` has each use's team.
fn Chunks.adjust_shares(self, edit shares: Map<Text, Share>, id: ChunkId, releasing: [Str]) {
  chunk = @record(id)
  leaving = @teams_leaving(id, chunk, releasing)
  for team, _ in leaving {
    edit share = shares.get(team) else panic("every team has a share")
    edit bytes = if chunk.is_shared() { share.shared_bytes } else { share.exclusive_bytes }
    bytes -= chunk.size
  }

  if @team_left_alone(id, chunk, leaving) is some(team) {
    edit share = shares.get(team) else panic("every team has a share")
    share.shared_bytes -= chunk.size
    share.exclusive_bytes += chunk.size
  }
}

// Returns the teams that are releasing all of their uses of the chunk, and how many each has.
fn Chunks.teams_leaving(self, id: ChunkId, chunk: Chunk, releasing: [Str]) -> Map<Text, Int> {
  var released = Map<Text, Int>()
  for team in releasing { released.increment(team) }
  released.retain((team, count) => {
    uses = chunk.uses_by_team.get(team)
      else @unlisted.get((id, team))?.uses
      else panic("a team only releases what it uses")
    count == uses
  })

  released
}

// Returns the team, if any, that shares the chunk now, and has it to itself once `leaving` go.
fn Chunks.team_left_alone(self, id: ChunkId, chunk: Chunk, leaving: Map<Text, Int>) -> Text? {
  if leaving.is_empty() { return none }
  uses_left = chunk.uses - leaving.values().sum()
  if uses_left == 0 { return none }

  // There may be thousands of teams, but one that stays is alone just if it has all the uses left.
  (team, uses) = @first_team_staying(id, chunk, leaving)
  if uses == uses_left { team } else { none }
}

// Returns a team that uses the chunk and isn't leaving, and its number of uses.
fn Chunks.first_team_staying(
  self,
  id: ChunkId,
  chunk: Chunk,
  leaving: Map<Text, Int>,
) -> (Text, Int) {
  for team, uses in chunk.uses_by_team {
    if not leaving.has(team) { return (team, uses) }
  }

  for row in @unlisted.all().under(id) {
    (_, team) = row.key()
    if not leaving.has(team) { return (team, row.value().uses) }
  }

  panic("each use of a chunk is some team's")
}
