// Each team's shared and exclusive bytes, for the usage report.
part of chunks

// The bytes of a team's distinct chunks, split by whether another team uses them too.
pub data Share { exclusive_bytes: Int, shared_bytes: Int }

pub data Usage { stored_bytes: Int, shares: Map<Text, Share> }

fn Chunks.share_of(self, team: Str) -> Share {
  Share {
    exclusive_bytes: @records.sum_by(it => it.exclusive, team),
    shared_bytes: @records.sum_by(it => it.shared, team) + @unlisted.sum_by(it => it.shared, team),
  }
}

// Returns the usage as it will be once each of `releases` has been made. Each is a team, and the
// chunks that it's to release. `teams` has to list every team.
pub fn Chunks.usage_after(self, teams: [Text], releases: [(Text, List<ChunkId>)]) -> Usage {
  // The total leaves out just what those releases will free. The teams' shares are only tested.
  claim result.stored_bytes == @stored_bytes - @freed_by(all_of(releases))

  freed = @predict_release(releases.flat_map(release => release.1))
  Usage { stored_bytes: @stored_bytes - freed, shares: @shares_after(teams, releases) }
}

fn Chunks.shares_after(self, teams: [Text], releases: [(Text, List<ChunkId>)]) -> Map<Text, Share> {
  // There may be millions of chunks, so this sorts their uses, and holds one record at a time.
  var uses = List<(ChunkId, Int)>()
  for at, (_, ids) in releases {
    for id in ids { uses.push((id, at)) }
  }

  uses.sort_by_int(use => use.0)
  var shares = Map.of(teams, team => (team, @share_of(team)))
  for of_one_chunk in uses.chunks_by(use => use.0) {
    releasing = of_one_chunk.map(use => releases[use.1].0[..])
    @adjust_shares(edit shares, of_one_chunk[0].0, releasing)
  }

  shares
}

// Changes `shares` as releasing these uses of the chunk will. `releasing` has each use's team.
fn Chunks.adjust_shares(self, edit shares: Map<Text, Share>, id: ChunkId, releasing: [Str]) {
  chunk = @record(id)
  leaving = @teams_leaving(id, chunk, releasing)
  for team in leaving {
    edit share = shares.get(team) else panic("every team has a share")
    edit bytes = if chunk.is_shared() { share.shared_bytes } else { share.exclusive_bytes }
    bytes -= chunk.size
  }

  if @team_left_alone(id, chunk, leaving) is some(team) {
    edit share = shares.get(team) else panic("every team has a share")
    share.shared_bytes -= chunk.size
    share.exclusive_bytes += chunk.size
  }
}

// Returns the teams that are releasing all of their uses of the chunk.
fn Chunks.teams_leaving(self, id: ChunkId, chunk: Chunk, releasing: [Str]) -> Set<Text> {
  var released = Map<Text, Int>(), leaving = Set<Text>()
  for team in releasing { released.increment(team) }
  for team, count in released {
    uses = chunk.uses_by_team.get(team)
      else @unlisted.get((id, team))?.uses
      else panic("a team only releases what it uses")
    if count == uses { leaving.add(team) }
  }

  leaving
}

// Returns the team, if any, that shares the chunk now, and has it to itself once `leaving` go.
fn Chunks.team_left_alone(self, id: ChunkId, chunk: Chunk, leaving: Set<Text>) -> Text? {
  if leaving.is_empty() or not chunk.is_shared() { return none }

  // There may be thousands of teams, but among any `leaving.size + 2` of them, two are staying.
  // The record lists at least two, so this reads enough of the rest.
  unlisted_keys = @unlisted.all().under(id).limit(leaving.size).keys()
  teams = chunk.uses_by_team.keys() + unlisted_keys.map(((_, team)) => team)
  [team] = teams.filter(team => not leaving.has(team)) else return none
  team
}
