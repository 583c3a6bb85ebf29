// Each team's shared and exclusive bytes, for the usage report.
part of chunks

// Starting a walk of rows takes about as long as this many lookups. After that, walking past a row
// takes about a third as long as looking it up.
const lookups_per_walk = 5

// The bytes of a team's distinct chunks, split by whether another team uses them too.
pub data Share { exclusive_bytes: Int, shared_bytes: Int }

pub data Usage { stored_bytes: Int, shares: Map<Text, Share> }

fn Chunks.share_of(self, team: Str) -> Share {
  Share {
    exclusive_bytes: @records.sum_by(it => it.exclusive, team),
    shared_bytes: @records.sum_by(it => it.shared, team) + @unlisted.sum_by(it => it.shared, team),
  }
}

// Returns the usage as it will be once each of `releases` has been made. Each is a team, and the
// chunks that it's to release. `teams` has to list every team.
pub fn Chunks.usage_after(self, teams: [Text], releases: [(Text, List<ChunkId>)]) -> Usage {
  // The total leaves out just what those releases will free. The teams' shares are only tested.
  claim result.stored_bytes == @stored_bytes - @freed_by(all_of(releases))

  freed = @predict_release(releases.flat_map(release => release.1))
  Usage { stored_bytes: @stored_bytes - freed, shares: @shares_after(teams, releases) }
}

fn Chunks.shares_after(self, teams: [Text], releases: [(Text, List<ChunkId>)]) -> Map<Text, Share> {
  // There may be millions of chunks, so this sorts their uses, and holds one record at a time.
  var uses = List<(ChunkId, Int)>()
  for at, (_, ids) in releases {
    for id in ids { uses.push((id, at)) }
  }

  uses.sort_by_int(use => use.0)
  var shares = Map.of(teams, team => (team, @share_of(team)))
  for of_one_chunk in uses.chunks_by(use => use.0) {
    releasing = of_one_chunk.map(use => releases[use.1].0[..])
    @adjust_shares(edit shares, of_one_chunk[0].0, releasing)
  }

  shares
}

// Changes `shares` as releasing these uses of the chunk will. `releasing` has each use's team.
fn Chunks.adjust_shares(self, edit shares: Map<Text, Share>, id: ChunkId, releasing: [Str]) {
  chunk = @record(id)
  total_left = chunk.uses - releasing.size
  for team, left in @uses_left(id, chunk, releasing) {
    edit share = shares.get(team) else panic("every team has a share")
    if left == 0 {
      edit bytes = if chunk.is_shared() { share.shared_bytes } else { share.exclusive_bytes }
      bytes -= chunk.size
    } else if left == total_left and chunk.is_shared() {
      // This team is left alone with the chunk.
      share.shared_bytes -= chunk.size
      share.exclusive_bytes += chunk.size
    }
  }
}

// Returns some of the chunk's teams, and how many uses each will have left. It has every team
// that's releasing, and at least one that stays, if any does. There may be thousands more, but
// their shares can't change, since they neither leave nor are left alone.
fn Chunks.uses_left(self, id: ChunkId, chunk: Chunk, releasing: [Str]) -> Map<Text, Int> {
  if releasing.size == chunk.uses { return Map.of(releasing, team => (copy team, 0)) }

  // An unlisted team's count is negative until its row has been read.
  var left = copy chunk.uses_by_team
  for team in releasing { left.get_or_insert(team, 0) -= 1 }
  if walk_start(left) is some(start) {
    rows = @unlisted.all().under(id).from((id, start)).limit(releasing.size).to_list()
    for ((_, team), row) in rows { left.get_or_insert(team, 0) += row.uses }
  }

  for team, edit count in left {
    if count >= 0 { continue }
    count += @unlisted.get((id, team))?.uses else panic("a team only releases what it uses")
  }

  left
}

// Returns the name from which to walk the unlisted teams, or none if lookups will be quicker.
fn walk_start(left: Map<Text, Int>) -> Text? {
  // If no listed team stays, the walk has to find one that does. It's sure to if it starts at the
  // first row, since its limit is more than the number of unlisted teams that are leaving.
  if left.all((_, count) => count <= 0) { return "" }

  unread = left.filter_map((team, count) => if count < 0 { some(team[..]) } else { none })
  if unread.size > lookups_per_walk { unread.min() } else { none }
}
