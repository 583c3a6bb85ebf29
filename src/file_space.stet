// How much space files take, and what deleting some would free.
part of files

// The number and the total size of a team's files, counting its running uploads so far.
pub data Holdings { files: Int, bytes: Int }

pub fn Files.holdings_of(self, team: Str) -> Holdings {
  Holdings {
    files: @finished.count_by(it => it.team, team) + @running.count_by(it => it.team, team),
    bytes: @finished.sum_by(it => it.team, team) + @running.sum_by(it => it.team, team),
  }
}

// Returns the bytes of every chunk in the store, including those that only the trash holds.
pub fn Files.held_bytes(self) -> Int { @chunks.stored_bytes }

// Returns the chunk bytes that deleting these files would free. What's discarded is as good as
// gone, so it doesn't keep a chunk, and what it frees by itself isn't credited to these files.
pub fn Files.predict_deletion(self, ids: Set<Text>) -> Int {
  claim succeeds == every id in ids { @is_deletable(id) }
  claim if succeeds and @is_valid() { result == @needed_bytes() - @needed_without(ids.keys()) }

  @check_deletable(ids)
  (trashed, group) = (@discarded_ids(), ids.keys())
  in_trash = @chunks_of(trashed)
  with_group = in_trash + @chunks_of(group)
  prove if @is_valid() {
    @are_unneeded_uses(in_trash, []) and @are_unneeded_uses(with_group, group)
  } by {
    pieces_add_up(self, trashed, group)
  }

  // Releasing the trash leaves just what's needed.
  proof release_leaves_what_is_needed(self, in_trash, [], id_limit)

  // Releasing the group too leaves what's needed without it, so the difference is the group's.
  proof release_leaves_what_is_needed(self, with_group, group, id_limit)
  @chunks.predict_release(with_group) - @chunks.predict_release(in_trash)
}

// Returns the usage as it will be once the trash has been swept, so a deletion shows at once.
pub fn Files.usage(self, teams: [Text]) -> Usage {
  claim if @is_valid() { result.stored_bytes == @needed_bytes() }

  trashed = @discarded_ids()
  var releases = List<(Text, List<ChunkId>)>()
  for at, id in trashed {
    invariant every chunk: ChunkId {
      times(all_of(releases), chunk) == @pieces_among(trashed[..at], chunk)
    }

    proof one_more_file(self, trashed, at)
    team = @trash.get(id)?.team else @uploads.get(id)?.team else panic("a discarded id has a row")
    releases.push((team, @chunks_in(id)))
  }

  proof pieces_add_up(self, trashed, [])
  proof release_leaves_what_is_needed(self, all_of(releases), [], id_limit)
  @chunks.usage_after(teams, releases)
}

// Returns what's in the trash, and the uploads that were cut off and are on their way there.
fn Files.discarded_ids(self) -> List<Text> {
  claim every id: Text { result.has(id) == @is_discarded(id) }
  claim result.all_distinct(id => id)

  var ids = Set.of(@trash.all().keys())
  ids.extend(@cut_off_uploads())
  ids.keys()
}

// Returns the chunk of each of these files' pieces.
fn Files.chunks_of(self, ids: [Text]) -> List<ChunkId> {
  proved require ids.all_distinct(id => id)
  claim every chunk: ChunkId { times(result, chunk) == @pieces_among(ids, chunk) }

  var found = List<ChunkId>()
  for at, id in ids {
    proof one_more_file(self, ids, at)
    found.append(@chunks_in(id))
  }

  found
}

fn Files.chunks_in(self, id: Str) -> List<ChunkId> {
  claim result == @pieces_of(id).map(piece => piece.1)

  var found = List<ChunkId>()
  spec var seen = @pieces.entries()[..0]
  for row in @pieces.all().under(id) {
    invariant found == seen.map(piece => piece.1)
    invariant every (key, chunk) in seen { key.0 == id and @pieces.row(key) == some(chunk) }
    invariant every j in 0..seen.size {
      every i in 0..j { seen[i].0.1 < seen[j].0.1 }
    }

    invariant every (key, _) in seen {
      every offset: Int { not _rest.rows_left().has((id, offset)) or key.1 < offset }
    }

    invariant every offset: Int {
      if @pieces.row((id, offset)) is some(chunk) {
        _rest.rows_left().has((id, offset)) or seen.has(((id, offset), chunk))
      }
    }

    found.push(row.value())
    spec seen = seen + [(row.key(), row.value())]
  }

  proof walk_is_complete(self, id, seen)
  found
}
