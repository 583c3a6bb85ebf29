// Deleting a file, which moves it to the trash, and sweeping that, which releases its chunks.
part of files

// A missing file is refused ahead of a pinned one, wherever each is in the list.
fn Files.check_deletable(self, ids: Set<Text>) {
  for id in ids { _ = @get_or_404(id) }
  for id in ids { @check_unpinned(id) }
}

pub fn Files.delete(edit self, id: Str, now: Moment) {
  claim if succeeds {
    @needed_bytes() == (old self).needed_without([id]) and @has_trashed([id], old self)
  }

  claim if fails { identical(self, old self) }
  claim succeeds == (old self).is_deletable(id)
  claim if (old self).has_true_places() { @has_true_places() }
  claim if (old self).is_whole() { @is_whole() and @keeps_bytes_of(old self) }

  file = @get_or_404(id)
  @check_unpinned(id)
  @finished.remove(id)
  @retention.remove_place(id, file)
  @trash.insert(id, Discarded { team: file.team, size: file.size, sweep_at: now })
  proof others_stay_whole(old self, self, id)
  proof trashed_is_gone(old self, [id], self)
}

// If this fails, the caller has to discard the change.
pub fn Files.delete_all(edit self, ids: Set<Text>, now: Moment) {
  claim if succeeds {
    @needed_bytes() == (old self).needed_without(ids.keys()) and @has_trashed(ids.keys(), old self)
  }

  claim if succeeds and (old self).is_whole() { @is_whole() and @keeps_bytes_of(old self) }
  claim succeeds == every id in ids { (old self).is_deletable(id) }
  claim if (old self).has_true_places() { @has_true_places() }

  @check_deletable(ids)
  for id in ids.keys() { @delete(id, now) }
  proof trashed_is_gone(old self, ids.keys(), self)
}

// The total size of what a team has in the trash. Each file counts in full until it's all swept.
pub fn Files.trash_bytes_of(self, team: Str) -> Size { @trash.sum_by(it => it.team, team) }

pub fn Files.sweep_times(self) -> store.Times<Text> { @trash.times(it => it.sweeps) }

// Releases up to `max_pieces` of a file that's in the trash, and forgets it once it has none left.
pub fn Files.sweep(edit self, id: Str, max_pieces: BatchSize) {
  // It frees nothing that's needed, and always gets nearer to an empty trash.
  claim if (old self).is_valid() { @needed_bytes() == (old self).needed_bytes() }
  claim @trash.row(id) is none
    or @pieces.entries().size == (old self).pieces.entries().size - max_pieces
  claim if (old self).is_whole() { @is_whole() and @keeps_bytes_of(old self) }

  discarded = @trash.get(id) else panic("only what's in the trash is swept")
  batch = @pieces.all().under(id).limit(max_pieces).to_list()
  @remove_pieces(id, discarded.team, batch)

  spec before = self
  if batch.size < max_pieces {
    @trash.remove(id)
  } else {
    // A step has to move its time on, to be run again.
    @trash.put(id, Discarded { ..discarded, sweep_at: discarded.sweep_at + 1ms })
  }

  proof same_pieces_stay_valid(before, self)
  proof others_stay_whole(old self, self, id)
  proof trashed_is_gone(before, [], self)
}

// Removes these pieces of one of `team`'s files, and releases their chunks.
fn Files.remove_pieces(edit self, id: Str, team: Str, batch: [Piece]) {
  proved require every (key, chunk) in batch { key.0 == id and @pieces.row(key) == some(chunk) }
  proved require batch.all_distinct(piece => piece.0)
  claim @has_all_pieces_but(batch, old self)
  claim if (old self).is_valid() and (old self).is_owner(team, id) {
    @is_valid() and @changed_only(id, old self)
  }

  claim if (old self).is_valid() and (old self).is_owner(team, id) and @trash.row(id) is not none {
    @needed_bytes() == (old self).needed_bytes()
  }

  claim @pieces.entries().size == (old self).pieces.entries().size - batch.size

  released = batch.map(((_, chunk)) => chunk)
  for at, (key, _) in batch {
    invariant @has_all_pieces_but(batch[..at], old self)
    invariant @pieces.entries().size == (old self).pieces.entries().size - at
    invariant every chunk: ChunkId {
      @trash.row(id) is none or @pieces_needing(chunk, []) == (old self).pieces_needing(chunk, [])
    }

    invariant every chunk: ChunkId {
      @pieces_with(chunk) == (old self).pieces_with(chunk) - times(released[..at], chunk)
    }

    invariant every chunk: ChunkId {
      every user: Text {
        @team_pieces_with(user, chunk)
          == (old self).team_pieces_with(user, chunk)
            - if @is_owner(user, id) { times(released[..at], chunk) } else { 0 }
      }
    }

    prove @pieces.row(key) == some(released[at])
    @pieces.remove(key)
  }

  @chunks.release(team, released)
  proof team_uses_are_uses(self)
  prove every chunk: ChunkId { @pieces_needing(chunk, []) <= @pieces_with(chunk) }
  proof same_needs(old self, [], self, [], id_limit)
  proof pieces_have_chunks(self)
}
