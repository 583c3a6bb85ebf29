// The pins that keep a file from being deleted.
part of files

pub fn Files.is_pinned(self, id: Str) -> Bool { @retention.pins.has(id) }

fn Files.check_unpinned(self, id: Str) {
  if @is_pinned(id) {
    fail error.conflict(error.any_text("file {id} is pinned"), code: "pinned")
  }
}

pub fn Files.pin(edit self, id: Str) {
  claim if succeeds { @is_pinned(id) }
  claim @retention.pins.differs_only_at(old @retention.pins, id)

  @retention.set_pinned(id, @get_or_404(id), is_pinned: true)
}

// This deletes the file if it's then due.
pub fn Files.unpin(edit self, id: Str, now: Moment) {
  claim if succeeds { not @is_pinned(id) }
  claim @retention.pins.differs_only_at(old @retention.pins, id)
  claim if (old self).has_true_places() {
    every other: Text {
      @finished.row(other) == (old self).finished.row(other)
        or (other == id and (old self).is_outdated(id, now))
    }
  }

  claim if (old self).is_whole() { @is_whole() and @keeps_bytes_of(old self) }
  claim if (old self).has_true_places() { @has_true_places() }

  file = @get_or_404(id)
  @check_placed(file.team)
  @retention.set_pinned(id, file, is_pinned: false)
  proof same_files_stay_whole(old self, self)
  @retire_if_due(id, now)
}
