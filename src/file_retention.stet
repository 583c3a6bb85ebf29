// Pins, which keep a file from being deleted.
part of files

data Pin {}

pub fn Files.is_pinned(self, id: Str) -> Bool { @pins.has(id) }

spec fn Files.is_deletable(self, id: Str) -> Bool {
  @finished.row(id) is not none and @pins.row(id) is none
}

pub fn Files.pin(edit self, id: Str) {
  _ = @existing(id)
  @pins.put(id, Pin {})
}

pub fn Files.unpin(edit self, id: Str) {
  _ = @existing(id)
  @pins.remove(id)
}

fn Files.check_unpinned(self, id: Str) {
  if @is_pinned(id) {
    fail error.conflict(error.any_text("file {id} is pinned"), code: "pinned")
  }
}

// A missing file is refused ahead of a pinned one, wherever each is in the list.
fn Files.check_deletable(self, ids: Set<Text>) {
  for id in ids { _ = @existing(id) }
  for id in ids { @check_unpinned(id) }
}
