// Building up an upload, and finishing or abandoning it.
part of files

pub fn Files.begin_upload(edit self, id: Str, team: Str, now: Moment) {
  claim if (old self).is_whole() { @is_whole() and @keeps_bytes_of(old self) }
  claim @size_of(id) == some(0)
  claim every body: List<u8> {
    if (old self).is_valid() { @matches(id, body) }
  }

  if @finished.has(id) or @trash.has(id) { panic("an upload has a new id") }
  upload = Upload { team, expires_at: now + upload_idle_limit }
  @uploads.insert(id, upload)
  @running.put(id, upload)
  proof same_pieces_stay_valid(old self, self)
}

// Adds these chunks to the end of an upload. It returns nothing, since a member mustn't learn which
// of them were already stored.
pub fn Files.append(edit self, id: Str, contents: [Content], now: Moment) {
  claim succeeds == ((old self).uploads.row(id) is not none)

  // Each content gets a piece, right after the one before, whose chunk has exactly its bytes.
  claim if succeeds {
    (old self).uploads.row(id) is some(start) and every i in 0..contents.size {
      @has_piece(id, start.size + total_size(contents[..i]), contents[i].bytes)
    }
  }

  // So if these are the next bytes of `body`, the upload still matches it.
  claim if succeeds and (old self).is_valid() and (old self).size_of(id) is some(start) {
    @size_of(id) is some(end) and end == start + total_size(contents) and every body: List<u8> {
      if (old self).matches(id, body) and appears_at(body, joined(contents), start) {
        @matches(id, body)
      }
    }
  }

  claim @chunks.keeps_all_of((old self).chunks)
  claim if (old self).is_whole() { @is_whole() and @keeps_bytes_of(old self) }
  claim if (old self).is_valid() { @changed_only(id, old self) }

  var upload = @upload(id)
  spec start_size = upload.size
  _ = @padding.remove_range(:all)
  for at, content in contents {
    invariant upload.size == start_size + total_size(contents[..at])
    invariant if (old self).is_valid() {
      @is_valid() and @changed_only(id, old self) and @keeps_bytes_of(old self)
    }

    invariant if (old self).is_whole() { @covers(id, upload.size) }
    invariant every body: List<u8> {
      if (old self).is_valid()
          and (old self).matches(id, body)
          and appears_at(body, joined(contents), start_size) {
        @matches(id, body)
      }
    }

    invariant every i in 0..at {
      @has_piece(id, start_size + total_size(contents[..i]), contents[i].bytes)
    }

    proof joined_has_each(contents, at, start_size)
    stored_before = @chunks.stored_bytes
    @add_piece(id, upload.team, upload.size, content)
    upload.size += content.bytes.size
    if @chunks.stored_bytes == stored_before {
      @padding.put(at, List.filled(content.bytes.size, u8(0)))
    }
  }

  upload.expires_at = now + upload_idle_limit
  spec before = self
  @uploads.put(id, upload)
  @running.put(id, upload)
  proof same_pieces_stay_valid(before, self)
  proof same_pieces_cover(before, self, id, start_size + total_size(contents))
  proof others_stay_whole(old self, self, id)
}

fn Files.add_piece(edit self, id: Str, team: Str, offset: Size, content: Content) {
  claim @has_piece(id, offset, content.bytes)
  claim @chunks.keeps_all_of((old self).chunks)
  claim if (old self).is_valid() and (old self).is_owner(team, id) { @is_valid() }
  claim (old self).piece_at(id, offset) is none and @piece_at(id, offset) == some(content.bytes)
  claim if (old self).is_valid() {
    every key: PieceKey {
      (key.0 == id and key.1 == offset)
        or @piece_at(key.0, key.1) == (old self).piece_at(key.0, key.1)
    }
  }

  claim if (old self).is_valid() and (old self).covers(id, offset) {
    @covers(id, offset + content.bytes.size)
  }

  proof pieces_have_chunks(self)
  @pieces.insert((id, offset), @chunks.add(team, content))
  proof next_piece_covers(old self, self, id, offset, content.bytes)
}

pub fn Files.finish_upload(edit self, id: Str, label: Label, now: Moment) -> File {
  claim succeeds == ((old self).uploads.row(id) is not none)
  claim if (old self).is_whole() { @is_whole() and @keeps_bytes_of(old self) }
  claim @has_same_pieces(id, old self)
  claim if (old self).has_true_places() { @has_true_places() }
  claim @finished.differs_only_at(old @finished, id)
  claim if succeeds { (old self).are_all_before(result.team, result.uploaded_at) }
  claim if succeeds {
    (old self).finished.row(id) is none and (old self).uploads.row(id)?.team == some(result.team)
  }

  claim if succeeds {
    @finished.row(id) == some(result) and (old self).size_of(id) == some(result.size)
  }

  upload = @upload(id)
  uploaded_at = @time_of_upload(upload.team, now)
  file = File { team: upload.team, size: upload.size, label, uploaded_at }
  @uploads.remove(id)
  @running.remove(id)
  @finished.insert(id, file)
  @retention.put_place(id, file)
  proof same_pieces_cover(old self, self, id, file.size)
  proof others_stay_whole(old self, self, id)
  file
}

// That's `now`, unless the team has a file that's stamped as late, as after the clock is set back.
// A tie won't do, since files that tie are listed in the order that their uploads began.
fn Files.time_of_upload(self, team: Str, now: Moment) -> Moment {
  claim @are_all_before(team, result)
  claim if @are_all_before(team, now) { result == now }

  [newest] = @finished.all_by(it => it.age).under(team).reversed().limit(1).keys() else return now
  latest = @get_or_panic(newest).uploaded_at
  if latest + 1ms == latest { panic("no stamp is as late as a Moment can be") }
  prove @get_or_panic(newest).team == team
  prove every id: Text {
    if @finished.row(id) is some(file) and file.team == team { file.uploaded_at <= latest }
  }

  if latest < now { now } else { latest + 1ms }
}

fn Files.upload(self, id: Str) -> Upload {
  @uploads.get(id) else fail error.new(408, "the upload stalled for too long", code: "expired")
}

pub fn Files.upload_expiry_times(self) -> store.Times<Text> { @uploads.times(it => it.expiries) }

// Returns the uploads that were begun before the server started, and are still to be abandoned.
pub fn Files.cut_off_uploads(self) -> List<Text> {
  @uploads.all().keys().filter(id => not @running.has(id))
}

// Does nothing if the upload has already been finished or abandoned.
pub fn Files.abandon_upload(edit self, id: Str, now: Moment) {
  claim if (old self).is_whole() { @is_whole() and @keeps_bytes_of(old self) }

  upload = @uploads.get(id) else return
  @uploads.remove(id)
  @running.remove(id)
  @trash.insert(id, Discarded { team: upload.team, size: upload.size, sweep_at: now })
  proof same_pieces_stay_valid(old self, self)
}
