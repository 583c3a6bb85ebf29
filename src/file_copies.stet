// Building an upload from a file that its team already has. The copy gets pieces of its own, so it
// doesn't depend on that file afterward.
part of files

// Whether `id` is one of the team's files, and has this SHA-256.
pub spec fn Files.is_match(self, id: Str, team: Str, sha256: Str) -> Bool {
  @finished.row(id) is some(file) and file.team == team and file.label.sha256 == sha256
}

// Whether each of the team's files that has this SHA-256 is exactly `body`.
pub spec fn Files.is_name_of(self, team: Str, sha256: Str, body: [u8]) -> Bool {
  every id: Text {
    if @is_match(id, team, sha256) { @has_all_of(id, body) }
  }
}

// In a store that's whole, this means that its bytes are `body`.
pub spec fn Files.has_all_of(self, id: Str, body: [u8]) -> Bool {
  @matches(id, body) and @size_of(id) is some(size) and size == body.size
}

// Whether every listing, pin and quota is as it was in `before`.
pub spec fn Files.counts_same_as(self, before: Files) -> Bool {
  identical(@finished, before.finished)
    and identical(@running, before.running)
    and identical(@retention, before.retention)
}

// Whether both stores are whole, and have cut this file in the same places.
pub spec fn Files.cuts_like(self, other: Files, id: Str) -> Bool {
  @is_whole()
    and other.is_whole()
    and every offset: Int { @is_boundary(id, offset) == other.is_boundary(id, offset) }
}

// Returns one of the team's files that has this SHA-256, and its id. Another team's mustn't count,
// or a member would learn that it's there, and could read it by knowing only its SHA-256.
pub fn Files.find_content(self, team: Str, sha256: Str) -> (Text, File)? {
  claim match result {
    some((id, file)) => @is_match(id, team, sha256) and @finished.row(id) == some(file)
    none => every id: Text { not @is_match(id, team, sha256) }
  }

  [id] = @finished.all_with_key(it => it.content, (team, sha256)).limit(1).keys() else return none
  (id, @get_or_panic(id))
}

// How far a copy has got. It's `stuck` if no piece of the source begins where the copy ends, which
// takes an earlier source that was cut in other places.
pub type Progress = partial | complete | stuck

// Adds the next `max_bytes` of one of its team's files to an upload, and the rest of the piece that
// they end in. This leaves `running` alone, so a copy that's never finished never uses the quota.
pub fn Files.copy_part(edit self, id: Str, source: Str, max_bytes: Size, now: Moment) -> Progress {
  claim succeeds == ((old self).uploads.row(id) is not none)
  claim @counts_same_as(old self)
  claim if (old self).is_whole() { @is_whole() and @keeps_bytes_of(old self) }
  claim every body: List<u8> {
    if (old self).is_whole() and (old self).matches(id, body) and (old self).matches(source, body) {
      @matches(id, body)
    }
  }

  claim if succeeds {
    (result == :complete) == (@size_of(id) == @finished.row(source)?.size)
  }

  claim @uploads.differs_only_at(old @uploads, id)
  claim if fails or result == :stuck { identical(self, old self) }
  claim if succeeds and result != :stuck {
    @uploads.row(id) is some(row)
      and (old self).uploads.row(id)?.team == some(row.team)
      and row.expires_at == now + upload_idle_limit
  }

  // From one of the source's boundaries, it always gets on to the first that's far enough.
  claim if succeeds and (old self).is_whole() {
    (old self).size_of(id) is some(start)
      and @size_of(id) is some(end)
      and if (old self).is_boundary(source, start) {
        result != :stuck and (old self).is_next_boundary(source, start + max_bytes, end)
      } else {
        result == :stuck and end == start
      }
  }

  var upload = @upload(id)
  file = @get_or_panic(source)
  if file.team != upload.team { panic("a copy is of its own team's file") }
  proof pieces_have_chunks(self)
  if upload.size != file.size and not @pieces.has((source, upload.size)) { return :stuck }

  proof piece_ends_at_boundary(self, source, upload.size)
  goal = min(upload.size + max_bytes, file.size)
  while upload.size < goal {
    invariant if (old self).is_whole() {
      @is_valid()
        and @changed_only(id, old self)
        and @keeps_bytes_of(old self)
        and @covers(id, upload.size)
    }

    invariant if (old self).is_whole() {
      upload.size <= file.size
        and (old self).is_boundary(source, upload.size)
        and every offset: Int {
          not (goal <= offset < upload.size and (old self).is_boundary(source, offset))
        }
    }

    // Each piece has the bytes that the source has at the same offset.
    invariant every body: List<u8> {
      if (old self).is_whole()
          and (old self).matches(id, body)
          and (old self).matches(source, body) {
        @matches(id, body)
      }
    }

    proof piece_ends_at_boundary(old self, source, upload.size)

    // The claims above say nothing of a call that panics, so this shows that the piece is there.
    prove if (old self).is_whole() { @piece_at(source, upload.size) is not none }
    upload.size += @copy_piece(id, upload.team, upload.size, source)
  }

  upload.expires_at = now + upload_idle_limit
  spec before = self
  spec end = upload.size
  @uploads.put(id, upload)
  proof same_pieces_stay_valid(before, self)
  proof same_pieces_cover(before, self, id, end)
  proof others_stay_whole(old self, self, id)
  if upload.size == file.size { :complete } else { :partial }
}

// Whether `end` is the file's first boundary from `offset` on, or its end if it's not that long.
spec fn Files.is_next_boundary(self, id: Str, offset: Int, end: Int) -> Bool {
  opaque
  @finished.row(id) is some(file)
    and min(offset, Int(file.size)) <= end <= file.size
    and @is_boundary(id, end)
    and every other: Int { not (offset <= other < end and @is_boundary(id, other)) }
}

// Two stores that cut a file alike end each part of its copy in the same place.
pub proof fn copies_keep_pace(one: Files, other: Files, id: Str, source: Str, max_bytes: Size) {
  claim if one.lists_same_files_as(other)
      and one.cuts_like(other, source)
      and one.size_of(id) is some(start) {
    one.is_boundary(source, start) == other.is_boundary(source, start) and every end: Int {
      every other_end: Int {
        if one.is_next_boundary(source, start + max_bytes, end)
            and other.is_next_boundary(source, start + max_bytes, other_end) {
          end == other_end
        }
      }
    }
  }
}

// Returns the piece's size.
fn Files.copy_piece(edit self, id: Str, team: Str, offset: Size, source: Str) -> Size {
  claim if (old self).is_valid() and (old self).is_owner(team, id) { @is_valid() }
  claim if (old self).is_valid() {
    (old self).piece_at(source, offset) is some(bytes)
      and result == bytes.size
      and (old self).piece_at(id, offset) is none
      and @piece_at(id, offset) == some(bytes)
  }

  claim every key: PieceKey {
    (key.0 == id and key.1 == offset)
      or @piece_at(key.0, key.1) == (old self).piece_at(key.0, key.1)
  }

  claim if (old self).is_valid() and (old self).covers(id, offset) and result > 0 {
    @covers(id, offset + result)
  }

  proof pieces_have_chunks(self)
  chunk = @pieces.get((source, offset)) else panic("a file's pieces follow one another")
  @pieces.insert((id, offset), chunk)
  size = @chunks.reuse(team, chunk)
  proof next_piece_covers(old self, self, id, offset, @chunks.bytes_at(chunk) else [])
  size
}
