// Building an upload from a file that its team already has. The copy gets pieces of its own, so it
// doesn't depend on that file afterward.
part of files

// Returns one of the team's files that has this SHA-256, and its id. Another team's mustn't count,
// or a member would learn that it's there, and could read it by knowing only its SHA-256.
pub fn Files.find_content(self, team: Str, sha256: Str) -> (Text, File)? {
  [id] = @finished.all_with_key(it => it.content, (team, sha256)).limit(1).keys() else return none
  (id, @listed(id))
}

// How far a copy has got. It's `stuck` if no piece of the source begins where the copy ends, which
// takes an earlier source that was cut in other places.
pub type Progress = partial | complete | stuck

// Adds the next `max_bytes` of one of its team's files to an upload, and the rest of the piece that
// they end in. This leaves `running` alone, so a copy that's never finished never uses the quota.
pub fn Files.copy_part(edit self, id: Str, source: Str, max_bytes: Size, now: Moment) -> Progress {
  var upload = @upload(id)
  file = @listed(source)
  if file.team != upload.team { panic("a copy is of its own team's file") }
  if upload.size != file.size and not @pieces.has((source, upload.size)) { return :stuck }

  goal = min(upload.size + max_bytes, file.size)
  while upload.size < goal {
    upload.size += @copy_piece(id, upload.team, upload.size, source)
  }

  upload.expires_at = now + upload_idle_limit
  @uploads.put(id, upload)
  if upload.size == file.size { :complete } else { :partial }
}

// Returns the piece's size.
fn Files.copy_piece(edit self, id: Str, team: Str, offset: Size, source: Str) -> Size {
  chunk = @pieces.get((source, offset)) else panic("a file's pieces follow one another")
  @pieces.insert((id, offset), chunk)
  @chunks.reuse(team, chunk)
}
