// Teams' files, each of which is a list of chunks. A file may be too large for one change, so it's
// built up as an upload, which nobody can see until it's finished. For the same reason, a deleted
// file goes in the trash, from which its chunks are released a batch at a time.
part file_uploads, file_copies, file_reads, file_trash, file_pins, file_retention, file_places
part file_laws, file_byte_laws, file_space_laws, file_due_laws

import error
import server/saved_state { Tx }
import server/store
import ./chunks { ChunkId, Chunks, Content, all_of, id_limit, times, Usage, Uses }
import ./policies { Policy, Rule }

pub type FileName = Text
  where 1 <= it.size <= 255 and not it.chars.any(c => c.is_unsafe_to_print()),
    "must be 1 to 255 bytes of visible text"

// A user's id, and the idempotency key that they sent with an upload.
pub type RetryKey = (Text, Text)

// What's known of a file once all of it has arrived, apart from its chunks.
pub data Label { name: FileName, sha256: Text, retry_key: RetryKey? = none }

pub data File { team: Text, size: Size, label: Label, uploaded_at: Moment }

data FileIndexes {
  team: store.Index<Text>,
  age: store.Index<(Text, Moment)>,
  content: store.Index<(Text, Text)>,
  retry_key: store.Index<(Text, Text, Text)>,
}

FileIndexes is store.Indexes<Text, File> {
  fn add_keys(edit self, _id: Text, file: File) {
    @team.add_amount(file.team, file.size)
    @age.add((file.team, file.uploaded_at))
    @content.add((file.team, file.label.sha256))
    if file.label.retry_key is some((user_id, key)) {
      @retry_key.add_unique((file.team, user_id, key))
    }
  }
}

// An upload that isn't added to for this long is abandoned, as after its request panics.
pub const upload_idle_limit = 5m

data Upload { team: Text, size: Size = 0, expires_at: Moment }
data UploadIndexes { expiries: store.Due }

UploadIndexes is store.Indexes<Text, Upload> {
  fn add_keys(edit self, _id: Text, upload: Upload) { @expiries.add(upload.expires_at) }
}

data RunningIndexes { team: store.Index<Text> }

RunningIndexes is store.Indexes<Text, Upload> {
  fn add_keys(edit self, _id: Text, upload: Upload) { @team.add_amount(upload.team, upload.size) }
}

data Discarded { team: Text, size: Size = 0, sweep_at: Moment }
data TrashIndexes { team: store.Index<Text>, sweeps: store.Due }

TrashIndexes is store.Indexes<Text, Discarded> {
  fn add_keys(edit self, _id: Text, discarded: Discarded) {
    @team.add_amount(discarded.team, discarded.size)
    @sweeps.add(discarded.sweep_at)
  }
}

// A file's id, and the offset in it where a piece begins.
type PieceKey = (Text, Int)
type Piece = (PieceKey, ChunkId)

// A number of pieces that one change or one read can handle.
pub type BatchSize = Int where 1 <= it <= 10_000

// A file keeps the id that it had as an upload, and keeps it in the trash too.
pub type Files {
  uploads: store.Table<Text, Upload, store.InMemory, UploadIndexes> = store.Table(),
  finished: store.Table<Text, File, store.InMemory, FileIndexes> = store.Table(),
  trash: store.Table<Text, Discarded, store.InMemory, TrashIndexes> = store.Table(),

  // Each upload that was begun since the server started, with the size that it has in the quota.
  // Any other was cut off, and counts as trash. That takes no write, which the store may refuse
  // after a crash on a full disk.
  running: store.Table<Text, Upload, store.Unsaved, RunningIndexes> = store.Table(),

  retention: Retention = Retention {},

  // A piece is one use of a chunk.
  pieces: Uses = store.Table(),
  chunks: Chunks = Chunks(),

  // Zeros, which the latest batch saved in place of each chunk that was already stored. Nothing
  // reads them. Other writers wait for a batch, so without them a member could time that wait, and
  // learn that another team holds their content.
  padding: store.Table<Int, List<u8>> = store.Table(),
}

pub Files is store.Tables

pub fn Files.new() -> Files { Files {} }

// These three find a finished file. Neither an upload nor what's in the trash is one.
pub fn Files.get(self, id: Str) -> File? { @finished.get(id) }

// This is for an id that a client sent.
pub fn Files.get_or_404(self, id: Str) -> File { error.found(@get(id)) }

// This is for an id that the store itself has just given, as from an index.
fn Files.get_or_panic(self, id: Str) -> File {
  @finished.get(id) else panic("a listed file has a row")
}

// The number and the total size of a team's files, counting its running uploads so far.
pub data Holdings { files: Int, bytes: Int }

pub fn Files.holdings_of(self, team: Str) -> Holdings {
  Holdings {
    files: @finished.count_by(it => it.team, team) + @running.count_by(it => it.team, team),
    bytes: @finished.sum_by(it => it.team, team) + @running.sum_by(it => it.team, team),
  }
}

pub fn Files.is_trimmed(self) -> Bool { @chunks.is_trimmed() }

pub fn Files.trim_records(edit self, max_rows: Int) {
  claim if (old self).is_whole() { @is_whole() and @keeps_bytes_of(old self) }

  @chunks.trim_records(max_rows)
  proof others_stay_whole(old self, self, "")
  proof same_pieces_cover(old self, self, "", @size_of("") else 0)
}

// Returns the chunk bytes that deleting these files would free. What's discarded is as good as
// gone, so it doesn't keep a chunk, and what it frees by itself isn't credited to these files.
pub fn Files.predict_deletion(self, ids: Set<Text>) -> Int {
  claim succeeds == every id in ids { @is_deletable(id) }
  claim if succeeds and @is_valid() { result == @needed_bytes() - @needed_without(ids.keys()) }

  @check_deletable(ids)
  (trashed, group) = (@discarded_ids(), ids.keys())
  in_trash = @chunks_of(trashed)
  with_group = in_trash + @chunks_of(group)
  prove if @is_valid() {
    @are_unneeded_uses(in_trash, []) and @are_unneeded_uses(with_group, group)
  } by {
    pieces_add_up(self, trashed, group)
  }

  // Releasing the trash leaves just what's needed.
  proof release_leaves_what_is_needed(self, in_trash, [], id_limit)

  // Releasing the group too leaves what's needed without it, so the difference is the group's.
  proof release_leaves_what_is_needed(self, with_group, group, id_limit)
  @chunks.predict_release(with_group) - @chunks.predict_release(in_trash)
}

// Returns the usage as it will be once the trash has been swept, so a deletion shows at once.
pub fn Files.usage(self, teams: [Text]) -> Usage {
  claim if @is_valid() { result.stored_bytes == @needed_bytes() }

  trashed = @discarded_ids()
  var releases = List<(Text, List<ChunkId>)>()
  for at, id in trashed {
    invariant every chunk: ChunkId {
      times(all_of(releases), chunk) == @pieces_among(trashed[..at], chunk)
    }

    proof one_more_file(self, trashed, at)
    team = @trash.get(id)?.team else @uploads.get(id)?.team else panic("a discarded id has a row")
    releases.push((team, @chunks_in(id)))
  }

  proof pieces_add_up(self, trashed, [])
  proof release_leaves_what_is_needed(self, all_of(releases), [], id_limit)
  @chunks.usage_after(teams, releases)
}

// Returns what's in the trash, and the uploads that were cut off and are on their way there.
fn Files.discarded_ids(self) -> List<Text> {
  claim every id: Text { result.has(id) == @is_discarded(id) }
  claim result.all_distinct(id => id)

  var ids = Set.of(@trash.all().keys())
  ids.extend(@cut_off_uploads())
  ids.keys()
}

// Returns the bytes of every chunk in the store, including those that only the trash holds.
pub fn Files.held_bytes(self) -> Int { @chunks.stored_bytes }

// Returns the chunk of each of these files' pieces.
fn Files.chunks_of(self, ids: [Text]) -> List<ChunkId> {
  proved require ids.all_distinct(id => id)
  claim every chunk: ChunkId { times(result, chunk) == @pieces_among(ids, chunk) }

  var found = List<ChunkId>()
  for at, id in ids {
    proof one_more_file(self, ids, at)
    found.append(@chunks_in(id))
  }

  found
}

fn Files.chunks_in(self, id: Str) -> List<ChunkId> {
  claim result == @pieces_of(id).map(piece => piece.1)

  var found = List<ChunkId>()
  spec var seen = @pieces.entries()[..0]
  for row in @pieces.all().under(id) {
    invariant found == seen.map(piece => piece.1)
    invariant every (key, chunk) in seen { key.0 == id and @pieces.row(key) == some(chunk) }
    invariant every j in 0..seen.size {
      every i in 0..j { seen[i].0.1 < seen[j].0.1 }
    }

    invariant every (key, _) in seen {
      every offset: Int { not _rest.rows_left().has((id, offset)) or key.1 < offset }
    }

    invariant every offset: Int {
      if @pieces.row((id, offset)) is some(chunk) {
        _rest.rows_left().has((id, offset)) or seen.has(((id, offset), chunk))
      }
    }

    found.push(row.value())
    spec seen = seen + [(row.key(), row.value())]
  }

  proof walk_is_complete(self, id, seen)
  found
}

// Part of `State.rules`. `is_member` says whether the change is made for a member of a team.
pub fn Files.check_rules(
  self,
  before: Files,
  edit tx: Tx,
  is_admin: Bool,
  is_member: fn(Str) -> Bool,
) {
  // A new table won't compile until it's listed here.
  Files { uploads, finished, trash, running: _, retention, pieces, chunks, padding: _ } = self
  chunks.check_rules(before.chunks, pieces, before.pieces, edit tx)

  changed_at = tx.now
  by_owners = finished.all_changes(before.finished, (id, was, now) => match (was, now) {
    (none, some(added)) => is_member(added.team)
    (some(deleted), none) =>
      is_admin or is_member(deleted.team) or before.may_retire(id, changed_at)
    else => false
  })

  kept_by_owners = tx.keeps_rule(
    "a file is only added by its team, and deleted by it, an administrator or its rule",
    by_owners,
  )
  proved require kept_by_owners

  retention.check_rules(before.retention, edit tx, is_admin, id => {
    before.finished.get(id) is some(file) and (is_admin or is_member(file.team))
  })

  pinned_stay =
    finished.all_changes(before.finished, (id, _, now) => now is not none or not @is_pinned(id))
  kept_pinned = tx.keeps_rule("a pinned file is never deleted", pinned_stay)
  proved require kept_pinned

  files_fixed = pieces.all_changes(before.pieces, ((id, _), _, _) => not finished.has(id))
  tx.guard_rule("a finished file's pieces never change", files_fixed)

  // An id that's in none of these tables would hold its chunks for ever.
  none_stranded = uploads.all_changes(before.uploads, (id, _, _) => @is_accounted_for(id))
    and finished.all_changes(before.finished, (id, _, _) => @is_accounted_for(id))
    and trash.all_changes(before.trash, (id, _, _) => @is_accounted_for(id))
    and pieces.all_changes(before.pieces, ((id, _), _, _) => @is_accounted_for(id))
  tx.guard_rule("every piece is part of an upload, a file or the trash", none_stranded)
}

fn Files.is_accounted_for(self, id: Str) -> Bool {
  @uploads.has(id) or @finished.has(id) or @trash.has(id) or @pieces.count_under(id) == 0
}
