// Teams' files, each of which is a list of chunks. A file may be too large for one change, so it's
// built up as an upload, which nobody can see until it's finished. For the same reason, a deleted
// file goes in the trash, from which its chunks are released a batch at a time.
//
// This file has the tables, and each part has one job. Those whose names end in `laws` are never
// run. They define the terms that the others' claims use, and prove facts about them.
part file_uploads, file_copies, file_reads, file_trash, file_space, file_checks
part file_pins, file_retention, file_places, file_trimming
part file_laws, file_byte_laws, file_space_laws, file_due_laws

import error
import server/saved_state { Tx }
import server/store
import ./chunks { ChunkId, Chunks, Content, all_of, id_limit, times, Usage, Uses }
import ./policies { Policy, Rule }

pub type FileName = Text
  where 1 <= it.size <= 255 and not it.chars.any(c => c.is_unsafe_to_print()),
    "must be 1 to 255 bytes of visible text"

// A user's id, and the idempotency key that they sent with an upload.
pub type RetryKey = (Text, Text)

// What's known of a file once all of it has arrived, apart from its chunks.
pub data Label { name: FileName, sha256: Text, retry_key: RetryKey? = none }

pub data File { team: Text, size: Size, label: Label, uploaded_at: Moment }

data FileIndexes {
  team: store.Index<Text>,
  age: store.Index<(Text, Moment)>,
  content: store.Index<(Text, Text)>,
  retry_key: store.Index<(Text, Text, Text)>,
}

FileIndexes is store.Indexes<Text, File> {
  fn add_keys(edit self, _id: Text, file: File) {
    @team.add_amount(file.team, file.size)
    @age.add((file.team, file.uploaded_at))
    @content.add((file.team, file.label.sha256))
    if file.label.retry_key is some((user_id, key)) {
      @retry_key.add_unique((file.team, user_id, key))
    }
  }
}

// An upload that isn't added to for this long is abandoned, as after its request panics.
pub const upload_idle_limit = 5m

data Upload { team: Text, size: Size = 0, expires_at: Moment }
data UploadIndexes { expiries: store.Due }

UploadIndexes is store.Indexes<Text, Upload> {
  fn add_keys(edit self, _id: Text, upload: Upload) { @expiries.add(upload.expires_at) }
}

data RunningIndexes { team: store.Index<Text> }

RunningIndexes is store.Indexes<Text, Upload> {
  fn add_keys(edit self, _id: Text, upload: Upload) { @team.add_amount(upload.team, upload.size) }
}

data Discarded { team: Text, size: Size = 0, sweep_at: Moment }
data TrashIndexes { team: store.Index<Text>, sweeps: store.Due }

TrashIndexes is store.Indexes<Text, Discarded> {
  fn add_keys(edit self, _id: Text, discarded: Discarded) {
    @team.add_amount(discarded.team, discarded.size)
    @sweeps.add(discarded.sweep_at)
  }
}

// A file's id, and the offset in it where a piece begins.
type PieceKey = (Text, Int)
type Piece = (PieceKey, ChunkId)

// A number of pieces that one change or one read can handle.
pub type BatchSize = Int where 1 <= it <= 10_000

// A file keeps the id that it had as an upload, and keeps it in the trash too.
pub type Files {
  uploads: store.Table<Text, Upload, store.InMemory, UploadIndexes> = store.Table(),
  finished: store.Table<Text, File, store.InMemory, FileIndexes> = store.Table(),
  trash: store.Table<Text, Discarded, store.InMemory, TrashIndexes> = store.Table(),

  // Each upload that was begun since the server started, with the size that it has in the quota.
  // Any other was cut off, and counts as trash. That takes no write, which the store may refuse
  // after a crash on a full disk.
  running: store.Table<Text, Upload, store.Unsaved, RunningIndexes> = store.Table(),

  retention: Retention = Retention {},

  // A piece is one use of a chunk.
  pieces: Uses = store.Table(),
  chunks: Chunks = Chunks(),

  // Zeros, which the latest batch saved in place of each chunk that was already stored. Nothing
  // reads them. Other writers wait for a batch, so without them a member could time that wait, and
  // learn that another team holds their content.
  padding: store.Table<Int, List<u8>> = store.Table(),
}

pub Files is store.Tables

pub fn Files.new() -> Files { Files {} }

// These three find a finished file. Neither an upload nor what's in the trash is one.
pub fn Files.get(self, id: Str) -> File? { @finished.get(id) }

// This is for an id that a client sent.
pub fn Files.get_or_404(self, id: Str) -> File { error.found(@get(id)) }

// This is for an id that the store itself has just given, as from an index.
fn Files.get_or_panic(self, id: Str) -> File {
  @finished.get(id) else panic("a listed file has a row")
}
