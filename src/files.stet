// Teams' files, each of which is a list of chunks. A file may be too large for one change, so it's
// built up as an upload, which nobody can see until it's finished.
import error
import server/store
import ./chunks { ChunkId, Chunks, Content }

pub type FileName = Text
  where 1 <= it.size <= 255 and not it.chars.any(c => c.is_unsafe_to_print()),
    "must be 1 to 255 bytes of visible text"

pub data File { team: Text, name: FileName, size: Size, sha256: Text, uploaded_at: Moment }
data FileIndexes { team: store.Index<Text> }

FileIndexes is store.Indexes<Text, File> {
  fn add_keys(edit self, _id: Text, file: File) { @team.add_amount(file.team, file.size) }
}

data Upload { team: Text, size: Size = 0 }
data UploadIndexes { team: store.Index<Text> }

UploadIndexes is store.Indexes<Text, Upload> {
  fn add_keys(edit self, _id: Text, upload: Upload) { @team.add_amount(upload.team, upload.size) }
}

// A piece is one use of a chunk. Its key is a file's id, and the offset in the file where it
// begins.
type Pieces = store.Table<(Text, Int), ChunkId, store.OnDisk>

// A file keeps the id that it had as an upload.
pub type Files {
  uploads: store.Table<Text, Upload, store.InMemory, UploadIndexes> = store.Table(),
  finished: store.Table<Text, File, store.InMemory, FileIndexes> = store.Table(),
  pieces: Pieces = store.Table(),
  chunks: Chunks = Chunks(),
}

pub Files is store.Tables

pub fn Files.new() -> Files { Files {} }

pub fn Files.begin_upload(edit self, id: Str, team: Str) { @uploads.insert(id, Upload { team }) }

// Adds these chunks to the end of an upload. It returns nothing, since a member mustn't learn which
// of them were already stored.
pub fn Files.append(edit self, id: Str, contents: [Content]) {
  var upload = @upload(id)
  for content in contents {
    @pieces.insert((id, upload.size), @chunks.add(upload.team, content))
    upload.size += content.bytes.size
  }

  @uploads.put(id, upload)
}

pub fn Files.finish_upload(edit self, id: Str, name: FileName, sha256: Str, now: Moment) -> File {
  upload = @upload(id)
  file = File { team: upload.team, name, size: upload.size, sha256, uploaded_at: now }
  @uploads.remove(id)
  @finished.insert(id, file)
  file
}

fn Files.upload(self, id: Str) -> Upload { error.found(@uploads.get(id)) }

pub fn Files.get(self, id: Str) -> File? { @finished.get(id) }

// Returns the bytes of a file's next `max_pieces` pieces. The first part is at offset 0, and each
// other begins where the one before it ended.
pub fn Files.read_part(self, id: Str, offset: Int, max_pieces: Int) -> List<u8> {
  var part = List<u8>()
  for piece in @pieces.all().under(id).from((id, offset)).limit(max_pieces) {
    if piece.key().1 != offset + part.size { panic("a file's pieces follow one another") }
    part.extend(@chunks.bytes_of(piece.value()))
  }

  part
}
