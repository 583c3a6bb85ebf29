// How files are described to clients.
import json { Json }
import ./files { File }

// Members are sent this, so it says nothing about chunks.
pub data FileResponse is Json { id: Text, name: Text, size: Int, sha256: Text, uploaded_at: Moment }

pub fn describe(id: Str, file: File) -> FileResponse {
  FileResponse {
    id,
    name: file.name,
    size: file.size,
    sha256: file.sha256,
    uploaded_at: file.uploaded_at,
  }
}
