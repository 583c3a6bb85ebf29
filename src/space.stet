// The administrators' routes that show how space is used, and recover it. What they report depends
// on every team's files, so no other module may ask for it (see package.stet).
import json { Json }
import server/http { Request, Response, Staff }
import server/verbs { Verbs }
import ./state { database }

// A body this large names over 100,000 files. A prediction reads a row for each of their pieces.
const limits = http.Options { max_body: 4 << 20, time_limit: 1h, cpu: 20s, memory: 4 << 30 }

pub fn add_routes(edit router: http.Router<Text>) {
  router.with(limits, group => {
    group.read("POST /admin/cleanups/preview", preview)
    group.write("POST /admin/cleanups", clean_up)
  })
}

// The ids of files, which may belong to several teams. Listing one twice gets 400.
data Cleanup is Json { files: Set<Text> }

data Preview is Json { files: Int, file_bytes: Int, freed_bytes: Int }

fn preview(_: Staff<Text>, request: Request, proposed: Cleanup) -> Preview {
  database.read(request, state => {
    Preview {
      files: proposed.files.size,
      file_bytes: proposed.files.keys().sum(id => Int(state.files.existing(id).size)),
      freed_bytes: state.files.predict_deletion(proposed.files),
    }
  })
}

// Deletes all of the files, or none if one is missing.
fn clean_up(admin: Staff<Text>, request: Request, wanted: Cleanup) -> Response {
  database.write(request, admin, (state, tx) => {
    tx.allow_when_full()
    for id in wanted.files { state.files.delete(id, tx.now) }
    http.empty(204)
  })
}
