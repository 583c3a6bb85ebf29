// Deleting files, and freeing their chunks afterward.
import server/http { Request, Response, SignedIn }
import server/jobs
import server/saved_state { Tx }
import server/verbs { Verbs }
import ./access
import ./state { database, State }

const sweep_batch_pieces = 250

pub fn add_routes(edit router: http.Router<Text>) {
  router.write("DELETE /teams/:team/files/:id", delete)
  router.background(() => jobs.when_due(database, state => state.files.sweep_times(), sweep))
}

// This touches no chunk, so neither its reply nor its time shows whether any was shared.
fn delete(caller: SignedIn<Text>, request: Request, team: Str, id: Str) -> Response {
  database.write(request, caller, (state, tx) => {
    tx.allow_when_full()
    delete_own(edit state, tx.user_id, team, id, tx.now)
    http.empty(204)
  })
}

pub fn delete_own(edit state: State, user_id: Str, team: Str, id: Str, now: Moment) {
  claim succeeds
    == (access.is_own_file(old state, user_id, team, id) and not (old state).files.is_pinned(id))

  _ = access.file(state, access.teammate(state, user_id, team), id)
  state.files.delete(id, now)
}

fn sweep(edit state: State, edit tx: Tx, id: Str) {
  tx.allow_when_full()
  state.files.sweep(id, sweep_batch_pieces)
}
