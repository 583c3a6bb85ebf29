// The routes that pin and unpin a file.
import server/http { Request, Response, SignedIn, Staff }
import server/saved_state { Tx }
import server/verbs { Verbs }
import ./access
import ./files { Files }
import ./retention
import ./state { database, State }

pub fn add_routes(edit router: http.Router<Text>) {
  router.write("PUT /teams/:team/files/:id/pin", pin)
  router.write("DELETE /teams/:team/files/:id/pin", unpin)
  router.write("PUT /admin/teams/:team/files/:id/pin", pin_for_admin)
  router.write("DELETE /admin/teams/:team/files/:id/pin", unpin_for_admin)
}

fn pin(caller: SignedIn<Text>, request: Request, team: Str, id: Str) -> Response {
  database.write(request, caller, (state, tx) => {
    pin_own(edit state, tx.user_id, team, id)
    http.empty(204)
  })
}

fn unpin(caller: SignedIn<Text>, request: Request, team: Str, id: Str) -> Response {
  claim before Files.unpin(_, _, _) { Tx.allow_when_full called }

  database.write(request, caller, (state, tx) => {
    tx.allow_when_full()
    unpin_own(edit state, tx.user_id, team, id, retention.time_of(tx))
    http.empty(204)
  })
}

pub fn pin_own(edit state: State, user_id: Str, team: Str, id: Str) {
  claim succeeds == access.is_own_file(old state, user_id, team, id)

  _ = access.file(state, access.teammate(state, user_id, team), id)
  state.files.pin(id)
}

pub fn unpin_own(edit state: State, user_id: Str, team: Str, id: Str, now: Moment) {
  claim succeeds
    == (access.is_own_file(old state, user_id, team, id) and (old state).files.is_placed(team))

  _ = access.file(state, access.teammate(state, user_id, team), id)
  state.files.unpin(id, now)
}

fn pin_for_admin(admin: Staff<Text>, request: Request, team: Str, id: Str) -> Response {
  database.write(request, admin, (state, _) => {
    _ = access.file_of_team(state, team, id)
    state.files.pin(id)
    http.empty(204)
  })
}

fn unpin_for_admin(admin: Staff<Text>, request: Request, team: Str, id: Str) -> Response {
  claim before Files.unpin(_, _, _) { Tx.allow_when_full called }

  database.write(request, admin, (state, tx) => {
    tx.allow_when_full()
    _ = access.file_of_team(state, team, id)
    state.files.unpin(id, retention.time_of(tx))
    http.empty(204)
  })
}
