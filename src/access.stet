// Who may do what. Administrators' routes take `Staff`, and every other route that touches a team's
// data gets a `Teammate` from here.
import error
import server/http { Request, SignedIn }
import server/saved_state { Tx }
import ./files { BatchSize, File }
import ./state { admin_role, database, State }

// Shows that a user belongs to `team`. It can't be saved, so each read or change makes its own, and
// a member who is removed loses access at once.
pub check Teammate { pub readonly team: Text }

pub spec fn is_own_file(state: State, user_id: Str, team: Str, id: Str) -> Bool {
  state.memberships.row((user_id, team)) is not none
    and state.files.get(id) is some(found)
    and found.team == team
}

// Another team gets 404, as if it didn't exist.
pub fn teammate(state: State, user_id: Str, team: Str) -> Teammate {
  claim succeeds == (state.memberships.row((user_id, team)) is not none)
  claim if succeeds { result.team == team }

  if not state.memberships.has((user_id, team)) { fail error.not_found() }
  Teammate { team }
}

// Another team's file gets 404 too.
pub fn file(state: State, asker: Teammate, id: Str) -> File {
  claim if succeeds { result.team == asker.team }

  file_of_team(state, asker.team, id)
}

// This checks no membership, so it's for administrators' routes.
pub fn file_of_team(state: State, team: Str, id: Str) -> File {
  found = error.found(state.files.get(id))
  if found.team != team { fail error.not_found() }
  found
}

pub fn read_part(
  state: State,
  asker: Teammate,
  id: Str,
  offset: Size,
  max_pieces: BatchSize,
) -> List<u8> {
  claim if succeeds { state.files.get(id)?.team == some(asker.team) }
  claim every body: List<u8> {
    if succeeds and state.files.matches(id, body) and offset <= body.size {
      appears_at(body, result, offset)
    }
  }

  _ = file(state, asker, id)
  state.files.read_part(id, offset, max_pieces)
}

// Returns the other administrators' ids, or nothing if the caller isn't one. This reads every
// account, so it's done ahead of a change. None is added while the server is serving.
pub fn fellow_admins(caller: SignedIn<Text>, request: Request) -> List<Text> {
  if caller.role < admin_role { return [] }
  accounts = database.members()
  admins = request.compute(() => accounts.list().items.filter(member => member.role >= admin_role))
  admins.map(admin => copy admin.id).filter(id => id != caller.id)
}

// `fellow_ids` may have left since they were listed, so this looks them up again.
pub fn is_last_admin(tx: Tx, fellow_ids: [Text]) -> Bool {
  tx.role >= admin_role and fellow_ids.all(id => tx.members.get(id) is none)
}
