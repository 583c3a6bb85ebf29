// The routes for teams and their members, which administrators set up.
import error
import json { Json }
import server/http { Request, Response, SignedIn, Staff }
import server/verbs { Verbs }
import ./access
import ./state { database, Membership, State, Team }

pub fn add_routes(edit router: http.Router<Text>) {
  router.write("PUT /admin/teams/:team", put_team)
  router.read("GET /admin/teams/:team/members", list_members)
  router.write("PUT /admin/teams/:team/members/:name", add_member)
  router.write("DELETE /admin/teams/:team/members/:name", remove_member)
  router.read("GET /teams", list_own_teams)
}

const name_characters = ascii_set("abcdefghijklmnopqrstuvwxyz0123456789-_")

fn is_team_name(name: Str) -> Bool {
  1 <= name.size <= 64 and name.bytes.all(byte => name_characters.has(byte))
}

data TeamSettings is Json { quota_bytes: Size }
data TeamResponse is Json { name: Text, quota_bytes: Int }

// Creates the team, or changes its quota.
fn put_team(admin: Staff<Text>, request: Request, team: Str, wanted: TeamSettings) -> Response {
  error.check(is_team_name(team), "a team's name is 1 to 64 of a-z, 0-9, - and _", code: "bad_name")
  database.write(request, admin, (state, _) => {
    status: u16 = if state.teams.has(team) { 200 } else { 201 }
    state.teams.put(team, Team { quota_bytes: wanted.quota_bytes })
    http.json_of(status, TeamResponse { name: team, quota_bytes: wanted.quota_bytes })
  })
}

data MembersResponse is Json { members: List<Text> }

fn list_members(_: Staff<Text>, request: Request, team: Str) -> MembersResponse {
  accounts = database.members()
  keys = database.read(request, state => {
    _ = error.found(state.teams.get(team))
    state.memberships.all_with_key(it => it.team, team).keys()
  })

  // A closed account's memberships are removed a moment after it is.
  MembersResponse { members: keys.filter_map(((user_id, _)) => accounts.get(user_id)?.name) }
}

fn add_member(admin: Staff<Text>, request: Request, team: Str, name: Str) -> Response {
  database.write(request, admin, (state, tx) => {
    _ = error.found(state.teams.get(team))
    user = error.found(tx.members.by_name(name))
    state.memberships.put((user.id, team), Membership {})
    http.empty(204)
  })
}

fn remove_member(admin: Staff<Text>, request: Request, team: Str, name: Str) -> Response {
  database.write(request, admin, (state, tx) => {
    user = error.found(tx.members.by_name(name))
    _ = access.teammate(state, user.id, team)
    state.memberships.remove((user.id, team))
    tx.withhold_stored_responses(user.id)
    http.empty(204)
  })
}

pub data OwnTeam is Json { name: Text, quota_bytes: Int, used_bytes: Int }
pub data TeamsResponse is Json { teams: List<OwnTeam> }

fn list_own_teams(caller: SignedIn<Text>, request: Request) -> TeamsResponse {
  database.read(request, state => own_teams(state, caller.id))
}

pub fn own_teams(state: State, user_id: Str) -> TeamsResponse {
  teams = state.memberships.all().under(user_id).keys().map(((_, name)) => {
    OwnTeam {
      name,
      quota_bytes: state.quota_of(name),
      used_bytes: state.files.holdings_of(name).bytes,
    }
  })

  TeamsResponse { teams }
}
