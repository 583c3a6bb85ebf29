// The routes for teams, which administrators set up.
import error
import json { Json }
import server/http { Request, Response, Staff }
import server/verbs { Verbs }
import ./state { database, Team }

pub fn add_routes(edit router: http.Router<Text>) {
  router.write("PUT /admin/teams/:team", put_team)
}

const name_characters = ascii_set("abcdefghijklmnopqrstuvwxyz0123456789-_")

fn is_team_name(name: Str) -> Bool {
  1 <= name.size <= 64 and name.bytes.all(byte => name_characters.has(byte))
}

data TeamSettings is Json { quota_bytes: Size }
data TeamResponse is Json { name: Text, quota_bytes: Int }

// Creates the team, or changes its quota.
fn put_team(admin: Staff<Text>, request: Request, team: Str, wanted: TeamSettings) -> Response {
  error.check(is_team_name(team), "a team's name is 1 to 64 of a-z, 0-9, - and _", code: "bad_name")
  database.write(request, admin, (state, _) => {
    status: u16 = if state.teams.has(team) { 200 } else { 201 }
    state.teams.put(team, Team { quota_bytes: wanted.quota_bytes })
    http.json_of(status, TeamResponse { name: team, quota_bytes: wanted.quota_bytes })
  })
}
