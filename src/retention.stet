// The routes that set and show a team's retention rules. Their preview is in space.stet.
import error
import server/http { Request, Response, SignedIn, Staff }
import server/verbs { Verbs }
import ./access
import ./policies { Policy }
import ./space
import ./state { database, State }

pub fn add_routes(edit router: http.Router<Text>) {
  // New rules can delete as much as a cleanup.
  router.with(space.limits, group => {
    // allow(mass-assignment): an administrator sets all of a policy
    group.write("PUT /admin/teams/:team/retention", set_rules)
  })

  router.read("GET /admin/teams/:team/retention", show_for_admin)
  router.read("GET /teams/:team/retention", show_for_member)
}

fn set_rules(admin: Staff<Text>, request: Request, team: Str, wanted: Policy) -> Response {
  database.write(request, admin, (state, tx) => {
    tx.allow_when_full()
    _ = error.found(state.teams.get(team))
    state.files.set_policy(team, wanted, tx.now)
    http.json_of(200, wanted.sorted())
  })
}

fn show_for_admin(_: Staff<Text>, request: Request, team: Str) -> Policy {
  database.read(request, state => {
    _ = error.found(state.teams.get(team))
    state.files.policy_of(team).sorted()
  })
}

fn show_for_member(caller: SignedIn<Text>, request: Request, team: Str) -> Policy {
  database.read(request, state => own_policy(state, caller.id, team))
}

pub fn own_policy(state: State, user_id: Str, team: Str) -> Policy {
  claim succeeds == (state.memberships.row((user_id, team)) is not none)

  state.files.policy_of(access.teammate(state, user_id, team).team).sorted()
}
