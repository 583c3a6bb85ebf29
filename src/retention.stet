// The routes that set and show a team's retention rules, and the job that retires files by age. The
// preview of rules is in space.stet.
import error
import tasks
import server/http { Request, Response, SignedIn, Staff }
import server/jobs
import server/rules
import server/saved_state { Tx }
import server/verbs { Verbs }
import ./access
import ./files { Files, RuleKey }
import ./policies { Policy }
import ./space
import ./state { database, State }

const retire_batch_files = 1000

pub fn add_routes(edit router: http.Router<Text>) {
  // New rules can delete as much as a cleanup.
  router.with(space.limits, group => {
    // allow(mass-assignment): an administrator sets all of a policy
    group.write("PUT /admin/teams/:team/retention", set_rules)
  })

  router.read("GET /admin/teams/:team/retention", show_for_admin)
  router.read("GET /teams/:team/retention", show_for_member)
  router.background(() => jobs.when_due(database, state => state.files.alarm_times(), retire))
  router.background(() => {
    while not try_to_place_files() and tasks.sleep(1s) is :woke {}
  })
}

// The time by which a change decides what's due. A preview is a read, and only has the clock, but
// `tx.now` stays ahead of that for up to a minute after it's set back.
pub fn time_of(tx: Tx) -> Moment { min(tx.now, Clock.now()) }

// Makes every team's rules ready, and returns whether it could. This saves nothing, but after a
// crash on a full disk the store refuses any change until it has room.
pub fn try_to_place_files() -> Bool {
  for team in database.state().files.unplaced_teams() {
    database.change(rules.no_caller(), (state, tx) => {
      tx.allow_when_full()
      state.files.place_files(team)
    }) catch _ {
      return false
    }
  }

  true
}

fn set_rules(admin: Staff<Text>, request: Request, team: Str, wanted: Policy) -> Response {
  claim before Files.set_policy(_, _, _, _) { Tx.allow_when_full called }

  database.write(request, admin, (state, tx) => {
    tx.allow_when_full()
    _ = error.found(state.teams.get(team))
    state.files.set_policy(team, wanted, time_of(tx))
    http.json_of(200, wanted.sorted())
  })
}

fn show_for_admin(_: Staff<Text>, request: Request, team: Str) -> Policy {
  database.read(request, state => {
    _ = error.found(state.teams.get(team))
    state.files.policy_of(team).sorted()
  })
}

fn show_for_member(caller: SignedIn<Text>, request: Request, team: Str) -> Policy {
  database.read(request, state => own_policy(state, caller.id, team))
}

pub fn own_policy(state: State, user_id: Str, team: Str) -> Policy {
  claim succeeds == (state.memberships.row((user_id, team)) is not none)

  state.files.policy_of(access.teammate(state, user_id, team).team).sorted()
}

fn retire(edit state: State, edit tx: Tx, key: RuleKey) {
  claim before Files.retire(_, _, _, _, _) { Tx.allow_when_full called }

  tx.allow_when_full()
  state.files.retire(key, time_of(tx), tx.now, retire_batch_files)
}
