// The stored data, and the rules that every change to it follows.
import server/saved_state { Tx }
import server/store

// The role, in server/members, of those who run the service.
pub const admin_role = 1

pub data Team { quota_bytes: Size }

pub type State {
  pub teams: store.Table<Text, Team> = store.Table(),  // by name
}

pub State is store.Tables

pub const database = saved_state.Database<State>.new()

pub State is saved_state.Stored {
  keeps_members = true

  // If a rule is broken, nothing is saved. state.tests breaks each one on purpose.
  fn rules(before: State, after: State, edit tx: Tx) {
    // A new table won't compile until it's listed here.
    State { teams } = after
    is_admin = tx.role >= admin_role

    teams_by_admin = teams.all_changes(before.teams, (_, _, _) => is_admin)
    tx.guard_rule("only an administrator changes a team", teams_by_admin)
  }
}
