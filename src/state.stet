// The stored data, and the rules that every change to it follows.
import server/saved_state { Tx }
import server/store
import ./files { Files }

// The role, in server/members, of those who run the service.
pub const admin_role = 1

pub data Team { quota_bytes: Size }

pub data Membership {}
pub data MembershipIndexes { team: store.Index<Text> }

pub MembershipIndexes is store.Indexes<(Text, Text), Membership> {
  fn add_keys(edit self, key: (Text, Text), _membership: Membership) { @team.add(key.1) }
}

pub type State {
  pub teams: store.Table<Text, Team> = store.Table(),  // by name

  // by user id and team
  pub memberships: store.Table<(Text, Text), Membership, store.InMemory, MembershipIndexes> =
    store.Table(),

  pub files: Files = Files(),
}

pub State is store.Tables

pub const database = saved_state.Database<State>.new()

pub fn State.quota_of(self, team: Str) -> Size {
  @teams.get(team)?.quota_bytes else panic("teams are never removed")
}

// Runs as a user who has closed their account. The files that they uploaded are their team's, and
// stay.
pub fn State.remove_member(edit self, edit tx: Tx, _member_id: Str) {
  _ = @memberships.remove_range(:under(tx.user_id))
}

pub State is saved_state.Stored {
  keeps_members = true

  // If a rule is broken, nothing is saved. state.tests breaks each one on purpose.
  fn rules(before: State, after: State, edit tx: Tx) {
    // A new table won't compile until it's listed here.
    State { teams, memberships, files } = after
    is_admin = tx.role >= admin_role

    teams_by_admin = teams.all_changes(before.teams, (_, _, _) => is_admin)
    kept_teams_by_admin = tx.keeps_rule("only an administrator changes a team", teams_by_admin)
    proved require kept_teams_by_admin

    added_by_admin = memberships.all_changes(before.memberships, ((user_id, _), _, now) => {
      is_admin or (now is none and user_id == tx.user_id)
    })

    kept_added_by_admin = tx.keeps_rule(
      "only an administrator changes a membership, apart from leaving",
      added_by_admin,
    )
    proved require kept_added_by_admin

    user = copy tx.user_id
    files.check_rules(before.files, edit tx, is_admin, team => before.memberships.has((user, team)))

    // This is proved for every route and job, and never runs.
    if not tx.skips_proof {
      proved require if before.files.is_whole() {
        files.is_whole() and files.keeps_bytes_of(before.files)
      }

      proved require if before.files.has_true_places() { files.has_true_places() }
      proved require files.adds_only_newest(before.files)
    }
  }
}
