// Who may do what. Administrators' routes take `Staff`, and every other route that touches a team's
// data gets a `Teammate` from here.
import error
import ./state { State }

// Shows that a user belongs to `team`. It can't be saved, so each read or change makes its own, and
// a member who is removed loses access at once.
pub check Teammate { pub readonly team: Text }

// Another team gets 404, as if it didn't exist.
pub fn teammate(state: State, user_id: Str, team: Str) -> Teammate {
  claim succeeds == (state.memberships.row((user_id, team)) is not none)
  claim if succeeds { result.team == team }

  if not state.memberships.has((user_id, team)) { fail error.not_found() }
  Teammate { team }
}
