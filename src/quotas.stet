// How much a team may store. Uploads and offers both ask here before they add to it.
import error
import tasks
import ./files
import ./state { database, State }

const max_files_per_team = 100_000

// This is short enough for an upload not to expire while it waits.
const max_sweep_wait = files.upload_idle_limit / 5

// Fails unless the team has room for this much more. Every file counts at its full size, because a
// discount for stored chunks would tell a member what other teams hold.
pub fn check_room(state: State, team: Str, more_files: Int, more_bytes: Int) {
  holdings = state.files.holdings_of(team)
  if holdings.bytes + more_bytes > state.quota_of(team) {
    fail error.forbidden("the team's files would exceed its quota", code: "over_quota")
  }

  if holdings.files + more_files > max_files_per_team {
    fail error.forbidden("the team has too many files", code: "too_many_files")
  }
}

// The trash isn't in the quota, and uploads can outrun the sweeps, so a team could fill the disk by
// uploading and deleting. This holds a batch back while the team's trash is larger than its quota.
// By the time that it gives up, it has slowed the upload to a trickle.
pub fn wait_for_sweeps(team: Str) {
  give_up_at = Clock.monotonic() + max_sweep_wait
  while has_too_much_trash(database.state(), team) and Clock.monotonic() < give_up_at {
    if tasks.sleep(100ms) is not :woke { return }
  }
}

fn has_too_much_trash(state: State, team: Str) -> Bool {
  state.files.trash_bytes_of(team) > state.quota_of(team)
}
