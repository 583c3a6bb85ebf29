// The steps by which a team gets a new file, which uploads and offers share. A request waits its
// turn, begins an upload, fills it, and finishes it. Each route fills it in its own way.
import error
import server/http { SignedIn }
import server/jobs
import server/rules
import server/saved_state { Tx }
import ./access
import ./files { FileName, Label, RetryKey }
import ./listing { FileResponse }
import ./quotas
import ./repeats { Retry }
import ./retention
import ./state { database, State }
import ./transfers

// An upload is filled a batch at a time, so that the length of a change doesn't grow with the file.
pub const batch_bytes = 2 << 20

pub data NewFile is http.Query { name: FileName }

// Where a new file's bytes come from: the request's body, or a file that its team already has.
pub type Origin = sent | copied

pub fn add_background_tasks(edit router: http.Router<Text>) {
  router.background(() => {
    jobs.when_due(database, state => state.files.upload_expiry_times(), abandon)
  })

  // These have already stopped counting, so this only has their chunks freed.
  router.background(() => {
    for id in database.state().files.cut_off_uploads() { abandon_now(id) }
  })
}

// Calls `handle` with the request's key, once earlier tries with that key have ended and the caller
// has room for another upload.
pub inline fn in_turn<R: Owned, E>(
  caller: SignedIn<Text>,
  team: Str,
  retry: Retry,
  handle: fn(RetryKey?) -> R fails E,
) -> R {
  retry_key: RetryKey? = retry.idempotency_key.map(key => (caller.id, key))
  transfers.after_earlier_tries(team, retry_key, () => {
    transfers.in_turn(caller.id, :up, () => handle(retry_key))
  })
}

// Begins an upload, and passes its id to `fill`, which adds the bytes and returns their label. The
// upload then becomes a file. If anything fails, it's abandoned.
pub inline fn create_file(
  caller: SignedIn<Text>,
  team: Str,
  origin: Origin,
  fill: fn(Str) -> Label fails error.Error,
) -> FileResponse {
  id = begin(caller, team)
  finish(caller, team, id, fill(id), origin) catch failure {
    // If this fails too, the upload is abandoned when it expires.
    as_cleanup(() => abandon_now(id)) catch _ {}
    fail failure
  }
}

// Returns the new upload's id.
fn begin(caller: SignedIn<Text>, team: Str) -> Text {
  database.change(caller, (state, tx) => {
    id = tx.new_id()
    add_upload(edit state, tx.user_id, team, id, tx.now)
    id
  })
}

pub fn add_upload(edit state: State, user_id: Str, team: Str, id: Str, now: Moment) {
  _ = access.teammate(state, user_id, team)
  quotas.check_room(state, team, more_files: 1, more_bytes: 0)
  state.files.check_placed(team)
  state.files.begin_upload(id, team, now)
}

// This is `pub` so that the routes' claims can say what comes before it.
pub fn finish(
  caller: SignedIn<Text>,
  team: Str,
  id: Str,
  label: Label,
  origin: Origin,
) -> FileResponse {
  database.change(caller, (state, tx) => {
    saved = add_file(edit state, tx.user_id, team, id, label, origin, tx.now)

    // A repeat gets the earlier file, and retires nothing.
    if saved.id == id { state.files.retire_after_upload(id, retention.time_of(tx)) }
    saved
  })
}

// Turns the upload into a file. If this fails, the caller has to discard the change.
pub fn add_file(
  edit state: State,
  user_id: Str,
  team: Str,
  id: Str,
  label: Label,
  origin: Origin,
  now: Moment,
) -> FileResponse {
  claim if succeeds and result.id == id and origin is :copied {
    state.files.holdings_of(team).bytes <= state.quota_of(team)
  }

  claim every body: List<u8> {
    if succeeds
        and result.id == id
        and (old state).files.is_whole()
        and (old state).files.has_all_of(id, body) {
      state.files.has_all_of(id, body) and state.files.is_match(id, team, label.sha256)
    }
  }

  _ = access.teammate(state, user_id, team)
  saved = match state.files.find_retried(team, label.retry_key) {
    // An earlier try that was cut off as it saved may have become a file after this one began.
    some((first_id, first)) => {
      state.files.abandon_upload(id, now)
      repeats.answer(state, first_id, first, label)
    }
    none => {
      file = state.files.finish_upload(id, label, now)
      if file.team != team { panic("an upload is finished by the request that began it") }
      listing.describe(state, id, file)
    }
  }

  // Bytes that were sent have counted in the quota since their batch was saved. Copied ones only
  // count from here on, so for them this is the check that decides.
  if origin is :copied and saved.id == id {
    quotas.check_room(state, team, more_files: 0, more_bytes: 0)
  }

  saved
}

// This has no caller, since the upload's sender may have just lost their access.
fn abandon_now(id: Str) {
  database.change(rules.no_caller(), (state, tx) => abandon(edit state, edit tx, id))
}

fn abandon(edit state: State, edit tx: Tx, id: Str) {
  tx.allow_when_full()
  state.files.abandon_upload(id, tx.now)
}
