// The route that makes a file from its SHA-256 alone, if the team already has that content. An
// offer is an upload whose batches are copied from a stored file. intake.stet has its other steps.
import error
import json { Json }
import server/http { Created, Request, SignedIn }
import server/verbs { Verbs }
import ./access
import ./files { Label }
import ./intake { NewFile }
import ./listing { FileResponse }
import ./quotas
import ./repeats { Retry }
import ./state { database, State }
import ./transfers

pub const route = "POST /teams/:team/known-files"

pub fn add_routes(edit router: http.Router<Text>) {
  // An upload's CPU time is counted afresh at each read, but an offer reads nothing as it works.
  // The largest takes about a minute of it. A route that isn't a stream gets 40 times `cpu` in all.
  options = http.Options { time_limit: transfers.time_limit, cpu: 60s, cancel_on_disconnect: true }
  router.with(options, group => group.write(route, offer))
}

type Digest = Text
  where it.size == 64 and it.bytes.all(digit => digit is '0'..='9' | 'a'..='f'),
    "must be 64 lowercase hex digits"

data Offer is Json { sha256: Digest }

// A body that's too large isn't an `Offer`, so it gets 400 as any other such body does.
pub fn body_too_large() -> error.Error { error.bad_request("send just a sha256") }

fn offer(
  caller: SignedIn<Text>,
  request: Request,
  team: Str,
  new: NewFile,
  retry: Retry,
  offered: Offer,
) -> Created<FileResponse> {
  intake.in_turn(caller, team, retry, retry_key => {
    label = Label { name: new.name, sha256: offered.sha256, retry_key }
    repeated = database.read(request, state => look_up(state, caller.id, team, label))
    Created(repeated else copy_file(caller, team, label))
  })
}

// Fails if the offer would be refused, and returns the first file if it's a repeat.
pub fn look_up(state: State, user_id: Str, team: Str, label: Label) -> FileResponse? {
  if repeats.find_earlier(state, user_id, team, label.retry_key) is some((id, first)) {
    return repeats.answer(state, id, first, label)
  }

  _ = choose_source(state, user_id, team, label.sha256, more_files: 1)
  none
}

// Returns the id of a file to copy, and fails unless the team has room for all of it.
pub fn choose_source(state: State, user_id: Str, team: Str, sha256: Str, more_files: Int) -> Text {
  claim if succeeds {
    access.is_own_file(state, user_id, team, result) and state.files.is_match(result, team, sha256)
  }

  // Only the team's own files decide whether a member gets `send_it`, and room doesn't.
  claim if state.memberships.row((user_id, team)) is not none {
    (fails error.Error { status: 404, .. })
      == every id: Text { not state.files.is_match(id, team, sha256) }
  }

  _ = access.teammate(state, user_id, team)
  (id, source) = state.files.find_content(team, sha256) else fail send_it()
  quotas.check_room(state, team, more_files, more_bytes: source.size)
  id
}

fn send_it() -> error.Error {
  error.new(404, "the team doesn't have that content, so upload it", code: "send_it")
}

fn copy_file(caller: SignedIn<Text>, team: Str, label: Label) -> FileResponse {
  // An offer only becomes a file once all of it has been copied, and then has its room checked.
  claim before intake.finish(_, _, finished, named, origin) {
    origin is :copied and last copy_next_batch(id: finished, sha256: named.sha256) returned true
  }

  intake.create_file(caller, team, :copied, id => {
    while not copy_next_batch(caller, team, id, label.sha256) {}
    label
  })
}

fn copy_next_batch(caller: SignedIn<Text>, team: Str, id: Str, sha256: Str) -> Bool {
  quotas.wait_for_sweeps(team)
  database.change(
    caller,
    (state, tx) => copy_batch(edit state, tx.user_id, team, id, sha256, tx.now),
  )
}

// Returns whether the copy is complete. Each batch looks for a source again, since another offer
// may have retired the last one, and left a file that does as well.
pub fn copy_batch(
  edit state: State,
  user_id: Str,
  team: Str,
  id: Str,
  sha256: Str,
  now: Moment,
) -> Bool {
  // If the copy had only bytes that the SHA-256 names, it still does, and it ends with all of them.
  claim every body: List<u8> {
    if succeeds
        and (old state).files.is_whole()
        and (old state).files.is_name_of(team, sha256, body)
        and (old state).files.matches(id, body) {
      state.files.matches(id, body) and result == state.files.has_all_of(id, body)
    }
  }

  // Until it's finished, an offer adds no file, retires none and uses no quota.
  claim state.files.counts_same_as((old state).files)
  claim if succeeds { state.memberships.row((user_id, team)) is not none }

  source = choose_source(state, user_id, team, sha256, more_files: 0)
  match state.files.copy_part(id, source, intake.batch_bytes, now) {
    :partial => false
    :complete => true
    :stuck => fail send_it()
  }
}
