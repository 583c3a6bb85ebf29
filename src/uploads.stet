// The route that uploads a file. It saves a batch at a time, so that neither memory nor the length
// of a change grows with the file, and it checks membership again for each batch.
import codec
import error
import sha256 { Sha256 }
import server/http { Created, Reply, Request, SignedIn }
import server/jobs
import server/rules
import server/saved_state { Tx }
import server/verbs { Verbs }
import ./access
import ./chunker
import ./chunks { Content }
import ./files { FileName }
import ./listing
import ./state { database, State }

const max_file_bytes = 16 << 30
const max_files_per_team = 100_000
const batch_bytes = 2 << 20

// A slow upload saves a batch this often, even an empty one, so that it doesn't expire.
const save_interval = files.upload_idle_limit / 5

pub fn add_routes(edit router: http.Router<Text>) {
  options = http.Options { max_body: max_file_bytes, stream_body: true, time_limit: 24h }
  router.with(options, group => group.write_stream("POST /teams/:team/files", upload))

  router.background(() => {
    jobs.when_due(database, state => state.files.upload_expiry_times(), abandon)
  })
}

data NewFile is http.Query { name: FileName }

fn upload(
  caller: SignedIn<Text>,
  edit out: http.Stream,
  request: Request,
  team: Str,
  new: NewFile,
) {
  id = database.change(caller, (state, tx) => {
    new_id = tx.new_id()
    state.files.begin_upload(new_id, access.teammate(state, tx.user_id, team).team, tx.now)
    check_quota(state, team)
    new_id
  })

  response = {
    digest = receive(caller, edit out, request, team, id)
    database.write(request, caller, (state, tx) => {
      _ = access.teammate(state, tx.user_id, team)
      file = state.files.finish_upload(id, new.name, digest, tx.now)
      Created(listing.describe(id, file)).respond()
    })
  } catch failure {
    // If this fails too, the upload is abandoned when it expires. It has no caller, since they may
    // have just lost their access.
    as_cleanup(
      () => database.change(rules.no_caller(), (state, tx) => abandon(edit state, edit tx, id))
    ) catch _ {}
    fail failure
  }

  out.send(response)
}

// Fails if the change has left the team over a limit. Every file counts at its full size, because a
// discount for stored chunks would tell a member what other teams hold.
fn check_quota(state: State, team: Str) {
  holdings = state.files.holdings_of(team)
  if holdings.bytes > state.quota_of(team) {
    fail error.forbidden("the team's files would exceed its quota", code: "over_quota")
  }

  if holdings.files > max_files_per_team {
    fail error.forbidden("the team has too many files", code: "too_many_files")
  }
}

fn abandon(edit state: State, edit tx: Tx, id: Str) {
  tx.allow_when_full()
  state.files.abandon_upload(id, tx.now)
}

// Stores the request's body as the upload's chunks, and returns its SHA-256 in hex.
fn receive(
  caller: SignedIn<Text>,
  edit out: http.Stream,
  request: Request,
  team: Str,
  id: Str,
) -> Text {
  var pending = List<u8>(), hash = Sha256.new(), saved_at = Clock.monotonic()
  out.each_chunk(request, received => {
    hash.add(received)
    pending.extend(received)
    if pending.size >= batch_bytes or Clock.monotonic() - saved_at >= save_interval {
      save_batch(caller, team, id, chunker.take_chunks(edit pending, has_ended: false))
      saved_at = Clock.monotonic()
    }
  })

  save_batch(caller, team, id, chunker.take_chunks(edit pending, has_ended: true))
  codec.hex(hash.digest())
}

fn save_batch(caller: SignedIn<Text>, team: Str, id: Str, take batch: List<List<u8>>) {
  var contents = List<Content>()
  for bytes in take batch { contents.push(Content.of(bytes)) }
  database.change(caller, (state, tx) => {
    _ = access.teammate(state, tx.user_id, team)
    state.files.append(id, contents, tx.now)
    check_quota(state, team)
  })
}
