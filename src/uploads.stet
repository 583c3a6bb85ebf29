// The route that uploads a file. It saves a batch at a time, so that neither memory nor the length
// of a change grows with the file, and it checks membership again for each batch.
import codec
import error
import sha256 { Sha256 }
import server/http { Created, Reply, Request, SignedIn }
import server/jobs
import server/rules
import server/saved_state { Tx }
import server/verbs { Verbs }
import ./access
import ./chunker
import ./chunks { Content }
import ./files { FileName, Label, RetryKey }
import ./listing { FileResponse }
import ./quotas
import ./repeats { Retry }
import ./retention
import ./state { database, State }
import ./transfers

const max_file_bytes = 16 << 30
pub const batch_bytes = 2 << 20

// A slow upload saves a batch this often, even an empty one, so that it doesn't expire.
const save_interval = files.upload_idle_limit / 5

pub fn add_routes(edit router: http.Router<Text>) {
  options = http.Options {
    max_body: max_file_bytes,
    stream_body: true,
    time_limit: transfers.time_limit,
  }

  router.with(options, group => group.write_stream("POST /teams/:team/files", upload))

  router.background(() => {
    jobs.when_due(database, state => state.files.upload_expiry_times(), abandon)
  })

  // These have already stopped counting, so this only has their chunks freed.
  router.background(() => {
    for id in database.state().files.cut_off_uploads() { abandon_now(id) }
  })
}

pub data NewFile is http.Query { name: FileName }

fn upload(
  caller: SignedIn<Text>,
  edit out: http.Stream,
  request: Request,
  team: Str,
  new: NewFile,
  retry: Retry,
) {
  // A client that resumes sends only the tail, which would pass for the newest export.
  is_whole = request.header("content-range") is none
  error.check(is_whole, "send the whole file, with no Content-Range")

  retry_key: RetryKey? = retry.idempotency_key.map(key => (caller.id, key))
  transfers.after_earlier_tries(team, retry_key, () => {
    transfers.in_turn(caller.id, :up, () => {
      save(caller, edit out, request, team, new.name, retry_key)
    })
  })
}

fn save(
  caller: SignedIn<Text>,
  edit out: http.Stream,
  request: Request,
  team: Str,
  name: FileName,
  retry_key: RetryKey?,
) {
  // An upload only becomes a file once all of its body has been saved.
  claim before finish(_, _, finished, _) { receive(id: finished) returned _ }

  earlier = database.read(request, state => repeats.find_earlier(state, caller.id, team, retry_key))

  // A repeat stores nothing, so it needs no room in the quota.
  if earlier is not none {
    label = Label { name, sha256: receive_repeat(caller, edit out, request, team), retry_key }

    // The body may have taken hours, so look again.
    repeated =
      database.read(request, state => repeats.answer_after_body(state, caller.id, team, label))
    return out.send(Created(repeated).respond())
  }

  saved = with_new_upload(caller, team, id => {
    digest = receive(caller, edit out, request, team, id)
    finish(caller, team, id, Label { name, sha256: digest, retry_key })
  })

  out.send(Created(saved).respond())
}

// Begins an upload, and passes its id to `fill`. If that fails, the upload is abandoned.
pub inline fn with_new_upload(
  caller: SignedIn<Text>,
  team: Str,
  fill: fn(Str) -> FileResponse fails error.Error,
) -> FileResponse {
  id = begin(caller, team)
  fill(id) catch failure {
    // If this fails too, the upload is abandoned when it expires.
    as_cleanup(() => abandon_now(id)) catch _ {}
    fail failure
  }
}

// Returns the new upload's id.
fn begin(caller: SignedIn<Text>, team: Str) -> Text {
  database.change(caller, (state, tx) => {
    id = tx.new_id()
    add_upload(edit state, tx.user_id, team, id, tx.now)
    id
  })
}

pub fn add_upload(edit state: State, user_id: Str, team: Str, id: Str, now: Moment) {
  _ = access.teammate(state, user_id, team)
  quotas.check_room(state, team, more_files: 1, more_bytes: 0)
  state.files.check_placed(team)
  state.files.begin_upload(id, team, now)
}

fn finish(caller: SignedIn<Text>, team: Str, id: Str, label: Label) -> FileResponse {
  database.change(caller, (state, tx) => {
    saved = add_file(edit state, tx.user_id, team, id, label, tx.now)

    // A repeat gets the earlier file, and retires nothing.
    if saved.id == id { state.files.retire_after_upload(id, retention.time_of(tx)) }
    saved
  })
}

pub fn add_file(
  edit state: State,
  user_id: Str,
  team: Str,
  id: Str,
  label: Label,
  now: Moment,
) -> FileResponse {
  _ = access.teammate(state, user_id, team)

  // An earlier try that was cut off as it saved may have become a file after this one began.
  if state.files.find_retried(team, label.retry_key) is some((first_id, first)) {
    state.files.abandon_upload(id, now)
    return repeats.answer(state, first_id, first, label)
  }

  file = state.files.finish_upload(id, label, now)
  if file.team != team { panic("an upload is finished by the request that began it") }
  listing.describe(state, id, file)
}

// This has no caller, since the upload's sender may have just lost their access.
fn abandon_now(id: Str) {
  database.change(rules.no_caller(), (state, tx) => abandon(edit state, edit tx, id))
}

fn abandon(edit state: State, edit tx: Tx, id: Str) {
  tx.allow_when_full()
  state.files.abandon_upload(id, tx.now)
}

// Returns the SHA-256 of the request's body in hex, and stores nothing.
fn receive_repeat(
  caller: SignedIn<Text>,
  edit out: http.Stream,
  request: Request,
  team: Str,
) -> Text {
  var hash = Sha256.new()
  out.each_chunk(request, received => {
    _ = access.teammate(database.state(), caller.id, team)
    hash.add(received)
  })

  codec.hex(hash.digest())
}

// Stores the request's body as the upload's chunks, and returns its SHA-256 in hex.
fn receive(
  caller: SignedIn<Text>,
  edit out: http.Stream,
  request: Request,
  team: Str,
  id: Str,
) -> Text {
  claim if succeeds {
    save_batch never failed and http.Stream.each_chunk never failed
  }

  var pending = List<u8>(), hash = Sha256.new(), saved_at = Clock.monotonic()
  out.each_chunk(request, received => {
    hash.add(received)
    pending.extend(received)
    if pending.size >= batch_bytes or Clock.monotonic() - saved_at >= save_interval {
      save_batch(caller, team, id, chunker.take_chunks(edit pending, has_ended: false))
      saved_at = Clock.monotonic()
    }
  })

  save_batch(caller, team, id, chunker.take_chunks(edit pending, has_ended: true))
  codec.hex(hash.digest())
}

fn save_batch(caller: SignedIn<Text>, team: Str, id: Str, take batch: List<List<u8>>) {
  quotas.wait_for_sweeps(team)
  var contents = List<Content>()
  for bytes in take batch { contents.push(Content.of(bytes)) }
  ready_at = Clock.monotonic() + least_save_time(size_of(contents))
  database.change(
    caller,
    (state, tx) => add_batch(edit state, tx.user_id, team, id, contents, tx.now),
  )
  _ = Timer.sleep(ready_at - Clock.monotonic())
}

pub fn add_batch(
  edit state: State,
  user_id: Str,
  team: Str,
  id: Str,
  contents: [Content],
  now: Moment,
) {
  _ = access.teammate(state, user_id, team)

  // This comes first, so that the time a refusal takes doesn't depend on what's stored either.
  quotas.check_room(state, team, more_files: 0, more_bytes: size_of(contents))
  state.files.append(id, contents, now)
}

fn size_of(contents: [Content]) -> Int { contents.sum(content => Int(content.bytes.size)) }

// `Files.append` pads a batch so that stored chunks take about as long to save as new ones. To hide
// what difference is left from its sender, every batch is held up to a time that it seldom needs.
fn least_save_time(bytes: Int) -> Duration { 20ms + 15ms * bytes / (1 << 20) }
