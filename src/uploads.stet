// The route that uploads a file, which fills an upload from the request's body. It holds only a
// batch in memory, and checks membership again for each. intake.stet has the steps before and after
// that.
import codec
import error
import sha256 { Sha256 }
import server/http { Created, Reply, Request, SignedIn }
import server/verbs { Verbs }
import ./access
import ./chunker
import ./chunks { Content }
import ./files { FileName, Label, RetryKey }
import ./intake { NewFile }
import ./listing { FileResponse }
import ./quotas
import ./repeats { Retry }
import ./state { database, State }
import ./transfers

const max_file_bytes = 16 << 30

// A slow upload saves a batch this often, even an empty one, so that it doesn't expire.
const save_interval = files.upload_idle_limit / 5

pub fn add_routes(edit router: http.Router<Text>) {
  options = http.Options {
    max_body: max_file_bytes,
    stream_body: true,
    time_limit: transfers.time_limit,
  }

  router.with(options, group => group.write_stream("POST /teams/:team/files", upload))
}

fn upload(
  caller: SignedIn<Text>,
  edit out: http.Stream,
  request: Request,
  team: Str,
  new: NewFile,
  retry: Retry,
) {
  // A client that resumes sends only the tail, which would pass for the newest export.
  is_whole = request.header("content-range") is none
  error.check(is_whole, "send the whole file, with no Content-Range")

  intake.in_turn(caller, team, retry, retry_key => {
    earlier =
      database.read(request, state => repeats.find_earlier(state, caller.id, team, retry_key))
    file = if earlier is none {
      receive_file(caller, edit out, request, team, new.name, retry_key)
    } else {
      receive_repeat(caller, edit out, request, team, new.name, retry_key)
    }

    out.send(Created(file).respond())
  })
}

fn receive_file(
  caller: SignedIn<Text>,
  edit out: http.Stream,
  request: Request,
  team: Str,
  name: FileName,
  retry_key: RetryKey?,
) -> FileResponse {
  // An upload only becomes a file once all of its body has been saved.
  claim before intake.finish(_, _, finished, _, _) { save_body(id: finished) returned _ }

  intake.create_file(caller, team, :sent, id => {
    Label { name, sha256: save_body(caller, edit out, request, team, id), retry_key }
  })
}

// A repeat's body is only hashed, so it needs no room in the quota.
fn receive_repeat(
  caller: SignedIn<Text>,
  edit out: http.Stream,
  request: Request,
  team: Str,
  name: FileName,
  retry_key: RetryKey?,
) -> FileResponse {
  var hash = Sha256.new()
  out.each_chunk(request, received => {
    _ = access.teammate(database.state(), caller.id, team)
    hash.add(received)
  })

  // The body may have taken hours, so look again.
  label = Label { name, sha256: codec.hex(hash.digest()), retry_key }
  database.read(request, state => repeats.answer_after_body(state, caller.id, team, label))
}

// Stores the request's body as the upload's chunks, and returns its SHA-256 in hex.
fn save_body(
  caller: SignedIn<Text>,
  edit out: http.Stream,
  request: Request,
  team: Str,
  id: Str,
) -> Text {
  claim if succeeds {
    save_batch never failed and http.Stream.each_chunk never failed
  }

  var pending = List<u8>(), hash = Sha256.new(), saved_at = Clock.monotonic()
  out.each_chunk(request, received => {
    hash.add(received)
    pending.extend(received)
    if pending.size >= intake.batch_bytes or Clock.monotonic() - saved_at >= save_interval {
      save_batch(caller, team, id, chunker.take_chunks(edit pending, has_ended: false))
      saved_at = Clock.monotonic()
    }
  })

  save_batch(caller, team, id, chunker.take_chunks(edit pending, has_ended: true))
  codec.hex(hash.digest())
}

fn save_batch(caller: SignedIn<Text>, team: Str, id: Str, take batch: List<List<u8>>) {
  quotas.wait_for_sweeps(team)
  var contents = List<Content>()
  for bytes in take batch { contents.push(Content.of(bytes)) }
  ready_at = Clock.monotonic() + least_save_time(size_of(contents))
  database.change(
    caller,
    (state, tx) => add_batch(edit state, tx.user_id, team, id, contents, tx.now),
  )
  _ = Timer.sleep(ready_at - Clock.monotonic())
}

pub fn add_batch(
  edit state: State,
  user_id: Str,
  team: Str,
  id: Str,
  contents: [Content],
  now: Moment,
) {
  _ = access.teammate(state, user_id, team)

  // This comes first, so that the time a refusal takes doesn't depend on what's stored either.
  quotas.check_room(state, team, more_files: 0, more_bytes: size_of(contents))
  state.files.append(id, contents, now)
}

fn size_of(contents: [Content]) -> Int { contents.sum(content => Int(content.bytes.size)) }

// `Files.append` pads a batch so that stored chunks take about as long to save as new ones. To hide
// what difference is left from its sender, every batch is held up to a time that it seldom needs.
fn least_save_time(bytes: Int) -> Duration { 20ms + 15ms * bytes / (1 << 20) }
