// The route that downloads a file. It reads a batch at a time, so that a slow client holds no
// snapshot of the store, and it checks membership again for each batch.
import server/http { Request, SignedIn }
import server/verbs { Verbs }
import ./access
import ./files { File }
import ./state { database, State }
import ./transfers

const batch_pieces = 32

pub fn add_routes(edit router: http.Router<Text>) {
  router.with(http.Options { time_limit: transfers.time_limit }, group => {
    group.stream("GET /teams/:team/files/:id", download)
  })
}

fn download(caller: SignedIn<Text>, edit out: http.Stream, request: Request, team: Str, id: Str) {
  claim before own_file(_, user_id, _, _) { user_id == caller.id }
  claim before own_part(_, user_id, _, _, _) { user_id == caller.id }

  transfers.in_turn(caller.id, :down, () => send(caller, edit out, request, team, id))
}

// If the file is deleted meanwhile, the response breaks off short of its stated length.
fn send(caller: SignedIn<Text>, edit out: http.Stream, request: Request, team: Str, id: Str) {
  file = database.read(request, state => own_file(state, caller.id, team, id))
  if not out.start_download(file.label.name, file.size) { return }
  var sent = 0
  while sent < file.size {
    began_at = Clock.monotonic()
    part = database.read(request, state => own_part(state, caller.id, team, id, sent))
    if part.is_empty() { panic("a file has pieces up to its size") }

    // `tasks.sleep` is only good to a millisecond, and its error would show how long the read took.
    _ = Timer.sleep(began_at + least_read_time(part.size) - Clock.monotonic())
    if not out.write(part) { return }
    sent += part.size
  }
}

// Chunks that another team stored earlier take longer to read than ones that were just saved. To
// hide that, every part is held up to a time that it seldom needs.
fn least_read_time(bytes: Int) -> Duration { 2ms + 2ms * bytes / (1 << 20) }

pub fn own_file(state: State, user_id: Str, team: Str, id: Str) -> File {
  claim succeeds == access.is_own_file(state, user_id, team, id)

  access.file(state, access.teammate(state, user_id, team), id)
}

pub fn own_part(state: State, user_id: Str, team: Str, id: Str, offset: Size) -> List<u8> {
  claim succeeds == access.is_own_file(state, user_id, team, id)

  access.read_part(state, access.teammate(state, user_id, team), id, offset, batch_pieces)
}
