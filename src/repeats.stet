// Answering an upload or an offer whose idempotency key already has a file. The library can't
// compare a streamed body with an earlier one, so each file's label keeps its own key.
import error
import server/http
import ./access
import ./files { File, Label, RetryKey }
import ./listing { FileResponse }
import ./state { State }

pub data Retry is http.Header { idempotency_key: IdempotencyKey? }
pub type IdempotencyKey = Text where it.size <= 255

pub fn find_earlier(state: State, user_id: Str, team: Str, retry_key: RetryKey?) -> (Text, File)? {
  state.files.find_retried(access.teammate(state, user_id, team).team, retry_key)
}

// A repeat gets the first file, so long as it has the same name and content.
pub fn answer(state: State, id: Str, first: File, repeat: Label) -> FileResponse {
  if repeat != first.label {
    fail error.conflict("that key was used for a different upload", code: "key_reused")
  }

  listing.describe(state, id, first)
}

// Answers a repeated upload once its body has arrived, by which time the first file may have gone.
pub fn answer_after_body(state: State, user_id: Str, team: Str, label: Label) -> FileResponse {
  (id, first) = find_earlier(state, user_id, team, label.retry_key)
    else fail error.conflict("the file was deleted meanwhile, so send it again", code: "deleted")
  answer(state, id, first, label)
}
