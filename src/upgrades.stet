// Brings data that an earlier build saved up to date. A chunk's record used to list all of its
// teams, and an upload can run out of CPU time rewriting a long list.
import tasks
import server/http
import server/rules
import ./state { database }

const trim_batch_rows = 5000

pub fn add_background_task(edit router: http.Router<Text>) {
  router.background(() => {
    while not try_to_trim_records() and tasks.sleep(5s) is :woke {}
  })
}

// Returns whether it finished. It can't on a full disk, but the data is still good meanwhile.
pub fn try_to_trim_records() -> Bool {
  while not database.state().files.is_trimmed() {
    database.change(
      rules.no_caller(),
      (state, _) => state.files.trim_records(trim_batch_rows),
    ) catch _ {
      return false
    }
  }

  true
}
