const now = Moment.epoch()

test "an offer counts in the limit on files, but `send_it` and a repeat come first" {
  set_time_limit(120s)
  var state = intake.ann_in(["red"])
  label = Label { name: "export.csv", sha256: "stored" }
  keyed = Label { ..label, retry_key: ("ann", "k") }
  for number in 1..100_000 { state.files.begin_upload("{number}", "red", now) }
  _ = intake.add_file(edit state, "ann", "red", "1", keyed, :sent, now)

  expect look_up(state, "ann", "red", label) is none
  intake.add_upload(edit state, "ann", "red", "last", now)
  expect copy_batch(edit state, "ann", "red", "last", label.sha256, now)
  expect intake.add_file(edit state, "ann", "red", "last", label, :copied, now).id == "last"

  expect look_up(state, "ann", "red", label) fails error.Error {
    status: 403,
    code: "too_many_files",
    ..,
  }

  expect look_up(state, "ann", "red", Label { ..label, sha256: "new" }) fails error.Error {
    code: "send_it",
    ..,
  }

  expect look_up(state, "ann", "red", keyed)?.id == some("1")
}
