import ./chunks { Content }
import ./policies { Policy }
import ./state { Membership, Team }
import ./uploads

const now = Moment.epoch()

// Returns a store in which Ann belongs to these teams, each with room only for empty files.
pub fn ann_in(teams: [Str]) -> State {
  var state = State {}
  for team in teams {
    state.teams.put(team, Team { quota_bytes: 0 })
    state.memberships.put(("ann", team), Membership {})
  }

  state
}

test "a team may have 100,000 files, counting its uploads, and no more" {
  set_time_limit(120s)
  var state = ann_in(["red", "blue"])
  for number in 1..100_000 { state.files.begin_upload("{number}", "red", now) }
  add_upload(edit state, "ann", "red", "last", now)
  expect add_upload(edit state, "ann", "red", "extra", now) fails error.Error {
    status: 403,
    code: "too_many_files",
    ..,
  }

  expect add_upload(edit state, "ann", "blue", "another team's", now) succeeds

  // The last upload can still be finished, and then counts as a file until it's deleted.
  uploads.add_batch(edit state, "ann", "red", "last", [], now)
  _ = add_file(
    edit state,
    "ann",
    "red",
    "last",
    Label { name: "export.csv", sha256: "" },
    :sent,
    now,
  )
  expect add_upload(edit state, "ann", "red", "extra", now) fails error.Error {
    status: 403,
    code: "too_many_files",
    ..,
  }

  state.files.delete("last", now)
  expect add_upload(edit state, "ann", "red", "extra", now) succeeds
}

test "of two uploads with one key, the later is dropped and gets the earlier's file" {
  var state = ann_in(["red"])
  label = Label { name: "export.csv", sha256: "", retry_key: ("ann", "k") }
  for id in ["a", "b"] { add_upload(edit state, "ann", "red", id, now) }
  for id in ["a", "b"] {
    expect add_file(edit state, "ann", "red", id, label, :sent, now).id == "a"
  }

  expect state.files.holdings_of("red").files == 1
}

test "no upload begins and no file is unpinned until the team's rules are ready" {
  var state = ann_in(["red"])
  add_upload(edit state, "ann", "red", "a", now)
  _ = add_file(edit state, "ann", "red", "a", Label { name: "export.csv", sha256: "" }, :sent, now)
  state.files.set_policy("red", Policy { rules: [] }, now)

  files.forget_places(edit state.files)
  expect add_upload(edit state, "ann", "red", "b", now) fails error.Error { status: 503, .. }
  expect state.files.unpin("a", now) fails error.Error { status: 503, .. }
  state.files.place_files("red")
  expect add_upload(edit state, "ann", "red", "b", now) succeeds
  expect state.files.unpin("a", now) succeeds
}

test "if the quota is lowered after its last batch, only a copy is refused as it ends" {
  origin = each(Origin.all)
  var state = ann_in(["red"])
  state.files.begin_upload("a", "red", now)
  state.files.append("a", [Content.of(copy "12345".bytes)], now)
  label = Label { name: "export.csv", sha256: "" }
  match origin {
    :sent => expect add_file(edit state, "ann", "red", "a", label, origin, now).size == 5
    :copied => expect add_file(
      edit state,
      "ann",
      "red",
      "a",
      label,
      origin,
      now,
    ) fails error.Error { code: "over_quota", .. }
  }
}
