// These tests break each rule in `State.rules` on purpose. The routes never do, so nothing else
// would notice if a rule were weakened or removed. The rules on private tables are tested in
// file_checks.tests and chunks.tests.
import ./files { Label }
import ./policies { Policy, Rule }

// Returns the name of a rule that refuses this edit, or "" if none does. The user "root" is an
// administrator.
fn broken_rule(user_id: Str, make_edit: fn(edit State)) -> Text {
  before = sample_state()
  role = if user_id == "root" { admin_role } else { 0 }
  var after = copy before, tx = saved_state.fake_tx(user_id, Moment.epoch(), role)
  make_edit(edit after)
  saved_state.run_rules(before, after, edit tx)
  if tx.broken_rule is some(rule) { "{rule.text()}" } else { "" }
}

fn sample_state() -> State {
  var state = State {}
  state.teams.put("red", Team { quota_bytes: 100 })
  state.memberships.put(("ann", "red"), Membership {})
  for id in ["a", "pinned"] { add_file(edit state, id) }
  state.files.pin("pinned")
  state
}

test "only an administrator changes a team" {
  expect broken_rule("root", state => state.teams.put("red", Team { quota_bytes: 999 })) == ""
  expect broken_rule("ann", state => state.teams.put("red", Team { quota_bytes: 999 }))
    == "only an administrator changes a team"
}

test "only an administrator changes a membership, apart from leaving" {
  rule = "only an administrator changes a membership, apart from leaving"
  expect broken_rule("root", state => state.memberships.put(("bo", "red"), Membership {})) == ""
  expect broken_rule("bo", state => state.memberships.put(("bo", "red"), Membership {})) == rule
  expect broken_rule("ann", state => state.memberships.remove(("ann", "red"))) == ""
  expect broken_rule("bo", state => state.memberships.remove(("ann", "red"))) == rule
}

fn add_file(edit state: State, id: Str) {
  state.files.begin_upload(id, "red", Moment.epoch())
  _ = state.files.finish_upload(id, Label { name: "export.csv", sha256: "" }, Moment.epoch())
}

test "a file is only added by its team, and deleted by it, an administrator or its rule" {
  rule = "a file is only added by its team, and deleted by it, an administrator or its rule"
  for (user, adding, deleting) in [
    ("ann", "", ""),
    ("root", rule, ""),
    ("bo", rule, rule),
    ("", rule, rule),
  ] {
    expect broken_rule(user, state => add_file(edit state, "b")) == adding
    expect broken_rule(user, state => state.files.delete("a", Moment.epoch())) == deleting
  }
}

test "a file is only pinned or unpinned by its team or an administrator" {
  rule = "a file is only pinned or unpinned by its team or an administrator"
  for (user, broken) in [("ann", ""), ("root", ""), ("bo", rule), ("", rule)] {
    expect broken_rule(user, state => state.files.pin("a")) == broken
    expect broken_rule(user, state => state.files.unpin("pinned", Moment.epoch())) == broken
  }
}

test "only an administrator changes a team's rules" {
  policy = Policy { rules: [Rule { prefix: "", keep_last: 9 }] }
  for (user, broken) in [("root", ""), ("ann", "only an administrator changes a team's rules")] {
    expect broken_rule(user, state => state.files.set_policy("red", policy, Moment.epoch()))
      == broken
  }
}
