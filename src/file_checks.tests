// Returns the name of a rule that refuses this edit, or "" if none does. It starts from a file "a",
// and a file "b" that's in the trash.
fn broken_rule(make_edit: fn(edit Files)) -> Text {
  var before = Files()
  for id in ["a", "b"] { before.add(id, "red", ["one "]) }
  before.delete("b", now)
  var after = copy before, tx = saved_state.fake_tx("ann", now)
  make_edit(edit after)
  after.check_rules(before, edit tx, false, _ => true)
  if tx.broken_rule is some(rule) { "{rule.text()}" } else { "" }
}

test "a finished file never changes" {
  expect broken_rule(files => files.sweep("b", 9)) == ""
  expect broken_rule(
    files => files.pieces.insert(("a", 4), files.chunks.add("red", contents(["x"])[0]))
  ) == "a finished file's pieces never change"
  expect broken_rule(files => {
    _ = files.finished.update("a", file => { file.size = 1 })
  }) != ""
}

test "a change that has no caller deletes only files that are due" {
  later = now + 5s
  var before = Files()
  for id in ["a", "b"] { before.add(id, "red", []) }
  before.set_policy(
    "red",
    Policy { rules: [Rule { prefix: "", keep_last: 1, keep_seconds: 5 }] },
    now,
  )
  for (id, time, is_allowed) in [
    ("a", later, true),
    ("a", later - 1ms, false),
    ("b", later, false),
  ] {
    var after = copy before, tx = saved_state.fake_tx("", time)
    after.delete(id, time)
    after.check_rules(before, edit tx, false, _ => false)
    expect (tx.broken_rule is none) == is_allowed
  }
}

test "a pinned file is never deleted" {
  expect broken_rule(files => {
    files.delete("a", now)
    files.retention.pins.put("a", Pin {})
  }) == "a pinned file is never deleted"
}

test "every piece is part of an upload, a file or the trash" {
  rule = "every piece is part of an upload, a file or the trash"
  expect broken_rule(files => files.trash.remove("b")) == rule
  expect broken_rule(files => files.finished.remove("a")) == rule
}

test "a chunk's uses are its pieces" {
  rule = "a chunk counts every use, and isn't freed while it has one"
  expect broken_rule(files => files.chunks.release("red", [0])) == rule
  expect broken_rule(files => files.pieces.remove(("b", 0))) == rule
}
