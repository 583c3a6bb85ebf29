const now = Moment.epoch()
const label = Label { name: "export.csv", sha256: "" }

fn contents(texts: [Str]) -> List<Content> { texts.map(text => Content.of(copy text.bytes)) }

fn Files.add(edit self, id: Str, team: Str, texts: [Str]) {
  @begin_upload(id, team, now)
  @append(id, contents(texts), now)
  _ = @finish_upload(id, label, now)
}

test "a file is read back in parts, and only once its upload is finished" {
  var files = Files()
  files.begin_upload("a", "red", now)
  files.append("a", contents(["one ", "two "]), now)
  files.append("a", contents(["one ", "three"]), now)
  expect files.get("a") is none
  expect files.finish_upload("a", label, now).size == 17

  expect files.read_part("a", 0, 3) == "one two one ".bytes
  expect files.read_part("a", 12, 3) == "three".bytes
  expect files.chunks.stored_bytes == 13
}

test "files that share chunks keep their own order" {
  var files = Files()
  files.add("a", "red", ["one ", "two "])
  files.add("ab", "blue", ["two ", "one "])
  expect files.read_part("a", 0, 9) == "one two ".bytes
  expect files.read_part("ab", 0, 9) == "two one ".bytes
  expect files.chunks.stored_bytes == 8
}

test "a deleted file's chunks are freed in batches, apart from those that are still used" {
  var files = Files()
  files.add("a", "red", ["one ", "two ", "one ", "three"])
  files.add("ab", "blue", ["two "])
  files.delete("a", now)
  expect files.get("a") is none and files.chunks.stored_bytes == 13

  for stored in [13, 4, 4] {
    files.sweep("a", 2)
    expect files.chunks.stored_bytes == stored
  }

  expect files.trash.size() == 0 and files.pieces.size() == 1
  expect files.read_part("ab", 0, 9) == "two ".bytes
}

test "an abandoned upload can't go on, and frees its chunks" {
  var files = Files()
  files.begin_upload("a", "red", now)
  files.append("a", contents(["one "]), now)
  files.abandon_upload("a", now)
  expect files.append("a", contents(["two "]), now) fails error.Error { status: 408, .. }
  expect files.finish_upload("a", label, now) fails error.Error { status: 408, .. }
  files.sweep("a", 9)
  expect files.chunks.stored_bytes == 0
}

test "abandoning an upload that was finished leaves the file" {
  var files = Files()
  files.add("a", "red", ["one "])
  files.abandon_upload("a", now)
  expect files.get("a") is not none and files.trash.size() == 0
}

// Returns the name of a rule that refuses this edit, or "" if none does. It starts from a file "a",
// and a file "b" that's in the trash.
fn broken_rule(make_edit: fn(edit Files)) -> Text {
  var before = Files()
  for id in ["a", "b"] { before.add(id, "red", ["one "]) }
  before.delete("b", now)
  var after = copy before, tx = saved_state.fake_tx("ann", now)
  make_edit(edit after)
  after.check_rules(before, edit tx, false, _ => true)
  if tx.broken_rule is some(rule) { "{rule.text()}" } else { "" }
}

test "a finished file never changes" {
  expect broken_rule(files => files.sweep("b", 9)) == ""
  expect broken_rule(
    files => files.pieces.insert(("a", 4), files.chunks.add("red", contents(["x"])[0]))
  ) == "a finished file's pieces never change"
  expect broken_rule(files => {
    _ = files.finished.update("a", file => { file.size = 1 })
  }) != ""
}

test "every piece is part of an upload, a file or the trash" {
  rule = "every piece is part of an upload, a file or the trash"
  expect broken_rule(files => files.trash.remove("b")) == rule
  expect broken_rule(files => files.finished.remove("a")) == rule
}

test "a chunk's uses are its pieces" {
  rule = "a chunk counts every use, and isn't freed while it has one"
  expect broken_rule(files => files.chunks.release("red", 0)) == rule
  expect broken_rule(files => files.pieces.remove(("b", 0))) == rule
}

fn Files.predict(self, ids: [Text]) -> Int { @predict_deletion(Set.of(ids)) }

test "a group frees the chunks that only its files have" {
  var files = Files()
  files.add("a", "red", ["1", "22", "22", "4444"])
  files.add("b", "blue", ["22", "4444", "88888888"])
  files.add("c", "red", ["4444"])
  expect files.predict([]) == 0 and files.predict(["c"]) == 0
  expect files.predict(["a"]) == 1 and files.predict(["b"]) == 8
  expect files.predict(["a", "b"]) == 11 and files.predict(["a", "b", "c"]) == 15

  // An upload keeps its chunks, and the trash doesn't.
  files.begin_upload("d", "red", now)
  files.append("d", contents(["1"]), now)
  expect files.predict(["a"]) == 0
  files.delete("b", now)
  expect files.predict(["a"]) == 2
  for id in ["b", "d", "e"] {
    expect files.predict([id]) fails error.Error { status: 404, .. }
  }
}
