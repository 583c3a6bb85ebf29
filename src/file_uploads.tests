import sim
import tasks

test "a batch saves as many bytes whichever of its chunks were stored, but keeps no second copy" {
  var files = Files()
  files.add("a", "red", each([], ["one "], ["three", "one "]))
  for (id, texts) in [("b", ["one ", "three", "one "]), ("c", ["three", "four", "five"])] {
    stored_before = files.held_bytes()
    files.add(id, "blue", texts)
    padding = files.padding.all().values().flat_map(row => row)
    expect files.held_bytes() - stored_before + padding.size == 13
    expect padding.all(byte => byte == 0)
  }
}

test "an abandoned upload can't go on, and frees its chunks" {
  var files = Files()
  files.begin_upload("a", "red", now)
  files.append("a", contents(["one "]), now)
  files.abandon_upload("a", now)
  expect files.append("a", contents(["two "]), now) fails error.Error { status: 408, .. }
  expect files.finish_upload("a", label, now) fails error.Error { status: 408, .. }
  files.sweep("a", 9)
  expect files.chunks.stored_bytes == 0
}

test "abandoning an upload that was finished leaves the file" {
  var files = Files()
  files.add("a", "red", ["one "])
  files.abandon_upload("a", now)
  expect files.get("a") is not none and files.trash.size() == 0
}

test "an upload can't take the id of another upload, a file or the trash" {
  var files = Files()
  files.begin_upload("a", "red", now)
  for id in ["b", "c"] { files.add(id, "red", ["one "]) }
  files.delete("c", now)
  id = each("a", "b", "c")
  sim.allow_panics(1)
  expect tasks.isolated(() => {
    var changed = copy files
    changed.begin_upload(id, "blue", now)
  }) fails tasks.StopReport { .. }
}
