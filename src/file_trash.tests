test "a deleted file's chunks are freed in batches, apart from those that are still used" {
  var files = Files()
  files.add("a", "red", ["one ", "two ", "one ", "three"])
  files.add("ab", "blue", ["two "])
  files.delete("a", now)
  expect files.get("a") is none and files.chunks.stored_bytes == 13

  for stored in [13, 4, 4] {
    files.sweep("a", 2)
    expect files.chunks.stored_bytes == stored
  }

  expect files.trash.size() == 0 and files.pieces.size() == 1
  expect files.read_part("ab", 0, 9) == "two ".bytes
}

test "a team's trash counts its files and uploads in full, until they're swept" {
  var files = Files()
  for (id, team) in [("a", "red"), ("b", "blue")] { files.add(id, team, ["one ", "two "]) }
  files.begin_upload("c", "red", now)
  files.append("c", contents(["one "]), now)
  files.delete("a", now)
  files.abandon_upload("c", now)
  expect files.trash_bytes_of("red") == 12 and files.trash_bytes_of("blue") == 0

  files.sweep("a", 9)
  expect files.trash_bytes_of("red") == 4
}
