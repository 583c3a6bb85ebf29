test "a file is read back in parts, and only once its upload is finished" {
  var files = Files()
  files.begin_upload("a", "red", now)
  files.append("a", contents(["one ", "two "]), now)
  files.append("a", contents(["one ", "three"]), now)
  expect files.get("a") is none
  expect files.finish_upload("a", label, now).size == 17

  expect files.read_part("a", 0, 3) == "one two one ".bytes
  expect files.read_part("a", 12, 3) == "three".bytes
  expect files.chunks.stored_bytes == 13
}

test "files that share chunks keep their own order" {
  var files = Files()
  files.add("a", "red", ["one ", "two "])
  files.add("ab", "blue", ["two ", "one "])
  expect files.read_part("a", 0, 9) == "one two ".bytes
  expect files.read_part("ab", 0, 9) == "two one ".bytes
  expect files.chunks.stored_bytes == 8
}

type Second = Int where 0 <= it <= 5

test "a team's pages have each of its files once, oldest first" (
  uploads: List<(TeamName, Second)>,
  limit: Slot,
) {
  listed_team = each(TeamName.all)
  var files = Files(), expected = List<(Moment, Text)>()
  for number, (team, second) in uploads {
    (id, uploaded_at) = (number.zero_pad(6), now + 1s * second)
    files.add_stamped(id, team.name, uploaded_at)
    if team == listed_team { expected.push((uploaded_at, id)) }
  }

  var listed = List<(Moment, Text)>(), cursor = ""
  loop {
    page = files.page(listed_team.name, cursor, limit + 1)
    for (id, file) in page.items { listed.push((file.uploaded_at, id)) }
    cursor = page.next else break
  }

  expect listed == expected.sorted()
}
