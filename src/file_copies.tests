test "a copy is made in parts, stores no chunk, and outlasts its source" {
  var files = Files()
  files.add("a", "red", ["one ", "two ", "one ", "three"])
  files.begin_upload("b", "red", now)
  expect files.copy_part("b", "a", 5, now) == :partial
  expect files.read_part("b", 0, 9) == "one two ".bytes and files.holdings_of("red").bytes == 17
  expect files.copy_part("b", "a", 5, now) == :complete
  expect files.finish_upload("b", label, now).size == 17 and files.holdings_of("red").bytes == 34

  files.delete("a", now)
  files.sweep("a", 9)
  expect files.read_part("b", 0, 9) == "one two one three".bytes and files.held_bytes() == 13
}

test "a copy goes on from another source, unless that was cut in other places" {
  var files = Files()
  files.add("a", "red", ["one ", "two"])
  files.add("alike", "red", ["one ", "t", "wo"])
  files.add("unlike", "red", each(["on", "e two"], ["one two"], ["on"], []))
  files.begin_upload("b", "red", now)
  expect files.copy_part("b", "a", 1, now) == :partial
  expect files.copy_part("b", "unlike", 9, now) == :stuck
  expect files.copy_part("b", "alike", 9, now) == :complete
  expect files.read_part("b", 0, 9) == "one two".bytes
}
