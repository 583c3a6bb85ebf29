fn content(text: Str) -> Content { Content.of(copy text.bytes) }

// Nobody knows two inputs with one SHA-256, so these are all given the same checksum.
fn colliding(text: Str) -> Content { Content { checksum: [7; 32], bytes: copy text.bytes } }

test "equal chunks are kept once, until their last use is released" {
  var chunks = Chunks()
  id = chunks.add("red", content("apple"))
  expect chunks.add("red", content("apple")) == id and chunks.add("blue", content("apple")) == id
  expect chunks.stored_bytes == 5

  chunks.release("red", id)
  chunks.release("blue", id)
  expect chunks.bytes_of(id) == "apple".bytes and chunks.stored_bytes == 5
  chunks.release("red", id)
  expect chunks.stored_bytes == 0 and chunks.records.size() == 0 and chunks.contents.size() == 0
}

test "chunks whose checksums collide are shared only if their bytes match" {
  var chunks = Chunks()
  texts = ["apple", "apply", "app"]
  ids = texts.map(text => chunks.add("red", colliding(text)))
  expect ids.map(id => chunks.bytes_of(id)) == texts.map(text => copy text.bytes)
  expect texts.map(text => chunks.add("blue", colliding(text))) == ids
  expect chunks.stored_bytes == 13

  // The later ones are still found once the first has gone.
  for team in ["red", "blue"] { chunks.release(team, ids[0]) }
  expect chunks.add("red", colliding("app")) == ids[2]
  expect chunks.stored_bytes == 8
}
