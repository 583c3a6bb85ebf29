fn content(text: Str) -> Content { Content.of(copy text.bytes) }

// Nobody knows two inputs with one SHA-256, so these are all given the same checksum.
pub fn colliding(text: Str) -> Content { Content { checksum: [7; 32], bytes: copy text.bytes } }

test "equal chunks are kept once, until their last use is released" {
  var chunks = Chunks()
  id = chunks.add("red", content("apple"))
  expect chunks.add("red", content("apple")) == id and chunks.add("blue", content("apple")) == id
  expect chunks.stored_bytes == 5

  chunks.release("red", [id])
  chunks.release("blue", [id])
  expect chunks.bytes_of(id) == "apple".bytes and chunks.stored_bytes == 5
  chunks.release("red", [id])
  expect chunks.stored_bytes == 0 and chunks.records.size() == 0 and chunks.contents.size() == 0
}

test "chunks whose checksums collide are shared only if their bytes match" {
  var chunks = Chunks()
  texts = ["apple", "apply", "app"]
  ids = texts.map(text => chunks.add("red", colliding(text)))
  expect ids.map(id => chunks.bytes_of(id)) == texts.map(text => copy text.bytes)
  expect texts.map(text => chunks.add("blue", colliding(text))) == ids
  expect chunks.stored_bytes == 13

  // The later ones are still found once the first has gone.
  for team in ["red", "blue"] { chunks.release(team, [ids[0]]) }
  expect chunks.add("red", colliding("app")) == ids[2]
  expect chunks.stored_bytes == 8
}

const teams: List<Text> = ["0", "1", "2", "3", "4", "5"]

type Holder = Int where 0 <= it <= 5

// `uses` has the team of each of the one chunk's uses.
fn expect_shares(usage: Usage, uses: [Holder]) {
  holders = Set.of(uses)
  expect usage.stored_bytes == if uses.is_empty() { 0 } else { 5 }
  for at, team in teams {
    own = if uses.any(holder => holder == at) { 5 } else { 0 }
    expect usage.shares.get(team)
      == if holders.size > 1 {
        some(Share { exclusive_bytes: 0, shared_bytes: own })
      } else {
        some(Share { exclusive_bytes: own, shared_bytes: 0 })
      }
  }
}

// Releases the uses in an order of their own. Each step's shares are also predicted from the start.
fn release_in_turn(edit chunks: Chunks, uses: [(Holder, u8)]) {
  order = uses.sorted_by(use => use.1).map(use => use.0)
  start = copy chunks
  for done in 0..=order.size {
    releases: List<(Text, List<ChunkId>)> = order[..done].map(holder => (teams[holder], [0]))
    expect_shares(start.usage_after(teams, releases), order[done..])
    expect_shares(chunks.usage_after(teams, []), order[done..])
    if done < order.size { chunks.release(teams[order[done]], [0]) }
  }

  expect chunks.records.size() == 0 and chunks.unlisted.size() == 0
}

test "a chunk is shared just while two teams use it, in whatever order they come and go" (
  uses: List<(Holder, u8)>,
) {
  var chunks = Chunks()
  for (holder, _) in uses { _ = chunks.add(teams[holder], content("apple")) }
  release_in_turn(edit chunks, uses)
}

// Returns the name of a rule that refuses this edit of a store with one chunk, or "" if none does.
fn broken_rule(make_edit: fn(edit Chunks)) -> Text {
  var before = Chunks(), uses: Uses = store.Table()
  uses.put(("a", 0), before.add("red", content("apple")))
  var after = copy before, tx = saved_state.fake_tx("ann", Moment.epoch())
  make_edit(edit after)
  after.check_rules(before, uses, uses, edit tx)
  if tx.broken_rule is some(rule) { "{rule.text()}" } else { "" }
}

test "each rule refuses a bad change" {
  expect broken_rule(_ => {}) == ""
  expect broken_rule(chunks => chunks.contents.put(0, copy "apply".bytes))
    == "a stored chunk's bytes never change"
  expect broken_rule(chunks => chunks.contents.remove(0))
    == "a chunk's record and its bytes come and go together"
  expect broken_rule(chunks => chunks.release("red", [0]))
    == "a chunk counts every use, and isn't freed while it has one"
  expect broken_rule(chunks => { _ = chunks.store_unused(content("pear")) })
    == "a chunk that nothing uses is freed"
  expect broken_rule(chunks => { chunks.stored_bytes += 1 })
    == "the stored bytes are the total of the chunks' sizes"
}

test "a second copy of a chunk is refused, and a colliding chunk isn't" {
  for (text, rule) in [("apple", "no two chunks have the same bytes"), ("apply", "")] {
    var before = Chunks(), uses_before: Uses = store.Table()
    uses_before.put(("a", 0), before.add("red", colliding("apple")))
    var after = copy before, uses = copy uses_before
    id = after.store_unused(colliding(text))
    _ = after.records.update(id, chunk => chunk.add_listed_use("red"))
    uses.put(("b", 0), id)

    var tx = saved_state.fake_tx("ann", Moment.epoch())
    after.check_rules(before, uses, uses_before, edit tx)
    expect (tx.broken_rule.map(broken => "{broken.text()}") else "") == rule
  }
}
