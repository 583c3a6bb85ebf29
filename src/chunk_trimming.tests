// Earlier builds listed every team in the record.
fn Chunks.add_listed(edit self, team: Str, text: Str) {
  id = @find(content(text)) else @store_unused(content(text))
  _ = @records.update(id, chunk => chunk.add_listed_use(team))
}

test "a record that lists every team goes on working, whether or not it's trimmed" (
  earlier: List<(Holder, u8)>,
  later: List<(Holder, u8)>,
  is_trimmed: Bool,
) {
  var chunks = Chunks()
  for (holder, _) in earlier { chunks.add_listed(teams[holder], "apple") }
  for (holder, _) in later { _ = chunks.add(teams[holder], content("apple")) }
  if is_trimmed { chunks.trim_records(100) }
  release_in_turn(edit chunks, earlier + later)
}

test "trimming gets through every record in batches, and changes no team's figures" {
  var chunks = Chunks()
  for count in 1..=teams.size {
    for team in teams[..count] { chunks.add_listed(team, "x".repeat(count)) }
  }

  chunks.release("0", [0])
  before = chunks.usage_after(teams, [])
  for _ in 0..4 {
    expect not chunks.is_trimmed()
    chunks.trim_records(5)
    expect chunks.usage_after(teams, []) == before
  }

  chunks.trim_records(5)
  expect chunks.is_trimmed()
  expect chunks.records.all().values().all(chunk => chunk.uses_by_team.size == 2)
}
