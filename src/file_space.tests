import sim
import tasks

fn Files.predict(self, ids: [Text]) -> Int { @predict_deletion(Set.of(ids)) }

test "a group frees the chunks that only its files have" {
  var files = Files()
  files.add("a", "red", ["1", "22", "22", "4444"])
  files.add("b", "blue", ["22", "4444", "88888888"])
  files.add("c", "red", ["4444"])
  expect files.predict([]) == 0 and files.predict(["c"]) == 0
  expect files.predict(["a"]) == 1 and files.predict(["b"]) == 8
  expect files.predict(["a", "b"]) == 11 and files.predict(["a", "b", "c"]) == 15

  // An upload keeps its chunks, and the trash doesn't.
  files.begin_upload("d", "red", now)
  files.append("d", contents(["1"]), now)
  expect files.predict(["a"]) == 0
  files.delete("b", now)
  expect files.predict(["a"]) == 2
  for id in ["b", "d", "e"] {
    expect files.predict([id]) fails error.Error { status: 404, .. }
  }
}

const many_pieces = 10_000

// A file of 16 GiB has about 800,000 pieces, so this is 120 MB for it.
const report_bytes = 150 * many_pieces

fn Files.add_many_pieces(edit self, id: Str, team: Str) {
  @begin_upload(id, team, now)
  @append(id, List.filled_by(many_pieces, number => Content.of(copy "{number}".bytes)), now)
  _ = @finish_upload(id, label, now)
}

test "usage takes little memory while an export that shares its chunks is in the trash" {
  var files = Files()
  for id in ["monday", "tuesday"] { files.add_many_pieces(id, "red") }
  files.delete("monday", now)
  limits = tasks.Limits { memory: report_bytes }
  expect tasks.isolated(limits, () => files.usage(["red"])) succeeds
}

test "each report takes little memory for each piece, however its chunks are shared" {
  set_time_limit(120s)
  (other_teams, is_deleted) =
    (each([], ["red"], ["blue"], ["red", "blue", "green"]), each(false, true))
  var files = Files()
  for id in ["first", "second"] { files.add_many_pieces(id, "red") }
  for team in other_teams { files.add_many_pieces("{team}'s", team) }
  files.delete("first", now)
  if is_deleted { files.delete("second", now) }

  limits = tasks.Limits { memory: 2 * report_bytes }
  expect tasks.isolated(limits, () => files.usage(["red", "blue", "green"])) succeeds
  group: List<Text> = if is_deleted { [] } else { ["second"] }
  expect tasks.isolated(limits, () => files.predict(group)) succeeds
}

type ChunkWork = upload | offer | sweep

// Returns the bytes that red's work on the chunk "one " allocates, if each other team has `theirs`.
fn cost_of(work: ChunkWork, other_teams: Int, theirs: Str) -> Int {
  var files = Files()
  for number in 0..other_teams { files.add("{number}", "team-{number}", [theirs]) }
  texts = List.filled(50, "one "[..])
  if work is not :upload { files.add("first", "red", texts) }
  if work is :sweep { files.delete("first", now) }
  files.begin_upload("second", "red", now)
  sim.bytes_allocated(() => match work {
    :upload => files.append("second", contents(texts), now)
    :offer => _ = files.copy_part("second", "first", 200, now)
    :sweep => files.sweep("first", 50)
  })
}

// Computing meets no limit on CPU time here, but work for each team would allocate for each too.
test "a member's work on a chunk costs much the same, however many teams hold it" {
  set_time_limit(120s)
  (work, other_teams) = (each(ChunkWork.all), each(1, 2, 3, 300, 3000))
  expect cost_of(work, other_teams, "one ") <= 3 * cost_of(work, other_teams, "two ")
}

// Returns the bytes that the usage report allocates for the deleted copies of a file of 50 chunks.
fn cost_of_usage(deleting_teams: Int, keeping_teams: Int) -> Int {
  teams = List.filled_by(deleting_teams + keeping_teams, at => "team-{at.zero_pad(4)}")
  texts = List.filled_by(50, number => "{number}")
  var files = Files()
  for team in teams { files.add(team, team, texts.map(text => text[..])) }

  at_rest = sim.bytes_allocated(() => { _ = files.usage(teams) })
  files.delete_all(Set.of(teams[..deleting_teams]), now)
  sim.bytes_allocated(() => { _ = files.usage(teams) }) - at_rest
}

// space.tests counts the report's reads, which one long walk of every team would keep down too.
test "a deletion adds much the same to the usage report's work, however many teams keep the content" {
  set_time_limit(120s)
  deleting = each(1, 2, 10)
  expect cost_of_usage(deleting, keeping_teams: 300)
    <= 2 * cost_of_usage(deleting, keeping_teams: 10)
}
