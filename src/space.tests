// The usage report after a cleanup across many teams. These tests count its reads of the disk,
// since a test's clock is simulated, and then check its figures. slow/usage.py times it, at full
// size.
import system { FakeDisk, FakeEnv }
import server/rules
import server/saved_state
import server/saved_state_disk
import server/store { DiskReads }
import ./chunks { Content, Share }

with Env = FakeEnv {}, Fs, Disk, FileInfo, FileControl = FakeDisk.new()

// How many copies of the same content a team keeps, and how many it has in the trash.
data Copies { kept: Size = 0, trashed: Size = 0 }

fn names_of(holders: [Copies]) -> List<Text> {
  List.filled_by(holders.size, at => "team-{at.zero_pad(3)}")
}

// The copies are uploads, since those hold chunks as files do, and need no member to add them.
fn add_copies(edit state: State, team: Str, copies: Copies, contents: [Content], now: Moment) {
  for number in 0..copies.kept + copies.trashed {
    id = "{team}-{number}"
    state.files.begin_upload(id, team, now)
    state.files.append(id, contents, now)
    if number < copies.trashed { state.files.abandon_upload(id, now) }
  }
}

// A read is a lookup of one row, or a batch of a walk's rows.
fn reads_so_far() -> Int { DiskReads.got.calls.size + DiskReads.walked.calls.size }

fn reads_for_report(holders: [Copies], chunk_count: Size) -> Int {
  teams = names_of(holders)
  contents = List.filled_by(chunk_count, number => Content.of(copy "{number}".bytes))
  with saved_state.Store = saved_state_disk.open_in(database, "data-{chunk_count}") {
    database.change(rules.no_caller(), (state, tx) => {
      for at, copies in holders { add_copies(edit state, teams[at], copies, contents, tx.now) }
    })

    before = reads_so_far()
    _ = store.read_state(database.state(), state => state.files.usage(teams))
    reads_so_far() - before
  }
}

// This leaves out what the report reads just once for each team or file.
fn reads_per_chunk(holders: [Copies]) -> Int {
  reads_for_report(holders, chunk_count: 2) - reads_for_report(holders, chunk_count: 1)
}

const few_reads = 8

test "usage makes few reads for a chunk that all but the last of 200 teams give up" {
  holders = List.filled(199, Copies { trashed: 1 }) + [Copies { kept: 1 }]
  expect 0 < reads_per_chunk(holders) <= few_reads
}

type GroupSize = Int where 1 <= it <= 25
type Count = Int where 0 <= it <= 2

// A run of teams, in the order of their names, that hold the content alike.
data Group { size: GroupSize, kept: Count, trashed: Count }
type Groups = List<Group> where it.size <= 4

fn holders_in(groups: Groups) -> List<Copies> {
  groups.flat_map(group => {
    List.filled(group.size, Copies { kept: group.kept, trashed: group.trashed })
  })
}

// Teams that give up a chunk can be read together, unless those that give up nothing lie between.
test "usage makes few reads for a chunk, unless many teams give it up and many others don't" (
  groups: Groups,
) {
  holders = holders_in(groups)
  releasing = holders.count(copies => copies.trashed > 0)
  others = holders.count(copies => copies.trashed == 0 and copies.kept > 0)
  expect reads_per_chunk(holders) <= few_reads + min(releasing, others)
}

// A chunk's record lists the teams that upload it first, and `first` chooses those.
fn expect_figures_throughout_sweep(holders: [Copies], first: u8 = 0) {
  teams = names_of(holders)
  contents = ["12", "345"].map(text => Content.of(copy text.bytes))
  var state = State {}
  for turn in 0..holders.size {
    at = (first + turn) % holders.size
    add_copies(edit state, teams[at], holders[at], contents, Moment.epoch())
  }

  usage = state.files.usage(teams)
  keeping = holders.count(copies => copies.kept > 0)
  expect usage.stored_bytes == if keeping > 0 { 5 } else { 0 }
  for at, copies in holders {
    own = if copies.kept > 0 { 5 } else { 0 }
    shared_bytes = if keeping > 1 { own } else { 0 }
    expect usage.shares[teams[at]] == Share { exclusive_bytes: own - shared_bytes, shared_bytes }
    expect state.files.holdings_of(teams[at]).files == copies.kept
  }

  for at, copies in holders {
    for number in 0..copies.trashed { state.files.sweep("{teams[at]}-{number}", 10) }
    if at == holders.size / 2 { expect state.files.usage(teams) == usage }
  }

  expect state.files.usage(teams) == usage
}

test "usage has the same figures throughout a sweep, whichever teams give up the content" (
  groups: Groups,
  first: u8,
) {
  expect_figures_throughout_sweep(holders_in(groups), first)
}

test "content is exclusive to the last of many teams as soon as the others give it up" {
  leaving = List.filled(each(11, 999), Copies { trashed: 1 })
  expect_figures_throughout_sweep(leaving + [Copies { kept: 1 }])
}

test "content stays shared when every second team of 1,000 gives it up" {
  pair = [Copies { kept: 1 }, Copies { trashed: 1 }]
  expect_figures_throughout_sweep(List.filled_by(1000, at => pair[at % 2]))
}

test "content stays shared when each of three teams gives up nine of its ten copies" {
  expect_figures_throughout_sweep(List.filled(3, Copies { kept: 1, trashed: 9 }))
}
