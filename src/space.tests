// What the usage report reads from the disk, which is where its time goes. These tests count the
// reads, since a test's clock is simulated. slow/usage.py times the report.
import system { FakeDisk, FakeEnv }
import server/rules
import server/saved_state
import server/saved_state_disk
import server/store { DiskReads }
import ./chunks { Content }

with Env = FakeEnv {}, Fs, Disk, FileInfo, FileControl = FakeDisk.new()

type Count = Int where 0 <= it <= 2

// How many copies of the same content a team keeps, and how many it has in the trash.
data Copies { kept: Count = 0, trashed: Count = 0 }

// The copies are uploads, since those hold chunks as files do, and need no member to add them.
fn add_copies(edit state: State, team: Str, copies: Copies, contents: [Content], now: Moment) {
  for number in 0..copies.kept + copies.trashed {
    id = "{team}-{number}"
    state.files.begin_upload(id, team, now)
    state.files.append(id, contents, now)
    if number < copies.trashed { state.files.abandon_upload(id, now) }
  }
}

// A read is a lookup of one row, or a batch of a walk's rows.
fn reads_so_far() -> Int { DiskReads.got.calls.size + DiskReads.walked.calls.size }

fn reads_for_report(holders: [Copies], chunk_count: Size) -> Int {
  teams = List.filled_by(holders.size, at => "team-{at.zero_pad(3)}")
  contents = List.filled_by(chunk_count, number => Content.of(copy "{number}".bytes))
  with saved_state.Store = saved_state_disk.open_in(database, "data-{chunk_count}") {
    database.change(rules.no_caller(), (state, tx) => {
      for at, copies in holders { add_copies(edit state, teams[at], copies, contents, tx.now) }
    })

    before = reads_so_far()
    _ = store.read_state(database.state(), state => state.files.usage(teams))
    reads_so_far() - before
  }
}

// This leaves out what the report reads just once for each team or file.
fn reads_per_chunk(holders: [Copies]) -> Int {
  reads_for_report(holders, chunk_count: 2) - reads_for_report(holders, chunk_count: 1)
}

const few_reads = 8

test "usage makes few reads for a chunk that all but the last of 200 teams give up" {
  holders = List.filled(199, Copies { trashed: 1 }) + [Copies { kept: 1 }]
  expect 0 < reads_per_chunk(holders) <= few_reads
}

type GroupSize = Int where 1 <= it <= 25

// Each group is a run of teams, in the order of their names, that hold the content alike.
type Groups = List<(GroupSize, Copies)> where it.size <= 4

// Teams that give up a chunk can be read together, unless those that give up nothing lie between.
test "usage makes few reads for a chunk, unless many teams give it up and many others don't" (
  groups: Groups,
) {
  holders = groups.flat_map(((size, copies)) => List.filled(size, copies))
  releasing = holders.count(copies => copies.trashed > 0)
  others = holders.count(copies => copies.trashed == 0 and copies.kept > 0)
  expect reads_per_chunk(holders) <= few_reads + min(releasing, others)
}
