# Reviews

Of the bugs below, 5 is now a documented limit, and the others are fixed. A `Content-Range` now gets 400, and
a rule that's set after the clock went back keeps the newest files.

## 2027-01-07, of 9e0d01f

### Bugs

**1. An upload gets 500 because many other teams hold its content.** That tells the member that they do,
and the file can't be stored. It takes many hundreds of teams, and the number depends on the machine.
- Input: 1,000 teams each upload `X`, which is one chunk: the first 4,188 bytes of Python's
  `random.Random(92).randbytes(4200)`. Ann, in another team with plenty of quota, uploads `X * 1000`. To
  compare, she uploads the same with the first 100 bytes of `X` replaced by random ones.
- Right answer: 201 both times. SPEC.md says that members are never told whether another team holds the
  same content, and rule 5 in NOTES.md says that's exact for every reply.
- What it did: the held content got 500 `unsure` ("this needs more CPU time than a request's limit of
  250 ms") in 10 tries of 10, on a quiet server. The new content got 201 in 10 of 10. With 600 teams,
  one try in five failed, and with 500, none.
- Ordinary content does it too. When team after team uploaded the same 3,000,000 random bytes, the 500s
  began at about 1,800 teams on a quiet machine, and at 1,460 on a busy one. At 1,916, four tries in ten
  failed. No upload of new content did.

**2. An upload that fails in that way keeps its quota for five minutes, so its retry is refused.**
- Input: with those 1,000 teams, a member of an empty team whose quota is 12,000,000 uploads
  `random.Random(1).randbytes(5_000_000) + X * 1500`, which is 11,282,000 bytes. It gets the 500. They send
  it again, with the same `Idempotency-Key`.
- Right answer: `used_bytes` 0, and room for the retry. NOTES.md says that an upload that fails stops
  counting at once, unless that can't be saved, and the store was healthy.
- What it did: the team listed no file, but `used_bytes` stayed at 8,032,112 for 300 seconds. Both
  retries got 403 `over_quota`. Each such failure also counts in the team's `files` for that long.

### For the owner to decide
NOTES.md or README.md allows each of these, but they could hurt a user.
- **Refused offers can hold up their team's uploads.** With room for one more copy of a 512 MiB file,
  16 offers of it at once all ran for 19 s, and then 15 got 403 `over_quota`. One alone takes 1.7 s, and the
  upload took 16 s. A one-byte upload by that team then waited 24 s, for the refused copies to be swept.
  Another team's uploads took under a second. Is that acceptable of an offer that "adds nothing"?
- **An offer's time plainly shows that many teams hold its content.** An offer of the member's own 4 MB
  file of one repeated chunk took 21 ms if no other team had that chunk. It took 108 ms if 100 did, and
  227 ms if 300 did. With just one other team, the times overlapped. Should offers be held up, as
  uploads are?

### What else was tried, with no bug found
All of it was run against the built server.
- Offers with 26 odd bodies and content types. Odd names, queries and keys on both routes. Strangers,
  other teams' content and cursors, and the largest quota and `keep_seconds`.
- Ten callers in two teams uploading, offering, pinning, downloading and deleting under rules, through
  30 kills. Every download matched its SHA-256, no acknowledged or pinned file was lost, each preview
  equalled what its cleanup freed, and the store ended empty.
- Hanging up, removing the member, lowering the quota and setting rules in the middle of an offer.
  230 offers waiting behind 16 stalled uploads, while another team worked.
- Offers and their keys on data that 5445eed wrote, with an upload cut off by a kill.
- 129 GiB of files, made by offers. Each preview, and a usage report during the sweep, took about 3 s.

Not tried: a full disk, a power failure, a clock that's set back, and a file over 1 GiB.

## 2027-01-07, of f07c507

A second review of the same code, so the two bugs above still stand. The clock was moved with `move_clock`, in
scenario tests that aren't committed. All else ran against the built server. For a full disk, a wrapper
gave its writes ENOSPC once the data folder reached a set size, so no real disk was filled.

### Bugs

**3. After the clock is set back, the newest export can be deleted as it's acknowledged.**
- Input: red has the one rule `{"prefix":"","keep_last":1}`. Ann uploads `old`, and the clock is set back
  30 seconds. She begins `slow`, whose body takes 20 seconds. Five seconds into it, she uploads `quick`.
- Right answer: red keeps `slow`, as it does when the clock is left alone. Rule 10 says that the newest
  exports always stay, and NOTES.md says so of a clock that's set back. It allows a tie between uploads that
  end in the same millisecond, but these end 15 seconds apart.
- What it did: `slow` got 201, and its download then got 404. Red listed only `quick`. A step of two hours
  did the same.

**4. After the clock is set back a little, setting rules deletes a file that their preview didn't list.**
- Input: Ann uploads `1`, and 3,610 seconds later `2`. The clock is set back 30 seconds. Root previews
  `{"prefix":"","keep_last":1,"keep_seconds":3600}`, and at once sets it.
- Right answer: the two agree, by rule 12, since nothing changed in between. With no step, `1` is previewed
  and deleted. With a step of two minutes, it's neither.
- What it did: the preview had `files` 0, and setting the rule deleted `1`.

**5. On a nearly full disk, an upload's status tells a member whether another team holds its content.**
- Input: the disk has 1,500 MiB. Blue uploads `X`, which is 300 MiB of random bytes, and 800 MiB of others.
  Ann is in red, whose quota is 400 MiB. She uploads `X`, and then 300 MiB of new random bytes, five times
  over. She deletes whatever is stored, and each try waits until 15 seconds after the sweep.
- Right answer: the same status for both. SPEC.md says that members are never told, and rule 5 says that's
  exact for every reply. README.md puts a full disk outside the proofs, but makes no exception to the rule.
- What it did: `X` got 201 in four tries of five. The new content got 507 `full` in all five.

**6. Inserting one row in an export with few distinct rows stores the whole file again.**
- Input: take the six rows `{a},warehouse-{b},standard shipping\n`, for `a` in `paid`, `delivered` and
  `cancelled`, and within that for `b` in `north` and `south`. Upload Python's
  `random.Random(1).choices(rows, k=200_000)`, joined, which is 8,467,510 bytes. Then upload it with its first
  row doubled.
- Right answer: `stored_bytes` grows by a chunk or two, since SPEC.md says that an insertion disturbs only
  nearby chunks. With a row number at the start of each line, it grew by 10,527.
- What it did: it grew by 8,467,549, so the two files shared nothing. Nor did two versions of a 10 MB
  one-hot matrix, as a CSV of 500 or 1,000 columns or as 256 floats a row. Of six exports with four distinct rows,
  all failed in this way. With 12 distinct rows one of six did, and with 40, none.

### For the owner to decide
- **A rule that's set after the clock went back can keep the oldest files.** With no rules, Ann uploaded `1`
  and `2`, the clock went back two hours, and she uploaded `3`, `4` and `5`. Three hours later, `keep_last` 2
  deleted `3`, `4` and `5`. That fits the definition of *due*, but doesn't "err toward keeping files".
- **A resumed upload is stored as if it were whole.** `curl -X POST -T file -C 3000000` sends the tail with a
  `Content-Range`. It got 201, and under `keep_last` 1 those 145,728 bytes retired the last good export.
  Should that header get 400?
- **A late retry retires a newer export.** Under `keep_last` 1, Ann uploaded `mon` with a key, then `tue`, and
  then repeated `mon` with its key. Red was left with only `mon`. NOTES.md allows it.
- **On a full disk, pinning is refused while rules go on deleting.** Ann's three tries to pin a file got 507,
  and its rule then retired it by age.
- **Deleting can stop working on a full disk, with no crash.** Another program filled the disk, and did so again
  after the store had given up its reserve. In three runs of four, sweeps then stalled and deletions began to get 507.
  The two that were watched stayed so for five minutes and through a restart, while `/healthz` gave 200.
  NOTES.md warns of this only after a crash.

### What else was tried, with no bug found
- Cleanups on a disk that was filled once, with and without a kill. Uploads worked again by themselves.
- Eight callers through 31 fillings of the disk and 25 kills and stops. No acknowledged file was lost or
  wrong, none came back after its deletion, and the store ended empty.
- Each saved file but the reserves, with a bit flipped, cut short or removed. The server refused to start,
  served every file whole or failed the one download, and never sent a wrong file.
- A 5 GiB file: its upload, an offer, a kill, its download piped into a new upload, and the cleanup.
- Uploads of a byte every 50 seconds, a retry and a 17th upload that waited six minutes, and logging out
  during an upload. Downloads at 4 KB/s finish, and the server library cuts off one at 1 KB/s.
- Bodies that are cut short or badly chunked, odd names of files and accounts, a closed account's name
  taken again, and a stranger who takes the next `ADMIN_NAME`.
- Another team's uploads and rules during a sweep of 62 GiB, and sweeping a chunk that 3,000 teams hold.

Not tried: a real power failure, and a server that's short of memory.
