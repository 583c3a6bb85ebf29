# Shared Chunk Store

An HTTP service for teams that keep uploading large, similar files. It cuts each upload wherever a
rolling checksum hits a pattern (chunks of 4 to 128 KiB, about 20 KiB on average), and keeps one copy
of each distinct chunk. Members get their team's files back whole. Administrators see each team's
shared and exclusive bytes, and can ask what deleting any group of files would free. They can also
set rules that retire a team's old exports, and a pin keeps a file from being deleted. An export that
its team already has needn't be sent again: a client can offer its SHA-256 first.

## Running it

    stet build
    ADMIN_NAME=root ADMIN_PASSWORD='root password' tmp/main

It listens on `HOST`:`PORT` (127.0.0.1:8080), and keeps its data in `DATA` (data/). The two settings
above create the first administrator, and a restart with a new name adds another. In a second shell:

    url=127.0.0.1:8080
    field() { python3 -c "import json, sys; print(json.load(sys.stdin)['$1'])"; }
    root="Authorization: Bearer $(curl -s $url/login --json '{"name":"root","password":"root password"}' | field token)"
    ann="Authorization: Bearer $(curl -s $url/join --json '{"name":"ann","password":"a long password"}' | field token)"
    curl -X PUT -H "$root" $url/admin/teams/red --json '{"quota_bytes":10000000000}'
    curl -X PUT -H "$root" $url/admin/teams/red/members/ann

    seq 1000000 > /tmp/monday.csv
    seq 0 1000000 > /tmp/tuesday.csv
    monday=$(curl -s -X POST -H "$ann" -T /tmp/monday.csv "$url/teams/red/files?name=monday.csv" | field id)
    curl -X POST -H "$ann" -T /tmp/tuesday.csv "$url/teams/red/files?name=tuesday.csv"
    curl -s -H "$ann" $url/teams/red/files/$monday | cmp - /tmp/monday.csv

    curl -H "$root" $url/admin/usage
    curl -H "$root" $url/admin/cleanups/preview --json "{\"files\":[\"$monday\"]}"
    curl -H "$root" $url/admin/cleanups --json "{\"files\":[\"$monday\"]}"

Monday's file is 6.9 MB, but the preview says that deleting it frees only its first chunk.

To keep Tuesday's file for good, and each export named `orders-…` until it's 30 days old and no longer
among the last seven:

    tuesday=$(curl -s -H "$ann" $url/teams/red/files | python3 -c "import json, sys; print(json.load(sys.stdin)['files'][-1]['id'])")
    curl -X PUT -H "$ann" $url/teams/red/files/$tuesday/pin
    rules='{"rules":[{"prefix":"orders-","keep_last":7,"keep_seconds":2592000}]}'
    curl -H "$root" $url/admin/teams/red/retention/preview --json "$rules"
    curl -X PUT -H "$root" $url/admin/teams/red/retention --json "$rules"

NOTES.md says exactly when a file is due.

If Wednesday's export may not have changed, offer it first. Upload it only if that gets 404 `send_it`:

    digest=$(sha256sum < /tmp/tuesday.csv | cut -c1-64)
    curl -H "$ann" "$url/teams/red/known-files?name=wednesday.csv" --json "{\"sha256\":\"$digest\"}"

## Routes

| Route | What it does |
|-|-|
| `POST /join`, `POST /login` | Take `name` and `password`, and return a bearer `token` |
| `POST /logout`, `DELETE /me` | End the session, or close the account. That takes `password`, which may be left out within ten minutes of logging in. The last administrator can't close theirs |
| `GET /teams` | The caller's teams, with `quota_bytes` and `used_bytes` |
| `POST /teams/:team/files?name=…` | Uploads the body, and returns `id`, `name`, `size`, `sha256`, `uploaded_at` and `pinned`. With an `Idempotency-Key` header, it's safe to retry. It can't be resumed, so a `Content-Range` gets 400 |
| `POST /teams/:team/known-files?name=…` | Takes `sha256`, as 64 lowercase hex digits. If one of this team's files has it, makes a new file with those bytes, and replies as an upload does. Otherwise it's 404 `send_it`. An `Idempotency-Key` works across both routes |
| `GET /teams/:team/files?limit=…&from=…` | A page of `files`, oldest first by `uploaded_at`, which is when the upload ended. Pass its `next` as `from` |
| `GET /teams/:team/files/:id` | Downloads the file |
| `DELETE /teams/:team/files/:id` | Deletes it, unless it's pinned |
| `PUT` or `DELETE /teams/:team/files/:id/pin` | Pins or unpins it. Unpinning deletes it if it's then due |
| `GET /teams/:team/retention` | The team's `rules` |
| `GET /healthz` | Says that the server is up |

These are for administrators:

| Route | What it does |
|-|-|
| `PUT /admin/teams/:team` | Creates a team, or changes it. Takes `quota_bytes` |
| `GET /admin/teams/:team/members` | Lists its members |
| `PUT` or `DELETE /admin/teams/:team/members/:name` | Adds or removes one |
| `GET /admin/teams/:team/files` | Lists its files, as above |
| `PUT` or `DELETE /admin/teams/:team/files/:id/pin` | Pins or unpins one, as above |
| `GET` or `PUT /admin/teams/:team/retention` | Shows its `rules`, sorted by prefix, or replaces them all and deletes what's then due. Each has `prefix`, `keep_last` and an optional `keep_seconds` |
| `POST /admin/teams/:team/retention/preview` | Takes the same, and returns the `ids` that those rules would retire now, with `files`, `file_bytes` and `freed_bytes` |
| `GET /admin/usage` | `stored_bytes` in all, and each team's `files`, `file_bytes`, `exclusive_bytes` and `shared_bytes`. `reclaiming_bytes` have been deleted, and are being removed in the background |
| `POST /admin/cleanups/preview` | Takes `{"files": [ids]}`, from any teams, and returns the `freed_bytes` that deleting them all would take off `stored_bytes` |
| `POST /admin/cleanups` | Takes the same, and deletes all of the files or none |

A file may have 16 GiB, a team 100,000 files, and a cleanup's body 4 MiB, which is over 100,000 ids.
One member's transfers can hold about 160 MB of memory. A preview, or a usage report while a cleanup is
being swept, needs memory for each piece of those files, and gets 507 past 4 GiB or the server's own
limit. That's very roughly 1 TB of files, so clean up more than that in several groups.

There's no limit on how many teams may hold the same content, and it's tested with 3,000. The first start on
an earlier build's data goes through every chunk before it serves, which takes very roughly a second for each
100,000 chunks, counting each team's apart. Earlier builds can't open the data after that, so take a backup first.

For a team of 100,000 files, setting rules holds up other writers for 1 to 4 seconds, and having rules
adds about a second to each start.

An offer of 16 GiB takes 35 to 75 seconds, against eight minutes to upload it. Nothing is sent meanwhile, so
give the client and any proxy a timeout that allows for that.

**Keep the disk from filling up.** On a nearly full disk, an upload of content that another team holds can
fit where new content gets 507, and that tells the member that it's held. This comes of sharing chunks at
all. Quotas that add up to well under the disk's size make it unlikely.

## What shares poorly

An edit usually adds a chunk or two. Repetitive content, such as an export with few distinct rows or a
wide table of zeros and ones, may never hit the pattern, or hit it in every row. That's cut by a hash of
32 KiB instead, which makes its upload about 15% slower. Inserting or removing a row then adds about
80 KB, and under 500,000 bytes in all of our trials. These still share poorly:
- A compressed or encrypted file, in which one edit changes all that follows.
- An export whose rows are reordered, or that has an edit every few KiB, such as a new date in each row.
- A file that's mostly runs of one byte, each of 64 KiB or more, such as a sparse binary matrix with
  very long rows. An insertion can add a megabyte or more.
- Rows of nearly one length that all have some 64 bytes which happen to hit the pattern, if no row comes
  twice within 4 KiB. One more row can then move every later cut. It takes long text that's the same in
  each row, and about one 200-byte text in a hundred hits.
- Repetitive content that an earlier build stored. The first new upload stores it again, and later ones
  share with that. Other content is cut as it always was.

## What's proved, and what isn't

The rules are numbered as in NOTES.md. Every proof takes the store library's word for what its tables
do. None rules out a request failing because it panics, runs out of CPU time or memory, or meets a full
disk. Most suppose that the saved data is consistent (`Files.is_whole`). That's proved of a new store, and
every change is proved to keep it so, but nothing checks it of data that an earlier build saved.

A file is stored as *pieces*, each of which is one use of a chunk. It's saved in *batches* of about 2 MiB.
A deleted file goes in the *trash*, and a background *sweep* then frees its chunks. An upload is *cut off*
if the server stopped while it was running.

**1. Files come back whole** (src/file_byte_laws.stet)
- Proved: cutting loses, repeats and moves no byte. An upload's pieces have the bytes that it was
  given, and cover exactly its size. No route or job alters them while the file lasts. Reading part
  by part from the start gives those bytes, and ends at the file's end.
- Only tested: that the routes pass each batch along between the network and those functions, and
  that a download stops short once its file is deleted or its member removed.

**2. Only equal chunks are shared**
- Proved: each chunk of an upload is recorded as a stored chunk with exactly the same bytes, whatever
  the checksums say.

**3. A chunk is kept once, and only while it's needed** (src/file_laws.stet)
- Proved: a chunk is stored exactly while an upload, a file or the trash has it. Each step of a sweep
  makes progress, and once the trash is empty and no cut-off upload is left, nor is any unneeded chunk.
- Proved if the checksum index on disk misses no chunk: stored content isn't stored again.
- Checked at every change, through that same index: no new chunk has another's checksum and bytes.
- Only tested: that index, that sweeps and expiries are run, and that an edit disturbs only nearby
  chunks, in repetitive exports too.

**4. A prediction is exact** (src/file_space_laws.stet)
- Proved: the usage report's `stored_bytes` is the size of the distinct chunks that running uploads and
  files need. Deleting a group of files lowers it by what was predicted for that group, and sweeping
  doesn't change it. Once the trash is empty and no cut-off upload is left, it's the number of bytes
  that the stored chunks really have.
- Proved: each chunk's count of uses by a team is the number of that team's pieces that have it, and
  it counts as shared exactly when two or more teams use it. Bringing an earlier build's records up to date
  changes no count.
- Only tested, against a plain model in which every checksum collides: adding those up into each
  team's `shared_bytes` and `exclusive_bytes`. Putting the figures in a reply is only tested too.

**5. Members aren't told what other teams hold** (src/privacy.stet)
- Proved: each step of a member's request that src/privacy.stet lists gives the same reply or refusal,
  whichever chunks are stored. The proof compares two stores that list the same files, so it wouldn't catch
  a reply that depends on another team's `sha256` or sizes. For an offer, it covers the steps one by one,
  and not the code that joins them. It also supposes that both stores cut the matched file in the same places.
- Proved: a listing, a repeated upload and an offer find only files of the team that was asked about, and
  an offer copies only for a member. Its search finds nothing exactly when that team has no file with the
  SHA-256, whatever other teams have.
- **It doesn't hold on a nearly full disk,** as the warning above says.
- Only tested: that an upload, an offer and a sweep cost much the same however many teams hold the content,
  so that those teams can't push an upload past its limit on CPU time (test/many_teams.py).
- Only tested: that every route sends the same bytes whether or not another team holds the content.
  The build also refuses a call for usage or a prediction from outside the administrators' module.
- Timing is only masked and measured. See below.

**6. Files are their team's**
- Proved for every route and job, and checked at every change: only a team adds its files, and only it
  or an administrator deletes them, unless they're due. Only those two pin or unpin them. Only an
  administrator changes a team or its rules, or adds a member.
- Proved: the functions that download, delete, pin or unpin a file, or show a team's rules, refuse
  everyone outside the team. They let in its members, except to delete a pinned file, or to unpin before
  the team's rules are ready. The one that lists a member's files refuses outsiders too, and lists only
  that team's files. The download and listing routes pass these their own caller.
- Only tested: signing in, that the `/admin` routes refuse members, that a listing leaves out none of
  its team's files, and that no other route shows a file.

**7. Uploads are all or nothing**
- Proved: an upload never becomes a file if reading its body or saving one of its batches failed.
- Only tested: crashes, power failures, full disks and races lose no acknowledged file and strand no
  chunk. So is that an upload with a `Content-Range` is refused.

**8. A crash costs only the uploads that it cut off**
- Proved, as part of rule 4: an upload that isn't running counts in neither `stored_bytes` nor a
  prediction.
- Only tested: that no upload is running after a restart, that a cut-off one counts in no quota and none
  of a team's figures, and that its chunks are freed.

**9. An administrator remains**
- Only tested, with races and crashes. So is that a wrong password closes no account. The build also refuses
  a call that removes an account from outside src/accounts.stet, and any that changes a role or disables one.

**10. A rule deletes only files that are due** (src/file_due_laws.stet)
- Proved: the functions that retire files delete only those that are due, whether for an upload, an
  unpinning, new rules or age. What's due is worked out from the files, pins and rules alone, in order of
  `uploaded_at` and then id. A file falls under the longest prefix that matches.
- Proved for every route and job: a new file is stamped later than every file that its team has, whatever
  the clock says, and no stamp ever changes. It gets the time of its change whenever that's late enough.
- Checked on every call: that only files after this one are counted as newer than it.
- Only tested, against a plain model and with crashes and races: that every due file does go, with its
  request or within ten seconds. So is that this order is the listing's, and that the routes and the job
  pass the clock's time.

**11. A pinned file is never deleted**
- Proved for every route and job, and checked at every change: no change deletes a file and leaves its pin.
- Proved: pinning and unpinning set or remove just that file's pin, and a deletion, a cleanup and its
  preview all refuse a pinned file. The build refuses a call that unpins from outside src/pins.stet.
- Only tested: the 409 and its message, which refusal comes first, and `pinned` in replies.

**12. Setting rules does what was previewed** (src/file_retention.stet)
- Proved: a preview finds exactly the files that are due under its rules. Setting those rules on the same
  store at the same time deletes exactly those, and lowers `stored_bytes` by what's predicted for them.
- Only tested: that both routes go by the same clock, even after it's set back. So are the limits on rules,
  and the routes' replies, including the order of `ids`.

**13. An offered file has the bytes that its SHA-256 names** (src/file_copies.stet, src/offers.stet)
- Proved: an offer copies exactly the bytes of the team's file with that SHA-256, and reports that it's
  done just when it has them all. Only after that report does the copy become a file. From then on it's a
  file like any other, so by rule 1 deleting or retiring the first doesn't alter it.
- Only tested: that an upload's `sha256` is that of its bytes, that an offer of stored content succeeds,
  and that the route passes each step's arguments and answer along.
- Unlike a chunk, an offer has no bytes to compare, so it trusts SHA-256 not to collide.

**14. A refused offer adds nothing, retires nothing and uses no quota**
- Proved: an offer's batches add no file, delete none and use no quota.
- Checked on every call: as an offer ends, it's refused unless the team's files then fit its quota.
- Only tested, with crashes and races: that beginning one uses no quota, that a refused finish is discarded
  and retires nothing, and that what was copied is released. So are the 400s and the order of refusals.

Unpinning, setting rules and retiring by age are proved to ask for the disk space that the store holds back
for deletions. No test in the gate shows that they get it, since a simulated full disk has none.

Quotas, the limit on files, idempotency keys and the order of a listing are only tested. So is that one
team can't crowd out the others on disk (test/churn.py) or in memory (test/crowding.py), and that an offer
is quicker than an upload (test/offers.py). Each change is also checked, as it runs, against the rules for
chunks and pieces in `Chunks.check_rules` and `Files.check_rules`.

### Timing
Content that's already stored would be saved about twice as fast, and every other writer waits for
that. So a batch writes zeros in place of each stored chunk, a sweep reads the chunks that it keeps,
and each upload is held to about 35 MB/s. It would also be read more slowly, so each download is held
to about 150 MB/s. slow/timing.py plays a member with a clock. On a quiet server, over 30 tries each:

| What the member times | Held | New | Held was faster in |
|-|-|-|-|
| A 2 MiB upload | 79 ms | 79 ms | 48% of pairs |
| Eight 4 MiB uploads at once | 249 ms | 238 ms | 44% |
| Their slowest other write, during a 2 MiB upload | 11.6 ms | 12.0 ms | 64% |
| The same, during a 20 KB upload | 1.1 ms | 0.9 ms | 35% |
| How soon a 2 MiB upload counts in `used_bytes` | 18 ms | 17 ms | 24% |
| Their slowest other write, while a 4 MiB file is swept | 9.4 ms | 8.7 ms | 30% |
| The first download of a 2 MiB file | 13.4 ms | 13.4 ms | 46% |
| The fastest of 15 such downloads | 12.9 ms | 13.0 ms | 51% |
| The same, of 300 KB | 2.8 ms | 2.8 ms | 53% |
| The fastest of 15 offers that get `send_it` | 0.3 ms | 0.3 ms | 50% |
| An offer of a 2 MiB file that they've just uploaded | 3.3 ms | 3.0 ms | 35% |

**This isn't a guarantee.** The work is similar and not the same, and a member can see how long the
store spends on their batch, by watching `used_bytes` or by timing another write.
- That can tell even on a quiet server. The `used_bytes` row has been from 20% to 44% in different
  runs, and the script sometimes fails on it.
- With 300 or 3,000 teams holding the content, the other write took 10 to 11 ms, against 9.5 to 10 ms for new
  content.
- An offer isn't held up at all. One of 2 MiB took 5 to 6 ms if that many teams held it, and about 4.5 if none did.
- A guess that has to be read from the disk shows too (47 ms against 39), and so may one on a server
  that's kept at its limit.

slow/largest.py runs the largest file, an offer of it and the largest cleanup through the built program.
slow/retention.py does that for 100,000 files under 100 rules. It checks that an upload takes about as
long as with none (23 ms), that an idle server stays idle, and that all of the files go within ten seconds
of a start if they became due while it was down (about 7 s).
slow/upgrade.py checks that files which an earlier build stored still download, can be offered and share
with new uploads.
