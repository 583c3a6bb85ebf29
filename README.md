# Shared Chunk Store

This is an HTTP service for teams that keep uploading large files which differ only a little, such
as a daily export. It cuts each upload into chunks of about 20 KiB, at places that the content
chooses, and keeps one copy of each distinct chunk. So tomorrow's export costs little more than its
changes.

Members get their team's files back whole, and aren't told what other teams hold. Administrators see
how much space each team shares, and can ask what deleting any group of files would free. They can
also set rules that retire old exports, and a member can pin a file to keep it.

## Running it

    stet build
    ADMIN_NAME=root ADMIN_PASSWORD='root password' tmp/main

The server listens on `HOST`:`PORT` (127.0.0.1:8080), and keeps its data in `DATA` (data/). The two
settings above create the first administrator, and a restart with a new name adds another.

In a second shell, sign Ann up and put her in a team:

    cd "$(mktemp -d)"
    url=127.0.0.1:8080
    field() { python3 -c "import json, sys; print(json.load(sys.stdin)['$1'])"; }
    root="Authorization: Bearer $(curl -s $url/login --json '{"name":"root","password":"root password"}' | field token)"
    ann="Authorization: Bearer $(curl -s $url/join --json '{"name":"ann","password":"a long password"}' | field token)"
    curl -X PUT -H "$root" $url/admin/teams/red --json '{"quota_bytes":10000000000}'
    curl -X PUT -H "$root" $url/admin/teams/red/members/ann

She uploads two exports that differ by one row, and gets the first one back:

    seq 1000000 > monday.csv
    seq 0 1000000 > tuesday.csv
    monday=$(curl -s -X POST -H "$ann" -T monday.csv "$url/teams/red/files?name=monday.csv" | field id)
    tuesday=$(curl -s -X POST -H "$ann" -T tuesday.csv "$url/teams/red/files?name=tuesday.csv" | field id)
    curl -s -H "$ann" $url/teams/red/files/$monday | cmp - monday.csv

Each file is 6.9 MB, and the usage report shows that together they take little more than that. The
preview says that deleting Monday's frees only its first chunk, and the cleanup then deletes it:

    curl -H "$root" $url/admin/usage
    curl -H "$root" $url/admin/cleanups/preview --json "{\"files\":[\"$monday\"]}"
    curl -H "$root" $url/admin/cleanups --json "{\"files\":[\"$monday\"]}"

If Wednesday's export may not have changed, she can *offer* its SHA-256 first. She only has to
upload it if that gets 404 `send_it`:

    digest=$(sha256sum < tuesday.csv | cut -c1-64)
    curl -H "$ann" "$url/teams/red/known-files?name=wednesday.csv" --json "{\"sha256\":\"$digest\"}"

These calls pin Tuesday's file, and retire each other file once it's 30 days old and no longer among
the last seven. NOTES.md says exactly when a file is *due* under such a rule.

    curl -X PUT -H "$ann" $url/teams/red/files/$tuesday/pin
    rules='{"rules":[{"prefix":"","keep_last":7,"keep_seconds":2592000}]}'
    curl -H "$root" $url/admin/teams/red/retention/preview --json "$rules"
    curl -X PUT -H "$root" $url/admin/teams/red/retention --json "$rules"

## Routes

| Route | What it does |
|-|-|
| `POST /join`, `POST /login` | Take `name` and `password`, and return a bearer `token` |
| `POST /logout`, `DELETE /me` | End the session, or close the account. Closing takes `password`, which may be left out within ten minutes of logging in |
| `GET /teams` | Lists the caller's teams, with `quota_bytes` and `used_bytes` |
| `POST /teams/:team/files?name=…` | Uploads the body, and returns `id`, `name`, `size`, `sha256`, `uploaded_at` and `pinned`. With an `Idempotency-Key` header, it's safe to retry |
| `POST /teams/:team/known-files?name=…` | Offers a `sha256` of 64 lowercase hex digits. If one of this team's files has it, this makes a new file with those bytes, and replies as an upload does |
| `GET /teams/:team/files?limit=…&from=…` | Returns a page of `files`, oldest first by `uploaded_at`, which is when the upload ended. Pass its `next` as `from` |
| `GET` or `DELETE /teams/:team/files/:id` | Downloads the file, or deletes it unless it's pinned |
| `PUT` or `DELETE /teams/:team/files/:id/pin` | Pins or unpins it. Unpinning deletes it if it's then due |
| `GET /teams/:team/retention` | Shows the team's `rules` |
| `GET /healthz` | Says that the server is up |

These are for administrators:

| Route | What it does |
|-|-|
| `PUT /admin/teams/:team` | Creates a team, or changes its `quota_bytes` |
| `GET /admin/teams/:team/members` | Lists its members |
| `PUT` or `DELETE /admin/teams/:team/members/:name` | Adds or removes one |
| `GET /admin/teams/:team/files` | Lists its files, as above |
| `PUT` or `DELETE /admin/teams/:team/files/:id/pin` | Pins or unpins one, as above |
| `GET` or `PUT /admin/teams/:team/retention` | Shows its `rules`, sorted by prefix, or replaces them all and deletes what's then due |
| `POST /admin/teams/:team/retention/preview` | Takes `rules`, and returns the `ids` that they would retire now, with `files`, `file_bytes` and `freed_bytes` |
| `GET /admin/usage` | Shows `stored_bytes` in all, and each team's `files`, `file_bytes`, `exclusive_bytes` and `shared_bytes`. `reclaiming_bytes` have been deleted, and a background *sweep* is still freeing them |
| `POST /admin/cleanups/preview` | Takes `{"files": [ids]}`, from any teams, and returns the `freed_bytes` that deleting them would take off `stored_bytes` |
| `POST /admin/cleanups` | Takes the same, and deletes all of the files or none |

## What's proved, and what's only tested

The numbers below are those of the rules in NOTES.md. Every proof takes the store library's word for
what its tables do. None rules out a request failing because it panics, runs out of CPU time or
memory, or meets a full disk. Most suppose that the saved data is consistent. That's proved of a new
store and of every change to it, but nothing checks it of data that an earlier build saved.

**Files come back whole (1, 2, 7).** It's proved that an upload is stored as exactly the bytes that
it was given, whatever the checksums say, that nothing alters them while the file lasts, and that
reading gives them all back. It's also proved that an upload never becomes a file if reading or
saving part of it failed. It's only tested that the routes pass the bytes along between those steps
and the network, that a download stops once its file or its member goes, and that a resumed upload
is refused. So is that crashes, power failures, full disks and races lose no acknowledged file and
strand no chunk.

**A chunk is kept once, and only while it's needed (3).** It's proved that a chunk is stored exactly
while an upload, a file or something waiting to be swept has it, and that each step of a sweep makes
progress. The proof that stored content isn't stored again supposes that the checksum index on disk
misses no chunk. Every change is checked for a second copy too, but through that same index. The
index is only tested. So is that sweeps and expiries get run, and that an edit disturbs only nearby
chunks.

**A prediction is exact (4, 8).** It's proved that `stored_bytes` is the size of the distinct chunks
that files and running uploads need, and that a deletion lowers it by what was predicted. Sweeping
doesn't change it, and it's what the chunks really take once all that was deleted or cut off by a
crash has been swept. Each team's count of uses of a chunk is proved right too, as is whether that
chunk is shared, and the upgrade of old data changes no count. Adding those up into each team's
shared and exclusive bytes is only tested, as is putting any figure in a reply. So is that after a
crash no upload is still running, counts against its team or keeps its chunks, and that the usage
report stays quick after a cleanup across many teams.

**Members aren't told what other teams hold (5).** Each step that src/privacy.stet lists is proved
to give a member the same reply, whichever chunks are stored. The proof compares two stores that
list the same files, so it wouldn't catch a reply that depends on another team's `sha256` or sizes.
For an offer, it leaves out the code that joins the steps, and supposes that both stores cut the
matched file alike. It's also proved that a listing, a retry and an offer find only that team's
files, that an offer finds one just when the team has that SHA-256, and that it copies only for a
member. It's only tested that whole replies are the same, and that the work costs much the same
however many teams hold the content. The rule doesn't hold on a nearly full disk, and timing is only
masked (see Known limits).

**Files are their team's (6, 9).** It's proved of every route and job that only a team adds its
files, and that only it or an administrator pins or unpins them, or deletes one that isn't due. Only
an administrator changes a team or its rules, or adds a member. The functions that list, download,
delete, pin and unpin files and show rules are proved to refuse outsiders. All but the listing are
proved to let members in, except to delete a pinned file or to unpin before the rules are ready. The
download and listing routes are proved to pass them the real caller. It's only tested that signing
in works, that the `/admin` routes refuse members, that a listing leaves out no file, and that no
other route shows one. So is that an administrator always remains, and that a wrong password closes
no account.

**Rules delete only what's due, and never a pinned file (10, 11, 12).** It's proved that each way of
retiring deletes only due files. That relies on a check, made on every call, that only later files
are counted as newer. It's proved that no change deletes a pinned file, and that pinning or
unpinning changes no other pin. A new file is proved to be stamped later than all of its team's,
with the time of its change if that's late enough, and no stamp ever changes. A preview is proved to
list exactly the due files, and setting those rules on the same store at the same time deletes just
those and frees what was predicted. It's only tested that every due file does go on time, that the
listing has the same order, and that the routes and the job all go by the machine's clock. So are
the limits on rules, the replies about rules and pins, and the order of their refusals.

**An offered file has the right bytes (13, 14).** It's proved that an offer copies exactly the bytes
of the team's file with that SHA-256, and becomes a file only once it has them all. Copying adds no
file, deletes none and uses no quota. That the new file fits the quota is checked on every call. An
offer has no bytes to compare, so it trusts SHA-256 not to collide. It's only tested that an
upload's `sha256` is right, that an offer of stored content succeeds, and that the route joins its
steps correctly. So is that beginning one uses no quota, that a refused one leaves nothing behind
and retires nothing, and which refusal it gets.

Unpinning, setting rules and retiring by age are proved to ask for the disk space that the store
holds back for deletions. No test in the gate shows that they get it, since a simulated full disk
has none. Quotas, the limit on files, idempotency keys and the speed of an offer are only tested. So
is that one team can't crowd out the others on disk or in memory.

## Known limits

### Sizes and times
- A file may have 16 GiB, a team 100,000 files, and a cleanup's body 4 MiB, which is over 100,000
  ids. There's no limit on how many teams may hold the same content, and it's tested with 3,000.
- One member's transfers can hold about 160 MB of memory. A preview, or a usage report during a
  sweep, gets 507 if it needs over 4 GiB or the server's own limit. That's very roughly 1 TB of
  files, so clean up more than that in several groups.
- For a team of 100,000 files, setting rules holds up other writers for 1 to 4 seconds, and having
  rules adds about a second to each start.
- An offer of 16 GiB takes 35 to 80 seconds, against eight minutes to upload it. Nothing is sent
  meanwhile, so give the client and any proxy a timeout that allows for that.
- Many refused offers of a large file can hold up their team's uploads, while what they copied is
  swept.
- The first start on an early build's data upgrades it before it serves. That takes very roughly a
  second for each 100,000 chunks, counting each team's apart. Early builds can't open it afterward,
  so take a backup first.

### Retention
A rule counts any finished upload as the newest export, even an empty one or a late retry. Either
can retire a good file, so pin any that you can't lose.

### A full disk
Keep the disk from filling up, by setting quotas that add up to well under its size.
- On a nearly full disk, content that another team holds can fit where new content gets 507, and
  that tells the member that it's held. This comes of sharing chunks at all.
- On a full disk, a member's pin can get 507 while rules go on deleting.
- If something keeps refilling the disk, sweeps can stall, and a review saw deletions get 507.

### What shares poorly
An edit usually adds a chunk or two. Repetitive content, such as an export with few distinct rows or
a wide table of zeros and ones, is cut in another way, which makes its upload about 15% slower.
Inserting or removing a row of it adds about 80 KB, and added under 500,000 bytes in all of our
trials. These share less well:
- In a compressed or encrypted file, one edit changes all that follows.
- An export shares little if its rows are reordered, or if it has an edit every few KiB, such as a
  new date in each row.
- If a file is mostly runs of one byte, each of 64 KiB or more, an insertion can add a megabyte or
  more.
- If rows of nearly one length all have the same long text, and none comes twice within 4 KiB, one
  more row can move every later cut. That happens with about one 200-byte text in a hundred.
- Repetitive content that an earlier build stored is stored again by its first new upload, and later
  ones share with that. Rows that are mostly padding or fixed text can count as repetitive. One such
  16 MB export added 2 MB when it was first sent again.

### Timing
Content that's already stored would be quicker to save and slower to read, and a member could time
that. So the server writes as much for a stored chunk as for a new one, and holds uploads to about
35 MB/s and downloads to about 150 MB/s. slow/timing.py plays a member with a clock, and measured
these on a quiet server, over 30 tries each:

| What the member times | Held | New | Held was faster in |
|-|-|-|-|
| A 2 MiB upload | 79 ms | 79 ms | 48% of pairs |
| Eight 4 MiB uploads at once | 249 ms | 238 ms | 44% |
| Their slowest other write, during a 2 MiB upload | 11.6 ms | 12.0 ms | 64% |
| The same, during a 20 KB upload | 1.1 ms | 0.9 ms | 35% |
| How soon a 2 MiB upload counts in `used_bytes` | 18 ms | 17 ms | 24% |
| Their slowest other write, while a 4 MiB file is swept | 9.4 ms | 8.7 ms | 30% |
| The first download of a 2 MiB file | 13.4 ms | 13.4 ms | 46% |
| The fastest of 15 such downloads | 12.9 ms | 13.0 ms | 51% |
| The same, of 300 KB | 2.8 ms | 2.8 ms | 53% |
| The fastest of 15 offers that get `send_it` | 0.3 ms | 0.3 ms | 50% |
| An offer of a 2 MiB file that they've just uploaded | 3.3 ms | 3.0 ms | 35% |

This isn't a guarantee, since the work is similar and not the same.
- A member can see how long their batch takes to save, by watching `used_bytes` or timing another
  write. The `used_bytes` row has been as low as 14% and as high as 44%, and the script fails when
  it's under 20%.
- With 300 or 3,000 teams holding the content, the other write took 10 to 11 ms, against 9.5 to 10
  ms for new content.
- An offer isn't held up at all. One of 2 MiB took 5 to 6 ms if that many teams held it, and about
  4.5 if none did.
- A guess that has to be read from the disk shows too (47 ms against 39), and so may one on a server
  that's kept at its limit.
