# Shared Chunk Store

An HTTP service for teams that keep uploading large, similar files. It cuts each upload wherever a
rolling checksum hits a pattern (chunks of 4 to 128 KiB, about 20 KiB on average), and keeps one copy
of each distinct chunk. Members get their team's files back whole. Administrators see each team's
shared and exclusive bytes, and can ask what deleting any group of files would free.

## Running it

    stet build
    ADMIN_NAME=root ADMIN_PASSWORD='root password' tmp/main

It listens on `HOST`:`PORT` (127.0.0.1:8080), and keeps its data in `DATA` (data/). The two settings
above create the first administrator. Then, in another shell:

    url=127.0.0.1:8080
    field() { python3 -c "import json, sys; print(json.load(sys.stdin)['$1'])"; }
    root="Authorization: Bearer $(curl -s $url/login --json '{"name":"root","password":"root password"}' | field token)"
    ann="Authorization: Bearer $(curl -s $url/join --json '{"name":"ann","password":"a long password"}' | field token)"
    curl -X PUT -H "$root" $url/admin/teams/red --json '{"quota_bytes":10000000000}'
    curl -X PUT -H "$root" $url/admin/teams/red/members/ann

    seq 1000000 > /tmp/monday.csv
    seq 0 1000000 > /tmp/tuesday.csv
    monday=$(curl -s -X POST -H "$ann" -T /tmp/monday.csv "$url/teams/red/files?name=monday.csv" | field id)
    curl -X POST -H "$ann" -T /tmp/tuesday.csv "$url/teams/red/files?name=tuesday.csv"
    curl -s -H "$ann" $url/teams/red/files/$monday | cmp - /tmp/monday.csv

    curl -H "$root" $url/admin/usage
    curl -H "$root" $url/admin/cleanups/preview --json "{\"files\":[\"$monday\"]}"
    curl -H "$root" $url/admin/cleanups --json "{\"files\":[\"$monday\"]}"

Monday's file is 6.9 MB, but the preview says that deleting it frees only its first chunk.

## Routes

| Route | What it does |
|-|-|
| `POST /join`, `POST /login` | Take `name` and `password`, and return a bearer `token` |
| `POST /logout`, `DELETE /me` | End the session, or close the account |
| `GET /teams` | The caller's teams, with `quota_bytes` and `used_bytes` |
| `POST /teams/:team/files?name=…` | Uploads the body, and returns `id`, `name`, `size`, `sha256` and `uploaded_at`. With an `Idempotency-Key` header, it's safe to retry |
| `GET /teams/:team/files?limit=…&from=…` | A page of `files`, oldest first. Pass its `next` as `from` |
| `GET /teams/:team/files/:id` | Downloads the file |
| `DELETE /teams/:team/files/:id` | Deletes it |
| `GET /healthz` | Says that the server is up |

These are for administrators:

| Route | What it does |
|-|-|
| `PUT /admin/teams/:team` | Creates a team, or changes it. Takes `quota_bytes` |
| `GET /admin/teams/:team/members` | Lists its members |
| `PUT` or `DELETE /admin/teams/:team/members/:name` | Adds or removes one |
| `GET /admin/teams/:team/files` | Lists its files, as above |
| `GET /admin/usage` | `stored_bytes` in all, and each team's `files`, `file_bytes`, `exclusive_bytes` and `shared_bytes`. `reclaiming_bytes` have been deleted, and are being removed in the background |
| `POST /admin/cleanups/preview` | Takes `{"files": [ids]}`, from any teams, and returns the `freed_bytes` that deleting them all would take off `stored_bytes` |
| `POST /admin/cleanups` | Takes the same, and deletes all of the files or none |

A file may have 16 GiB, a team 100,000 files, and a cleanup's body 4 MiB, which is over 100,000 ids.

## What's proved, and what isn't

**Proved,** taking the store library's word for what its tables do:
- Cutting loses, repeats and moves no byte.
- Each chunk of an upload is recorded, in order, as a stored chunk with exactly the same bytes,
  whatever the checksums say. Storing it changes no other chunk's bytes.
- For any list of chunk uses, the bytes predicted are the bytes that releasing them frees, in any
  order and any batches. A chunk that still has a use keeps its bytes. Finding the uses that belong
  to a group of files is only tested.
- The functions that let a member at a team or a file refuse anyone who isn't in that team. That each
  route calls them with its own caller is only tested.

**Checked at every change,** which isn't saved if it breaks one of these:
- A stored chunk's bytes, and a finished file's list of chunks, never change.
- A chunk's count of uses matches the files that have it, and it's kept exactly while it has one.
- `stored_bytes` moves by the sizes of the chunks that were added and removed.
- Only a team adds its files, and only it or an administrator deletes them. Only an administrator
  changes a team or adds a member.

**Only tested:**
- A file comes back whole over HTTP, an edit disturbs only nearby chunks, and equal chunks are found.
- Usage and predictions agree with a plain model, in which every checksum collides.
- Crashes, power failures, full disks and races lose no acknowledged file and strand no chunk.
- Quotas, idempotency keys, and that the `/admin` routes refuse members.
- A member is sent the same replies whether or not another team holds their content. The build also
  refuses a call for usage or a prediction from outside the administrators' module.

**Timing is masked, but not guaranteed.** Content that's already stored would upload twice as fast,
so each upload is held to about 35 MB/s. Measured by hand on a quiet server, new and repeated content
then took 24.8 and 24.3 ms for 20 KB, and 29.8 and 30.1 s for 1 GiB. A member who overloads the
server, or fills its disk, may still be able to tell them apart.

slow/largest.py runs the largest file and the largest cleanup through the built program.
