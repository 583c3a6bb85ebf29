# Notes

## Open questions about the spec
None.

## What must always hold
1. I get my file back whole, byte for byte, whatever anyone else uploads or deletes.
2. Two chunks are shared only when their bytes match, even if their checksums collide.
3. Each distinct chunk is kept once, and only while a file needs it.
4. The space predicted for a deletion equals the chunk bytes that it frees.
5. As a member, I'm never told whether another team holds the same content. That's exact for every
   reply, except on a nearly full disk. Timing is only masked and measured, with no promise, and
   nothing more is to be slowed for it.
6. Nobody outside my team reads my files, and only my team, an administrator or a rule that an
   administrator set deletes them.
7. An upload that was acknowledged survives a crash, and one that broke off never shows as a file.
8. A crash costs me only the uploads that it cut off, and I can send those again at once.
9. Closing an account never leaves the service without an administrator.
10. A rule deletes only files that are due at that moment, so my newest exports always stay. Within
    a team, the upload or offer that ends later is the newer, whatever the clock does.
11. Nothing deletes a file while it's pinned, whoever asks, and whatever races or crashes.
12. If nothing changes or becomes due in between, setting rules deletes exactly the previewed files,
    and frees the previewed bytes.
13. A file that I got by an offer has exactly the bytes that its SHA-256 names, even after the file
    that it matched is deleted or retired.
14. A refused offer adds nothing, retires nothing and uses none of my quota.

## Other rules

### Accounts and teams
- Anyone may sign up, but not by email address, and can store nothing until an administrator adds
  them to a team. Nothing shows who chose a name, so an administrator has to ask before adding it.
- A password that's sent to close an account has to be right, however recent the login, or it gets
  403 `bad_password`. A `null` counts as not sent. After any other refusal, the last administrator
  gets 409 `last_admin`. Neither changes anything.
- A team's name is 1 to 64 of `a-z`, `0-9`, `-` and `_`. Teams can't be removed or renamed.
- Any member of a team may read or delete its files, and a team or a file that isn't the caller's
  gets 404. An administrator runs the whole service, but can't download a file without joining its
  team.
- Files, pins and rules stay when whoever made them leaves, and rules outlast a change of quota.

### Uploads and downloads
- A file's name is 1 to 255 bytes with no control or direction characters. It needn't be unique, and
  may be blank or have slashes, so don't use it as a path. Files may be empty, and are never
  replaced.
- An upload can't be resumed. One with any `Content-Range` header gets 400, even if its key has been
  used, and stores and retires nothing. Offers and downloads ignore that header, so an offer that
  matches still gets 201, and a download gets 200 with the whole file.
- A member runs 16 uploads and 16 downloads at once, and any more wait their turn. Past 256 open
  calls of any kind, they get 429. A transfer may take a day.
- A transfer stops at its next batch once its member is removed. A download whose file is deleted
  breaks off short of its `Content-Length`.
- An idempotency key belongs to its sender and team, and lasts as long as its file, so once that's
  deleted or retired, sending it again is a new upload. Using it with another name or body gets 409
  `key_reused`. A retry waits for a try that's still running, and gets 409 `deleted` if its file
  goes while it arrives.
- An offer matches any of that team's own files, however old or large, and no other team's, even for
  someone who is in both. Deleted files and unfinished uploads don't count, and if the last match is
  deleted during the offer, it may get either reply. It needs room for its full size throughout, but
  counts as one empty file until it ends, and it stops if its client hangs up. It ignores
  `Content-Range`. In every other way it's an upload, and it takes no longer. A key works across
  both routes. A repeat or `key_reused` comes before `send_it`, and that before a refusal for room.

### Quotas and space
- A quota counts each file at its full size, even if it's shared or pinned. Past it, an upload gets
  403 `over_quota`, and past the limit on files, 403 `too_many_files`. Lowering a quota deletes
  nothing.
- An upload in progress counts in quotas and usage, and keeps its chunks from being freed. One that
  fails stops counting at once, or within five minutes if that can't be saved or its request
  panicked or ran out of memory or CPU time. One that a crash cut off counts nowhere from the
  restarted server's first reply, even if the disk is full.
- While a team has more than its quota waiting to be swept, each batch of its uploads waits for up
  to a minute. So it can hold about twice its quota, however fast it uploads and deletes.
- A team's *shared* bytes are those that another team holds too, and count in full for each of them,
  so the teams' figures can add up to more than `stored_bytes`. A chunk that only repeats within one
  team's files is *exclusive* to it, and counts once.
- All figures are chunk bytes. The data folder is larger, and shrinks some time after a deletion.
- A prediction reserves nothing, so an upload or a deletion before the cleanup can change what that
  frees.
- A preview or a cleanup gets 404 if a file is missing, and 400 if one is listed twice.
- Inserting or removing one row of a repetitive export adds at most 500,000 stored bytes, apart from
  the cases in README.md. Content that isn't repetitive is cut as earlier builds cut it.
- The work for an upload, an offer or a sweep doesn't grow with the number of teams that hold its
  content.

### Pins and retention
- Pinning and unpinning get 204 even if it was already so. `pinned` is as the file is now, even in a
  repeated upload's reply.
- Deleting a pinned file gets 409 `pinned`. So does a cleanup or its preview that lists one, and the
  message names it. Any other refusal comes first.
- A team has at most 100 retention rules. `prefix` is 0 to 255 bytes, `keep_last` is 1 to 100,000,
  and `keep_seconds` is 0 (the default) to 3,000,000,000. Anything else, an unknown field or a
  repeated prefix gets 400, even for a team that doesn't exist.
- A file falls under the one rule with the longest prefix that its name starts with, byte for byte,
  and with none it's never retired. It's *due* if it isn't among the last `keep_last` of its rule's
  files in the listing's order, `keep_seconds` have passed since its `uploaded_at`, and it isn't
  pinned. Pinned files take places like any other, and unfinished uploads take none.
- Files that a finished upload, new rules or an unpinning makes due go with that request, all or
  nothing. An upload needs its room in the quota first, and a refused, broken or repeated one
  retires nothing. A file that becomes due by age goes within ten seconds, counted from the server's
  start if it was down.
- With 100,000 files under rules, an upload takes about as long as with none, and an idle server
  stays idle.

### The clock
A new file's `uploaded_at` is the clock's time, or a millisecond after its team's newest file if
that's later. Older files whose stamps tie are listed in the order that their uploads began.
Previews and retiring go by the machine's clock, and `keep_seconds` 0 asks for no age, even of a
file that's stamped ahead of it. So files age late after the clock is set back, and slightly if a
team adds over 1,000 a second. After a clock that ran far ahead, they do so until the team's files
with future stamps are all deleted. If the clock is set back after a preview, some previewed files
may go only once they're due again, and after a step of up to a minute, retiring by age may wait
until the clock has caught up.

### A full disk
Deleting, unpinning, setting rules and retiring by age work on a full disk, within README.md's
limits, though a cleanup or rules that would delete many thousands of files can get 507. After a
crash there, nothing can be saved until there's room, and for about a second more, a team that has
rules gets 503 `busy` for an upload or an unpinning. A first start that has no room to upgrade old
data serves anyway, and finishes once there's room.
