# Notes

## Open questions about the spec
None.

## What must always hold
1. I get my file back whole, byte for byte, whatever anyone else uploads or deletes.
2. Two chunks are shared only when their bytes match, even if their checksums collide.
3. Each distinct chunk is kept once, and only while a file needs it.
4. The space predicted for a deletion equals the chunk bytes that it frees.
5. As a member, I'm never told whether another team holds the same content. That's exact for every
   reply, with one limit: on a nearly full disk, content that another team holds can fit where new content
   gets 507. Timing is only masked and measured, with no promise, and nothing more is to be slowed for it.
6. Nobody outside my team reads my files, and only my team, an administrator or a rule that an
   administrator set deletes them.
7. An upload that was acknowledged survives a crash, and one that broke off never shows as a file.
8. A crash costs me only the uploads that it cut off, and I can send those again at once.
9. Closing an account never leaves the service without an administrator.
10. A rule deletes only files that are due at that moment, so my newest exports always stay. Within a team,
    the upload or offer that ends later is the newer, whatever the clock does.
11. Nothing deletes a file while it's pinned, whoever asks, and whatever races or crashes.
12. If nothing changes or becomes due in between, setting rules deletes exactly the previewed files, and
    frees the previewed bytes.
13. A file that I got by an offer has exactly the bytes that its SHA-256 names, even after the file that
    it matched is deleted or retired.
14. A refused offer adds nothing, retires nothing and uses none of my quota.

## Other rules
- An administrator runs the whole service, and not one team.
- A member's own files are their team's. Any member of it may read or delete them.
- Anyone may sign up, but can store nothing until an administrator adds them to a team. Nobody signs
  up by email address. Nothing shows who chose a name, so an administrator has to ask before adding it.
- Closing an account takes its password, unless the login was under ten minutes ago. One that's sent has to
  be right even then, or it gets 403 `bad_password` and nothing changes. A `null` counts as not sent.
- The last administrator gets 409 `last_admin` for closing their account, and nothing changes. Any other
  refusal, as for a wrong password, comes first.
- A team's name is 1 to 64 of `a-z`, `0-9`, `-` and `_`. Teams can't be removed or renamed.
- A team or a file that isn't the caller's gets 404. An administrator can't download a file without
  joining its team.
- Files stay with the team when their uploader leaves. A transfer stops at its next batch once its
  member is removed.
- A file's name is 1 to 255 bytes with no control or direction characters. It needn't be unique, and
  may be blank or have slashes, so don't use it as a path. Files may be empty, and are never replaced.
- An upload can't be resumed. One with a `Content-Range` header gets 400, whatever the range and even if its
  key has been used, and stores and retires nothing. Offers and downloads ignore that header.
- A quota counts each file at its full size, shared or not. Past it, an upload gets 403 `over_quota`,
  and past the limit on files, 403 `too_many_files`. Lowering a quota deletes nothing.
- An upload in progress counts in quotas and usage, and keeps its chunks from being freed. One that
  fails stops counting at once, or within five minutes if that can't be saved or its request panicked or ran
  out of memory or CPU time. A transfer may take a day.
- From a restarted server's first reply, an upload that a crash cut off counts in no quota, limit on
  files, usage figure or prediction, even if the disk is full. Its chunks are reclaimed like a deleted file's.
- While a team has more than its quota waiting to be swept, each batch of its uploads waits for up to
  a minute. So it can hold about twice its quota, however fast it uploads and deletes.
- A member runs 16 uploads and 16 downloads at once, and any more wait their turn. Past 256 open calls
  of any kind, they get 429.
- An upload's idempotency key belongs to its sender and team, and lasts as long as the file. Using it
  with another name or body gets 409 `key_reused`. A retry waits for a try that's still running, and
  gets 409 `deleted` if its file goes while it arrives. Sending it once more then stores it.
- An *offer* of a SHA-256 gets the team a new file, if one of its own files has that content, however old
  or large. Otherwise it gets 404 `send_it`. Deleted files and unfinished uploads don't count, and if the
  last match is deleted during the offer, it may get either reply.
- An offer never matches another team's file, even for someone who is in both teams.
- In every other way an offer is an upload, and it takes no longer. A key works across both routes. A repeat
  or `key_reused` comes before `send_it`, and that before a refusal for room.
- An offer needs room for its full size throughout, but its bytes count in the quota only once it's a file.
  While it runs, it counts as one empty file. If its client hangs up, it stops.
- A download whose file is deleted breaks off short of its `Content-Length`.
- A prediction is for the store as it is then. It reserves nothing, so an upload or a deletion that
  comes before the cleanup can change what that frees.
- A preview or a cleanup gets 404 if a file is missing, and 400 if one is listed twice.
- Deleting a pinned file gets 409 `pinned`. So does a cleanup or its preview that lists one, and the
  message names it. Any other refusal comes first.
- Pinning and unpinning get 204 even if it was already so. A pin stays when whoever set it leaves, and a
  pinned file counts in the quota. `pinned` is as the file is now, even in a repeated upload's reply.
- A team has at most 100 retention rules. `prefix` is 0 to 255 bytes, `keep_last` is 1 to 100,000, and
  `keep_seconds` is 0 (the default) to 3,000,000,000. Anything else, an unknown field or a repeated
  prefix gets 400, even for a team that doesn't exist. Rules outlast a change of quota, and whoever set them.
- A file falls under the one rule with the longest prefix that its name starts with, byte for byte. With
  none, it's never retired.
- A file is *due* if it isn't among the last `keep_last` of its rule's files in the listing's order,
  `keep_seconds` have passed since its `uploaded_at`, and it isn't pinned. Pinned files take places like
  any other, and unfinished uploads take none.
- Files that a finished upload, new rules or an unpinning makes due go with that request, all or nothing.
  One that becomes due by age goes within ten seconds, counted from the server's start if it was down.
  After the clock is set back by up to a minute, it may wait until the clock has caught up.
- A new file's `uploaded_at` is the clock's time, or a millisecond after its team's newest file if that's
  later. So files age late after the clock is set back, and slightly if a team adds over 1,000 a second.
  After a clock that ran far ahead, they do so until all of the team's files with future stamps are deleted.
- A preview and every way of retiring go by the machine's clock. If it's set back between a preview and the
  setting of its rules, some of the previewed files may not be due again yet, and go once they are.
- `keep_seconds` 0 asks for no age at all, even of a file that's stamped ahead of the clock.
- A file never gets another stamp. Older files whose stamps tie are listed in the order that their uploads began.
- An upload needs room in the quota before anything is retired for it. A refused, broken or repeated one
  retires nothing. A retired file's idempotency key goes with it, so sending that again is a new upload.
- With 100,000 files under rules, an upload takes about as long as with none, and an idle server stays idle.
- Unpinning, setting rules and retiring by age work on a full disk, as deleting does. Like a cleanup, rules
  that would delete many thousands of files at once can still get 507 there.
- After a crash on a full disk, nothing can be saved until there's room. For about a second more, a team
  that has rules gets 503 `busy` for an upload or an unpinning.
- In an export with few distinct rows, or a wide table of zeros and ones, inserting or removing one row
  adds at most 500,000 stored bytes, apart from the cases in README.md. Content that isn't repetitive is cut
  as earlier builds cut it.
- A team's *shared* bytes are those that another team holds too. A chunk that only repeats within one
  team's files is *exclusive* to it, and counts once.
- A shared chunk counts in full for each team that holds it, so the teams' figures can add up to more
  than `stored_bytes`.
- The work for an upload, an offer or a sweep doesn't grow with the number of teams that hold its content.
  That needs an earlier build's data to be gone through once, which the first start does before it serves.
  On a full disk it serves anyway, and finishes once there's room.
- Uploading content that's already stored takes about as long as new content, and writes as much to
  the journal.
- A download runs at about 150 MB/s at most, so that its speed doesn't show where its chunks came from.
- All figures are chunk bytes. The data folder is larger, and shrinks some time after a deletion.
