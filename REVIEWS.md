# Reviews

## 2027-01-07, of 9e0d01f

### Bugs

**1. An upload gets 500 because many other teams hold its content.** That tells the member that they do,
and the file can't be stored. It takes many hundreds of teams, and the number depends on the machine.
- Input: 1,000 teams each upload `X`, which is one chunk: the first 4,188 bytes of Python's
  `random.Random(92).randbytes(4200)`. Ann, in another team with plenty of quota, uploads `X * 1000`. To
  compare, she uploads the same with the first 100 bytes of `X` replaced by random ones.
- Right answer: 201 both times. SPEC.md says that members are never told whether another team holds the
  same content, and rule 5 in NOTES.md says that's exact for every reply.
- What it did: the held content got 500 `unsure` ("this needs more CPU time than a request's limit of
  250 ms") in 10 tries of 10, on a quiet server. The new content got 201 in 10 of 10. With 600 teams,
  one try in five failed, and with 500, none.
- Ordinary content does it too. When team after team uploaded the same 3,000,000 random bytes, the 500s
  began at about 1,800 teams on a quiet machine, and at 1,460 on a busy one. At 1,916, four tries in ten
  failed. No upload of new content did.

**2. An upload that fails in that way keeps its quota for five minutes, so its retry is refused.**
- Input: with those 1,000 teams, a member of an empty team whose quota is 12,000,000 uploads
  `random.Random(1).randbytes(5_000_000) + X * 1500`, which is 11,282,000 bytes. It gets the 500. They send
  it again, with the same `Idempotency-Key`.
- Right answer: `used_bytes` 0, and room for the retry. NOTES.md says that an upload that fails stops
  counting at once, unless that can't be saved, and the store was healthy.
- What it did: the team listed no file, but `used_bytes` stayed at 8,032,112 for 300 seconds. Both
  retries got 403 `over_quota`. Each such failure also counts in the team's `files` for that long.

### For the owner to decide
NOTES.md or README.md allows each of these, but they could hurt a user.
- **Refused offers can hold up their team's uploads.** With room for one more copy of a 512 MiB file,
  16 offers of it at once all ran for 19 s, and then 15 got 403 `over_quota`. One alone takes 1.7 s, and the
  upload took 16 s. A one-byte upload by that team then waited 24 s, for the refused copies to be swept.
  Another team's uploads took under a second. Is that acceptable of an offer that "adds nothing"?
- **An offer's time plainly shows that many teams hold its content.** An offer of the member's own 4 MB
  file of one repeated chunk took 21 ms if no other team had that chunk. It took 108 ms if 100 did, and
  227 ms if 300 did. With just one other team, the times overlapped. Should offers be held up, as
  uploads are?

### What else was tried, with no bug found
All of it was run against the built server.
- Offers with 26 odd bodies and content types. Odd names, queries and keys on both routes. Strangers,
  other teams' content and cursors, and the largest quota and `keep_seconds`.
- Ten callers in two teams uploading, offering, pinning, downloading and deleting under rules, through
  30 kills. Every download matched its SHA-256, no acknowledged or pinned file was lost, each preview
  equalled what its cleanup freed, and the store ended empty.
- Hanging up, removing the member, lowering the quota and setting rules in the middle of an offer.
  230 offers waiting behind 16 stalled uploads, while another team worked.
- Offers and their keys on data that 5445eed wrote, with an upload cut off by a kill.
- 129 GiB of files, made by offers. Each preview, and a usage report during the sweep, took about 3 s.

Not tried: a full disk, a power failure, a clock that's set back, and a file over 1 GiB.
