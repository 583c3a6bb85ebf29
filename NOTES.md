# Notes

## Open questions about the spec
- **Shared with whom?** A team's *shared* bytes are taken to be the chunks that another team holds
  too. A chunk that only repeats within one team's files is *exclusive* to it, and counts once.
- **Who is an administrator?** Someone who runs the whole service, and not one team, since the
  figures that they see would tell a member what other teams hold.
- **Whose are a member's "own files"?** Their team's. Any member of it may read or delete them.

## What must always hold
1. I get my file back whole, byte for byte, whatever anyone else uploads or deletes.
2. Two chunks are shared only when their bytes match, even if their checksums collide.
3. Each distinct chunk is kept once, and only while a file needs it.
4. The space predicted for a deletion equals the chunk bytes that it frees.
5. As a member, I'm never told whether another team holds the same content.
6. Nobody outside my team reads my files, and only my team or an administrator deletes them.
7. An upload that was acknowledged survives a crash, and one that broke off never shows as a file.
