// The rules that every change to these tables is checked against. They're not a team's retention
// rules, which are in file_retention.stet.
part of files

// Part of `State.rules`. `is_member` says whether the change is made for a member of a team.
pub fn Files.check_rules(
  self,
  before: Files,
  edit tx: Tx,
  is_admin: Bool,
  is_member: fn(Str) -> Bool,
) {
  // A new table won't compile until it's listed here.
  Files { uploads, finished, trash, running: _, retention, pieces, chunks, padding: _ } = self
  chunks.check_rules(before.chunks, pieces, before.pieces, edit tx)

  changed_at = tx.now
  by_owners = finished.all_changes(before.finished, (id, was, now) => match (was, now) {
    (none, some(added)) => is_member(added.team)
    (some(deleted), none) =>
      is_admin or is_member(deleted.team) or before.may_retire(id, changed_at)
    else => false
  })

  kept_by_owners = tx.keeps_rule(
    "a file is only added by its team, and deleted by it, an administrator or its rule",
    by_owners,
  )
  proved require kept_by_owners

  retention.check_rules(before.retention, edit tx, is_admin, id => {
    before.finished.get(id) is some(file) and (is_admin or is_member(file.team))
  })

  pinned_stay =
    finished.all_changes(before.finished, (id, _, now) => now is not none or not @is_pinned(id))
  kept_pinned = tx.keeps_rule("a pinned file is never deleted", pinned_stay)
  proved require kept_pinned

  files_fixed = pieces.all_changes(before.pieces, ((id, _), _, _) => not finished.has(id))
  tx.guard_rule("a finished file's pieces never change", files_fixed)

  // An id that's in none of these tables would hold its chunks for ever.
  none_stranded = uploads.all_changes(before.uploads, (id, _, _) => @is_accounted_for(id))
    and finished.all_changes(before.finished, (id, _, _) => @is_accounted_for(id))
    and trash.all_changes(before.trash, (id, _, _) => @is_accounted_for(id))
    and pieces.all_changes(before.pieces, ((id, _), _, _) => @is_accounted_for(id))
  tx.guard_rule("every piece is part of an upload, a file or the trash", none_stranded)
}

fn Files.is_accounted_for(self, id: Str) -> Bool {
  @uploads.has(id) or @finished.has(id) or @trash.has(id) or @pieces.count_under(id) == 0
}
