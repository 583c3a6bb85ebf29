// Retiring files, against a plain model. The model is written from what NOTES.md calls due, and
// looks at every file each time. It shares no code with what it checks.

table Stem | text: Str {
  empty    | ""
  short    | "a"
  long     | "ab"
  other    | "b"
}

type Few = Int where 1 <= it <= 3
type Side = red | red2

type RetentionStep =
  | upload(Side, List<Stem>)
  | begin(Side)
  | pin(Slot)
  | unpin(Slot)
  | delete(Slot)
  | set_rules(Side, Map<Stem, (Few, Slot)>)
  | wait(Few, is_job_late: Bool)
  | set_clock_back(Few)
  | restart

data Export { id: Text, team: Text, name: Text, uploaded_at: Moment, is_pinned: Bool = false }

// `exports` are in the listing's order.
data Archive {
  exports: List<Export> = [],
  rules: Map<Text, List<Rule>> = Map(),
  time: Moment = now,
}

fn Archive.rule_of(self, export: Export) -> Rule? {
  matching = (try @rules.get(export.team)).filter(rule => export.name.starts_with(rule.prefix))
  try matching.max_by(rule => rule.prefix.size)
}

fn Archive.due_ids(self) -> List<Text> {
  @exports.filter_map(export => {
    rule = try @rule_of(export)
    peers = @exports.filter(other => other.team == export.team and @rule_of(other) == some(rule))
    is_kept = peers.last_items(rule.keep_last).has(export)
      or (rule.keep_seconds > 0 and @time - export.uploaded_at < 1s * rule.keep_seconds)
      or export.is_pinned
    if is_kept { none } else { some(copy export.id) }
  })
}

// Takes away what has been retired, which has to be due. Only `overdue` may be left for the job.
fn Archive.follow(edit self, files: Files, overdue: [Text]) {
  due = @due_ids()
  for export in @exports {
    is_gone = files.get(export.id) is none
    expect is_gone == due.has(export.id) or (not is_gone and overdue.has(export.id))
    expect files.is_pinned(export.id) == export.is_pinned
  }

  @exports.retain(export => files.get(export.id) is not none)
}

// Runs the job for a tenth of a second, in small batches.
fn Archive.run_job(edit self, edit files: Files) {
  for _ in 0..100 {
    @time += 1ms
    for (key, _) in files.retention.alarms.all().to_list().filter(alarm => alarm.1 <= @time) {
      files.retire(key, @time, @time, 2)
      expect not (files.retention.alarms.get(key) is some(next) and next <= @time)
    }
  }
}

fn Archive.take_step(edit self, edit files: Files, new_id: Str, step: RetentionStep) {
  var overdue = @due_ids()
  match step {
    :upload(team, stems) => for at, stem in stems.first_items(6) {
      // These end in the opposite order to their ids.
      (id, name) = ("{new_id}-{9 - at}", "{stem.text}.csv")
      files.begin_upload(id, team.name, @time)
      uploaded_at = files.finish_upload(id, Label { ..label, name }, @time).uploaded_at
      files.retire_after_upload(id, @time)

      // A stamp runs no further ahead of the clock than it has to.
      newest = @exports.last_where(export => export.team == team.name)
      expect uploaded_at == max(@time, newest.map(export => export.uploaded_at + 1ms) else @time)
      @exports.push(Export { id, team: team.name, name, uploaded_at })
      @follow(files, overdue)
    }
    :begin(team) => files.begin_upload(new_id, team.name, @time)
    :pin(slot) => if slot < @exports.size {
      files.pin(@exports[slot].id)
      @exports[slot].is_pinned = true
    }
    :unpin(slot) => if slot < @exports.size {
      files.unpin(@exports[slot].id, @time)
      @exports[slot].is_pinned = false
    }
    :delete(slot) => if @exports.reversed().get(slot) is some(export) {
      if export.is_pinned {
        expect files.delete(export.id, @time) fails error.Error { status: 409, .. }
      } else {
        files.delete(export.id, @time)
        @exports.retain(other => other.id != export.id)
      }
    }
    :set_rules(team, wanted) => {
      rules = wanted.map((stem, (keep_last, keep_seconds)) => {
        Rule { prefix: stem.text, keep_last, keep_seconds }
      })

      @rules[team.name] = rules
      own = @due_ids().filter(id => files.get(id)?.team == some(team.name))
      expect files.due_under(team.name, Policy { rules }, @time).keys() == own
      files.set_policy(team.name, Policy { rules }, @time)
      overdue.retain(id => not own.has(id))
    }
    :set_clock_back(seconds) => @time -= 1s * seconds
    :restart => {
      forget_places(edit files)
      for team in files.unplaced_teams() { files.place_files(team) }
    }
    :wait(seconds, is_job_late) => {
      @time += 1s * seconds
      if not is_job_late { @run_job(edit files) }
      overdue = if is_job_late { @due_ids() } else { [] }
    }
  }

  @follow(files, overdue)
}

test "just the files that a plain model calls due are retired, and on time" (
  steps: List<RetentionStep>,
) {
  var files = Files(), archive = Archive {}
  for number, step in steps { archive.take_step(edit files, number.zero_pad(6), step) }

  // Once nothing more can become due, the job has nothing to wake for.
  archive.time += 3s * steps.size
  for _ in 0..2 { archive.take_step(edit files, "", :wait(3, false)) }
  expect files.retention.alarms.size() == 0
}

test "while the job is behind, an upload retires the file that it makes due, and not the backlog" {
  // It's the newest, though the older files tie and the id "0" sorts before theirs.
  id = each("9", "0")
  var files = Files()
  for old_id in ["1", "2", "3", "4", "5"] { files.add_stamped(old_id, "red", now) }
  rule = Rule { prefix: "", keep_last: 2, keep_seconds: 5 }
  files.set_policy("red", Policy { rules: [rule] }, now)
  files.add(id, "red", [])
  files.retire_after_upload(id, now + 5s)
  expect files.get("4") is none
  expect ["1", "2", "3", "5", id].all(kept => files.get(kept) is not none)
}
