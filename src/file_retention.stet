// Which files a team's rules retire, and the pins that keep a file from being deleted.
part of files

data Pin {}

pub fn Files.is_pinned(self, id: Str) -> Bool { @pins.has(id) }

spec fn Files.is_deletable(self, id: Str) -> Bool {
  @finished.row(id) is not none and @pins.row(id) is none
}

pub fn Files.pin(edit self, id: Str) {
  _ = @existing(id)
  @pins.put(id, Pin {})
}

pub fn Files.unpin(edit self, id: Str) {
  _ = @existing(id)
  @pins.remove(id)
}

fn Files.check_unpinned(self, id: Str) {
  if @is_pinned(id) {
    fail error.conflict(error.any_text("file {id} is pinned"), code: "pinned")
  }
}

// A missing file is refused ahead of a pinned one, wherever each is in the list.
fn Files.check_deletable(self, ids: Set<Text>) {
  for id in ids { _ = @existing(id) }
  for id in ids { @check_unpinned(id) }
}

// Returns the team's files that would be due under `policy`, in the listing's order.
pub fn Files.due_under(self, team: Str, policy: Policy, now: Moment) -> List<Text> {
  var later_counts = List.filled(policy.rules.size, 0), due = List<Text>()
  for id in reverse @finished.all_by(it => it.age).under(team).keys() {
    file = @finished.get(id) else panic("a listed file has a row")
    position = policy.position_for(file.label.name) else continue
    rule = policy.rules[position]
    if later_counts[position] >= rule.keep_last
        and rule.is_old_enough(file.uploaded_at, now)
        and not @is_pinned(id) {
      due.push(id)
    }

    later_counts[position] += 1
  }

  due.reversed()
}

pub fn Files.policy_of(self, team: Str) -> Policy { @policies.get(team) else Policy { rules: [] } }

// Replaces the team's rules, and deletes the files that are due under the new ones.
pub fn Files.set_policy(edit self, team: Str, policy: Policy, now: Moment) {
  @delete_all(Set.of(@due_under(team, policy, now)), now)
  @policies.put(team, policy)
}
