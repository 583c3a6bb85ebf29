// Which files a team's rules retire, and retiring them.
part of files

// Returns the team's files that would be due under `policy`, in the listing's order.
pub fn Files.due_under(self, team: Str, policy: Policy, now: Moment) -> Set<Text> {
  claim every id: Text {
    result.has(id) == (@finished.row(id)?.team == some(team) and @is_due_under(policy, id, now))
  }

  listing = @listing_of(team)
  var later_counts = List.filled(policy.rules.size, 0), due = List<Text>()
  for at, (_, id) in reverse listing {
    invariant every position, count in later_counts {
      count == listing[at..].count(entry => @falls_under(entry.1, policy, position))
    }

    invariant every other: Text {
      due.has(other)
        == (listing[at..].any(entry => entry.1 == other) and @is_due_under(policy, other, now))
    }

    file = @get_or_panic(id)
    position = policy.position_for(file.label.name) else continue
    rule = policy.rules[position]
    proof later_entries_are_peers(self, policy, listing, at, file, position)
    if later_counts[position] >= rule.keep_last
        and rule.is_old_enough(file.uploaded_at, now)
        and not @is_pinned(id) {
      due.push(id)
    }

    later_counts[position] += 1
  }

  Set.of(due.reversed())
}

pub fn Files.policy_of(self, team: Str) -> Policy {
  @retention.policies.get(team) else Policy { rules: [] }
}

// Replaces the team's rules, and deletes the files that are due under the new ones.
pub fn Files.set_policy(edit self, team: Str, policy: Policy, now: Moment) {
  claim succeeds and @retention.policies.row(team) == some(policy)
  claim if (old self).has_true_places() { @has_true_places() }

  // It deletes just the files that a preview lists, and frees the bytes that it predicts for them.
  spec previewed = (old self).due_under(team, policy, now).keys()
  claim @has_trashed(previewed, old self)
  claim @needed_bytes() == (old self).needed_without(previewed)

  @delete_all(@due_under(team, policy, now), now)
  @retention.policies.put(team, policy)
  _ = @retention.places.remove_range(:under(team))
  @place_files(team)
  proof trashed_is_gone(old self, previewed, self)
}

pub fn Files.unplaced_teams(self) -> List<Text> {
  @retention.policies.all().keys().filter(team => not @is_placed(team))
}

pub fn Files.is_placed(self, team: Str) -> Bool {
  @retention.placed_teams.has(team) or not @retention.policies.has(team)
}

// Until then, a request couldn't find the file that it makes due.
pub fn Files.check_placed(self, team: Str) {
  if not @is_placed(team) {
    fail error.unavailable("the team's rules aren't ready yet", code: "busy")
  }
}

// Gives each of the team's files its place, and each of its rules its alarm.
pub fn Files.place_files(edit self, team: Str) {
  claim if (old self).has_true_places() { @has_true_places() }

  for id in @finished.all_with_key(it => it.team, team).keys() {
    @retention.put_place(id, @get_or_panic(id))
  }

  _ = @retention.alarms.remove_range(:under(team))
  for position in 0..@policy_of(team).rules.size { @retention.set_alarm((team, position)) }
  @retention.placed_teams.put(team, Placed {})
}

// Returns each of a team's files with its `uploaded_at`, in the listing's order. A proof doesn't
// know how the `age` index breaks ties, so this sorts them itself.
fn Files.listing_of(self, team: Str) -> List<(Moment, Text)> {
  claim @is_listing(result, team)

  ids = @finished.all_with_key(it => it.team, team).keys()
  prove every id: Text { ids.has(id) == (@finished.row(id)?.team == some(team)) }
  entries = ids.map(id => (@get_or_panic(id).uploaded_at, id))

  entries.sorted()
}

// Deletes the file, if any, that became due as this upload was finished.
pub fn Files.retire_after_upload(edit self, id: Str, now: Moment) {
  claim succeeds
  claim if (old self).has_true_places() { @has_true_places() and @lost_only_due(old self, now) }
  claim if (old self).is_whole() { @is_whole() and @keeps_bytes_of(old self) }
  claim every other: Text {
    @finished.row(other) == (old self).finished.row(other)
      or (@finished.row(other) is none
        and @retention.pins.row(other) is none
        and (old self).finished.row(other)?.team == (old self).finished.row(id)?.team)
  }

  file = @get_or_panic(id)
  displaced = @retention.displaced_by(file, now) else return
  if @get_or_panic(displaced).team != file.team { panic("a rule's files are its team's") }
  @retire_if_due(displaced, now)
}

fn Files.retire_if_due(edit self, id: Str, now: Moment) {
  claim succeeds
  claim if (old self).is_whole() { @is_whole() and @keeps_bytes_of(old self) }
  claim if (old self).has_true_places() { @has_true_places() and @lost_only_due(old self, now) }

  file = @get_or_panic(id)
  proof due_by_places_is_due(self, id, file, now)
  if @retention.is_due(id, file, now) { @delete(id, now) }
  spec before = self
  @retention.set_alarm_for(file)
  proof same_files_stay_whole(before, self)
}

pub fn Files.alarm_times(self) -> store.Times<RuleKey> { @retention.alarms.times(it => it.time) }

// Deletes up to `max_files` of a rule's due files, and sets its alarm for the next. Alarms go by
// the store's time, so `rang_at` can be later than `now`.
pub fn Files.retire(edit self, key: RuleKey, now: Moment, rang_at: Moment, max_files: Int) {
  claim succeeds and every id: Text {
    @finished.row(id) == (old self).finished.row(id)
      or (@finished.row(id) is none and (old self).may_retire(id, now))
  }

  claim if (old self).has_true_places() { @has_true_places() and @lost_only_due(old self, now) }

  var due = Set<Text>()
  for (_, _, _, id) in @retention.oldest_unpinned(key, max_files) {
    invariant every found in due { @may_retire(found, now) }

    // Once one isn't due, nor is any after it.
    if not @may_retire(id, now) { break }
    due.add(id)
  }

  @delete_all(due, now)
  @retention.set_alarm(key)

  // A step has to move its time on, to be run again.
  _ = @retention.alarms.update(key, time => { time = max(time, rang_at + 1ms) })
}

// Whether the file is due, going by `places`.
fn Files.may_retire(self, id: Str, now: Moment) -> Bool {
  claim if result and @has_true_places() { @is_due(id, now) }

  file = @get(id) else return false
  proof due_by_places_is_due(self, id, file, now)
  @retention.is_due(id, file, now)
}
