// Which files a team's rules retire, and the pins that keep a file from being deleted.
part of files

data Pin {}

// A team, and the position of one of its rules.
pub type RuleKey = (Text, Size)

// A RuleKey's parts, and then a file's `uploaded_at` and id. So each rule's files are next to each
// other, in the listing's order.
type PlaceKey = (Text, Size, Moment, Text)

data Place { is_pinned: Bool }
data PlaceIndexes { unpinned: store.Index<RuleKey> }

PlaceIndexes is store.Indexes<PlaceKey, Place> {
  fn add_keys(edit self, key: PlaceKey, place: Place) {
    if not place.is_pinned { @unpinned.add((key.0, key.1)) }
  }
}

data AlarmIndexes { time: store.Due }

AlarmIndexes is store.Indexes<RuleKey, Moment> {
  fn add_keys(edit self, _key: RuleKey, time: Moment) { @time.add(time) }
}

pub fn Files.is_pinned(self, id: Str) -> Bool { @pins.has(id) }

spec fn Files.is_deletable(self, id: Str) -> Bool {
  @finished.row(id) is not none and @pins.row(id) is none
}

pub fn Files.pin(edit self, id: Str) {
  file = @existing(id)
  @pins.put(id, Pin {})
  @put_place(id, file)
}

// This deletes the file if it's then due.
pub fn Files.unpin(edit self, id: Str, now: Moment) {
  file = @existing(id)
  @pins.remove(id)
  @put_place(id, file)
  @retire_if_due(id, now)
}

fn Files.check_unpinned(self, id: Str) {
  if @is_pinned(id) {
    fail error.conflict(error.any_text("file {id} is pinned"), code: "pinned")
  }
}

// A missing file is refused ahead of a pinned one, wherever each is in the list.
fn Files.check_deletable(self, ids: Set<Text>) {
  for id in ids { _ = @existing(id) }
  for id in ids { @check_unpinned(id) }
}

// Returns the team's files that would be due under `policy`, in the listing's order.
pub fn Files.due_under(self, team: Str, policy: Policy, now: Moment) -> List<Text> {
  var later_counts = List.filled(policy.rules.size, 0), due = List<Text>()
  for id in reverse @finished.all_by(it => it.age).under(team).keys() {
    file = @listed(id)
    position = policy.position_for(file.label.name) else continue
    rule = policy.rules[position]
    if later_counts[position] >= rule.keep_last
        and rule.is_old_enough(file.uploaded_at, now)
        and not @is_pinned(id) {
      due.push(id)
    }

    later_counts[position] += 1
  }

  due.reversed()
}

pub fn Files.policy_of(self, team: Str) -> Policy { @policies.get(team) else Policy { rules: [] } }

// Replaces the team's rules, and deletes the files that are due under the new ones.
pub fn Files.set_policy(edit self, team: Str, policy: Policy, now: Moment) {
  @delete_all(Set.of(@due_under(team, policy, now)), now)
  @policies.put(team, policy)
  _ = @places.remove_range(:under(team))
  for id in @finished.all_with_key(it => it.team, team).keys() { @put_place(id, @listed(id)) }
  _ = @alarms.remove_range(:under(team))
  for position in 0..policy.rules.size { @set_alarm((team, position)) }
}

fn Files.listed(self, id: Str) -> File { @finished.get(id) else panic("a listed file has a row") }

fn Files.rule_for(self, team: Str, name: Str) -> RuleKey? {
  position = try try @policies.read(team, policy => policy.position_for(name))
  (team, position)
}

fn Files.rule_at(self, key: RuleKey) -> Rule {
  @policies.read(key.0, policy => copy policy.rules[key.1]) else panic("a rule's team has a policy")
}

fn Files.place_of(self, id: Str, file: File) -> PlaceKey? {
  (team, position) = try @rule_for(file.team, file.label.name)
  (team, position, file.uploaded_at, id)
}

fn Files.put_place(edit self, id: Str, file: File) {
  if @place_of(id, file) is some(place) { @places.put(place, Place { is_pinned: @is_pinned(id) }) }
}

// That's `now`, unless the clock has been set back. The newest file would then be listed before
// older ones, and its rule would retire it and keep them.
fn Files.time_of_upload(self, team: Str, name: Str, now: Moment) -> Moment {
  key = @rule_for(team, name) else return now
  [(_, _, latest, _)] = @places.all().under(key).reversed().limit(1).keys() else return now
  max(now, latest)
}

// Deletes the file, if any, that became due as this upload was finished.
pub fn Files.retire_after_upload(edit self, id: Str, now: Moment) {
  file = @listed(id)
  place = @place_of(id, file) else return

  // After a tie, it may not be among the last itself.
  displaced = if @is_surplus(place) {
    copy id
  } else {
    @displaced_in((place.0, place.1), now) else return
  }

  if @listed(displaced).team != file.team { panic("a rule's files are its team's") }
  @retire_if_due(displaced, now)
}

// If the file that was just pushed out of the rule's last `keep_last` is due, this returns it.
fn Files.displaced_in(self, key: RuleKey, now: Moment) -> Text? {
  // Usually it's the only one that's due. Otherwise the job is behind, and it takes a walk to find.
  oldest = @oldest_unpinned(key, 2)
  if oldest is [_, second] and @may_retire(second.3, now) {
    latest = @places.all().under(key).reversed().limit(@rule_at(key).keep_last + 1).keys()
    return latest.last()?.3
  }

  oldest.first()?.3
}

fn Files.retire_if_due(edit self, id: Str, now: Moment) {
  file = @listed(id)
  key = @rule_for(file.team, file.label.name) else return
  if @may_retire(id, now) { @delete(id, now) }
  @set_alarm(key)
}

pub fn Files.alarm_times(self) -> store.Times<RuleKey> { @alarms.times(it => it.time) }

// Deletes up to `max_files` of a rule's due files, and sets its alarm for the next.
pub fn Files.retire(edit self, key: RuleKey, now: Moment, max_files: Int) {
  var due = Set<Text>()
  for (_, _, _, id) in @oldest_unpinned(key, max_files) {
    // Once one isn't due, nor is any after it.
    if not @may_retire(id, now) { break }
    due.add(id)
  }

  @delete_all(due, now)
  @set_alarm(key)

  // A step has to move its time on, to be run again.
  _ = @alarms.update(key, time => { time = max(time, now + 1ms) })
}

fn Files.oldest_unpinned(self, key: RuleKey, max_files: Int) -> List<PlaceKey> {
  @places.all_with_key(it => it.unpinned, key).limit(max_files).keys()
}

// Whether the file is due, going by `places`.
fn Files.may_retire(self, id: Str, now: Moment) -> Bool {
  file = @get(id) else return false
  place = @place_of(id, file) else return false
  @is_surplus(place)
    and @rule_at((place.0, place.1)).is_old_enough(file.uploaded_at, now)
    and not @is_pinned(id)
}

fn Files.set_alarm(edit self, key: RuleKey) {
  if @oldest_unpinned(key, 1) is [place] and @is_surplus(place) {
    @alarms.put(key, @rule_at(key).old_enough_at(place.2))
  } else {
    @alarms.remove(key)
  }
}

// Whether it isn't among the last `keep_last` of its rule's files.
fn Files.is_surplus(self, place: PlaceKey) -> Bool {
  key = (place.0, place.1)
  @places.all().under(key).after(place).count() >= @rule_at(key).keep_last
}
