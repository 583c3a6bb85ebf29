// The tables behind pins and rules. They keep each rule's files in order, so that an upload needn't
// look through its team's files.
part of files

data Pin {}
data Placed {}

// A team, and the position of one of its rules.
pub type RuleKey = (Text, Size)

// A RuleKey's parts, and then a file's `uploaded_at` and id. So each rule's files are next to each
// other, in the listing's order.
type PlaceKey = (Text, Size, Moment, Text)

data Place { is_pinned: Bool }
data PlaceIndexes { unpinned: store.Index<RuleKey> }

PlaceIndexes is store.Indexes<PlaceKey, Place> {
  fn add_keys(edit self, key: PlaceKey, place: Place) {
    if not place.is_pinned { @unpinned.add((key.0, key.1)) }
  }
}

data AlarmIndexes { time: store.Due }

AlarmIndexes is store.Indexes<RuleKey, Moment> {
  fn add_keys(edit self, _key: RuleKey, time: Moment) { @time.add(time) }
}

type Retention {
  pins: store.Table<Text, Pin> = store.Table(),         // by file id
  policies: store.Table<Text, Policy> = store.Table(),  // by team

  // The tables below are worked out again at each start. If they were saved, new rules could write
  // more than a full disk's reserve takes. This has the teams for which that has been done.
  placed_teams: store.Table<Text, Placed, store.Unsaved> = store.Table(),

  // A row for each file that falls under a rule.
  places: store.Table<PlaceKey, Place, store.Unsaved, PlaceIndexes> = store.Table(),

  // When each rule may next have a file that's due by age. A deletion or a pin can only put that
  // off, so they leave it as it is.
  alarms: store.Table<RuleKey, Moment, store.Unsaved, AlarmIndexes> = store.Table(),
}

pub Retention is store.Tables

fn Retention.rule_for(self, team: Str, name: Str) -> RuleKey? {
  position = try try @policies.read(team, policy => policy.position_for(name))
  (team, position)
}

fn Retention.rule_at(self, key: RuleKey) -> Rule {
  @policies.read(key.0, policy => copy policy.rules[key.1]) else panic("a rule's team has a policy")
}

fn Retention.place_of(self, id: Str, file: File) -> PlaceKey? {
  (team, position) = try @rule_for(file.team, file.label.name)
  (team, position, file.uploaded_at, id)
}

fn Retention.put_place(edit self, id: Str, file: File) {
  if @place_of(id, file) is some(place) { @places.put(place, Place { is_pinned: @pins.has(id) }) }
}

fn Retention.remove_place(edit self, id: Str, file: File) {
  if @place_of(id, file) is some(place) { @places.remove(place) }
}

fn Retention.set_pinned(edit self, id: Str, file: File, is_pinned: Bool) {
  if is_pinned { @pins.put(id, Pin {}) } else { @pins.remove(id) }
  @put_place(id, file)
}

fn Retention.newest(self, key: RuleKey, max_files: Int) -> List<PlaceKey> {
  @places.all().under(key).reversed().limit(max_files).keys()
}

fn Retention.oldest_unpinned(self, key: RuleKey, max_files: Int) -> List<PlaceKey> {
  @places.all_with_key(it => it.unpinned, key).limit(max_files).keys()
}

// If adding this file has made one due, this returns its id. Otherwise it may return any of its
// rule's.
fn Retention.displaced_by(self, file: File, now: Moment) -> Text? {
  key = try @rule_for(file.team, file.label.name)

  // Usually no other file is due. If one is, the job is behind, and this has to walk.
  oldest = @oldest_unpinned(key, 2)
  if oldest is [_, second] and @is_due_at(second, now) {
    return @newest(key, @rule_at(key).keep_last + 1).last()?.3
  }

  oldest.first()?.3
}

fn Retention.is_due(self, id: Str, file: File, now: Moment) -> Bool {
  @place_of(id, file) is some(place) and @is_due_at(place, now)
}

fn Retention.is_due_at(self, place: PlaceKey, now: Moment) -> Bool {
  @is_surplus(place)
    and @rule_at((place.0, place.1)).is_old_enough(place.2, now)
    and not @pins.has(place.3)
}

// Whether it isn't among the last `keep_last` of its rule's files.
fn Retention.is_surplus(self, place: PlaceKey) -> Bool {
  @count_later(place) >= @rule_at((place.0, place.1)).keep_last
}

fn Retention.count_later(self, place: PlaceKey) -> Size {
  claim result <= @later_places(place).size

  // A proof knows that a walk is in order, but not where `after` cuts keys of more than two parts.
  first = @places.all().under((place.0, place.1)).after(place).limit(1).keys()
  if first.any(next => next <= place) { panic("a walk begins after its bound") }

  later = @places.all().under((place.0, place.1)).after(place)
  prove every other: PlaceKey {
    if later.plan.rows.has(other) {
      @places.row(other) is not none and other > place and is_later_place(other, place)
    }
  }

  proof pigeonhole(later.plan.rows.keys(), key => key, @later_places(place).map(other => other.0))
  later.count()
}

fn Retention.set_alarm_for(edit self, file: File) {
  if @rule_for(file.team, file.label.name) is some(key) { @set_alarm(key) }
}

fn Retention.set_alarm(edit self, key: RuleKey) {
  if @oldest_unpinned(key, 1) is [place] and @is_surplus(place) {
    @alarms.put(key, @rule_at(key).old_enough_at(place.2))
  } else {
    @alarms.remove(key)
  }
}

// Part of `Files.check_rules`. `may_pin` says whether the caller may pin or unpin that file.
fn Retention.check_rules(
  self,
  before: Retention,
  edit tx: Tx,
  is_admin: Bool,
  may_pin: fn(Str) -> Bool,
) {
  // A new table won't compile until it's listed here.
  Retention { pins, policies, placed_teams: _, places: _, alarms: _ } = self

  pinned_by_owners = pins.all_changes(before.pins, (id, _, _) => may_pin(id))
  kept_pinned_by_owners = tx.keeps_rule(
    "a file is only pinned or unpinned by its team or an administrator",
    pinned_by_owners,
  )
  proved require kept_pinned_by_owners

  set_by_admin = policies.all_changes(before.policies, (_, _, _) => is_admin)
  kept_set_by_admin = tx.keeps_rule("only an administrator changes a team's rules", set_by_admin)
  proved require kept_set_by_admin
}
