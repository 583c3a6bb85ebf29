// What it means for a file to be due, in terms of the files, pins and rules alone. Each way of
// retiring is proved to delete only such files.
part of files

pub spec fn Files.is_due(self, id: Str, now: Moment) -> Bool {
  @is_outdated(id, now) and @retention.pins.row(id) is none
}

pub spec fn Files.is_due_under(self, policy: Policy, id: Str, now: Moment) -> Bool {
  @is_outdated_under(policy, id, now) and @retention.pins.row(id) is none
}

// Whether the file is due under its team's rules, or would be but for its pin.
pub spec fn Files.is_outdated(self, id: Str, now: Moment) -> Bool {
  @finished.row(id) is some(file)
    and @retention.policies.row(file.team) is some(policy)
    and @is_outdated_under(policy, id, now)
}

spec fn Files.is_outdated_under(self, policy: Policy, id: Str, now: Moment) -> Bool {
  @finished.row(id) is some(file)
    and policy.position_for(file.label.name) is some(position)
    and policy.rules.get(position) is some(rule)
    and @later_peers(policy, id, file).size >= rule.keep_last
    and (rule.keep_seconds == 0 or now - file.uploaded_at >= 1s * rule.keep_seconds)
}

// The files of the same team and rule that are listed after this one.
spec fn Files.later_peers(self, policy: Policy, id: Str, file: File) -> [(Text, File)] {
  @finished.entries().filter(other => is_later_peer(policy, other.0, other.1, id, file))
}

spec fn is_later_peer(policy: Policy, other_id: Str, other: File, id: Str, file: File) -> Bool {
  other.team == file.team
    and policy.position_for(other.label.name) == policy.position_for(file.label.name)
    and (other.uploaded_at > file.uploaded_at
      or (other.uploaded_at == file.uploaded_at and other_id > id))
}

// Whether each place is that of a file, under the rule that it falls under.
pub spec fn Files.has_true_places(self) -> Bool {
  every place: PlaceKey {
    @retention.places.row(place) is none or @is_true_place(place)
  }
}

spec fn Files.is_true_place(self, place: PlaceKey) -> Bool {
  @finished.row(place.3) is some(file)
    and file.team == place.0
    and file.uploaded_at == place.2
    and @retention.policies.row(file.team) is some(policy)
    and policy.position_for(file.label.name) == some(place.1)
}

// Places aren't saved, so a server starts with none, whatever data it has.
pub proof fn a_start_has_true_places(files: Files) {
  require every place: PlaceKey { files.retention.places.row(place) is none }
  claim files.has_true_places()
}

pub proof fn new_store_has_true_places() { claim Files().has_true_places() }

// Whether each file of `before` is still here as it was, unless it was due.
pub spec fn Files.lost_only_due(self, before: Files, now: Moment) -> Bool {
  every id: Text {
    @finished.row(id) == before.finished.row(id)
      or (@finished.row(id) is none and before.is_due(id, now))
  }
}

// Whether each file that's new since `before` is listed after all that its team had then.
pub spec fn Files.adds_only_newest(self, before: Files) -> Bool {
  every id: Text {
    if @finished.row(id) is some(file) and before.finished.row(id) is none {
      before.are_all_before(file.team, file.uploaded_at)
    }
  }
}

spec fn Files.are_all_before(self, team: Str, time: Moment) -> Bool {
  every id: Text {
    if @finished.row(id) is some(file) and file.team == team { file.uploaded_at < time }
  }
}

spec fn is_later_place(other: PlaceKey, place: PlaceKey) -> Bool {
  other.0 == place.0
    and other.1 == place.1
    and (other.2 > place.2 or (other.2 == place.2 and other.3 > place.3))
}

spec fn Retention.later_places(self, place: PlaceKey) -> [(PlaceKey, Place)] {
  @places.entries().filter(other => is_later_place(other.0, place))
}

proof fn due_by_places_is_due(files: Files, id: Str, file: File, now: Moment) {
  require files.finished.row(id) == some(file)
  claim if files.has_true_places() and files.retention.is_due(id, file, now) {
    files.is_due(id, now)
  }

  if files.retention.place_of(id, file) is some(place) {
    later_places_are_peers(files, id, file, place)
  }
}

// Each later place is that of a different later file.
proof fn later_places_are_peers(files: Files, id: Str, file: File, place: PlaceKey) {
  require place.0 == file.team, place.2 == file.uploaded_at, place.3 == id
  claim if files.has_true_places()
      and files.retention.policies.row(file.team) is some(policy)
      and policy.position_for(file.label.name) == some(place.1) {
    files.retention.later_places(place).size <= files.later_peers(policy, id, file).size
  }

  if files.has_true_places()
      and files.retention.policies.row(file.team) is some(policy)
      and policy.position_for(file.label.name) == some(place.1) {
    pigeonhole(
      files.retention.later_places(place),
      other => other.0.3,
      files.later_peers(policy, id, file).map(other => other.0),
    )
  }
}

// Whether `listing` has the `uploaded_at` and the id of each of the team's files once, in order.
spec fn Files.is_listing(self, listing: [(Moment, Text)], team: Str) -> Bool {
  (every (time, id) in listing {
    @finished.row(id) is some(file) and file.team == team and file.uploaded_at == time
  })
    and (every id: Text {
      if @finished.row(id) is some(file) and file.team == team {
        listing.has((file.uploaded_at, id))
      }
    })
    and every j in 0..listing.size {
      every i in 0..j { listing[i] < listing[j] }
    }
}

spec fn Files.falls_under(self, id: Str, policy: Policy, position: Int) -> Bool {
  @finished.row(id) is some(file)
    and policy.position_for(file.label.name) is some(own)
    and own == position
}

proof fn later_entries_are_peers(
  files: Files,
  policy: Policy,
  listing: [(Moment, Text)],
  at: Int,
  file: File,
  position: Size,
) {
  require 0 <= at < listing.size,
    files.is_listing(listing, file.team),
    files.finished.row(listing[at].1) == some(file),
    policy.position_for(file.label.name) == some(position)
  claim files.later_peers(policy, listing[at].1, file).size
    == listing[at + 1..].count(entry => files.falls_under(entry.1, policy, position))

  peers = files.later_peers(policy, listing[at].1, file)
  entries = listing[at + 1..].filter(entry => files.falls_under(entry.1, policy, position))
  prove listing.all_distinct(entry => entry.1)
  prove every entry in entries {
    files.finished.row(entry.1) is some(other)
      and is_later_peer(policy, entry.1, other, listing[at].1, file)
  }

  prove every peer in peers { listing[at + 1..].has((peer.1.uploaded_at, peer.0)) }
  prove every entry in entries {
    files.finished.row(entry.1) is some(other) and peers.has((entry.1, other))
  }

  pigeonhole(entries, entry => entry.1, peers.map(peer => peer.0))
  pigeonhole(peers, peer => peer.0, entries.map(entry => entry.1))
}
