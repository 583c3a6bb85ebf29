// Proves that nothing a member is sent depends on which chunks are stored. Nothing calls this code.
//
// Take two stores that have the same teams and list the same files, but whose chunks differ in any
// way at all. Each step that a member's route takes has the same outcome in both, and leaves them
// alike again. So that's true of a whole upload too, however many batches it has.
//
// There's a function here for each such step, so add one for a new route. They say nothing of
// timing, panics or the store's own refusals, such as for a full disk.
import error
import ./access
import ./chunks { Content }
import ./deletions
import ./downloads
import ./files { Label, RetryKey }
import ./intake { Origin }
import ./listing { Paging }
import ./offers
import ./pins
import ./quotas
import ./repeats
import ./retention
import ./state { State }
import ./teams
import ./uploads

// The arguments that most steps take.
pub data Call { user_id: Text, team: Text, id: Text, now: Moment }

spec fn are_alike(one: State, other: State) -> Bool {
  identical(one.teams, other.teams)
    and identical(one.memberships, other.memberships)
    and one.files.lists_same_files_as(other.files)
}

type Outcome<T> = replied(T) | refused(error.Error)

inline fn outcome<T>(edit state: State, step: fn(edit State) -> T fails error.Error) -> Outcome<T> {
  :replied(step(edit state) catch refusal { return :refused(refusal) })
}

// Takes the step in both stores, and says whether they gave the same reply or refusal.
inline fn agree<T>(
  edit one: State,
  edit other: State,
  step: fn(edit State) -> T fails error.Error,
) -> ProofOnly<Bool> fails nothing {
  first = outcome(edit one, step)
  second = outcome(edit other, step)
  proof_only(identical(first, second))
}

pub fn list_teams(edit one: State, edit other: State, call: Call) -> ProofOnly<Bool> fails nothing {
  claim if are_alike(old one, old other) { result and are_alike(one, other) }

  agree(edit one, edit other, state => teams.own_teams(state, call.user_id))
}

pub fn list_files(edit one: State, edit other: State, call: Call, paging: Paging) -> ProofOnly<Bool>
    fails nothing {
  claim if are_alike(old one, old other) { result and are_alike(one, other) }

  agree(edit one, edit other, state => listing.list_own(state, call.user_id, call.team, paging))
}

pub fn find_earlier_upload(
  edit one: State,
  edit other: State,
  call: Call,
  key: RetryKey?,
) -> ProofOnly<Bool> fails nothing {
  claim if are_alike(old one, old other) { result and are_alike(one, other) }

  agree(edit one, edit other, state => repeats.find_earlier(state, call.user_id, call.team, key))
}

pub fn receive_repeat(edit one: State, edit other: State, call: Call) -> ProofOnly<Bool>
    fails nothing {
  claim if are_alike(old one, old other) { result and are_alike(one, other) }

  agree(edit one, edit other, state => { _ = access.teammate(state, call.user_id, call.team) })
}

pub fn end_repeat(edit one: State, edit other: State, call: Call, label: Label) -> ProofOnly<Bool>
    fails nothing {
  claim if are_alike(old one, old other) { result and are_alike(one, other) }

  agree(
    edit one,
    edit other,
    state => repeats.answer_after_body(state, call.user_id, call.team, label),
  )
}

pub fn begin_upload(edit one: State, edit other: State, call: Call) -> ProofOnly<Bool>
    fails nothing {
  claim if are_alike(old one, old other) { result and are_alike(one, other) }

  agree(
    edit one,
    edit other,
    state => intake.add_upload(edit state, call.user_id, call.team, call.id, call.now),
  )
}

pub fn save_batch(
  edit one: State,
  edit other: State,
  call: Call,
  contents: [Content],
) -> ProofOnly<Bool> fails nothing {
  claim if are_alike(old one, old other) { result and are_alike(one, other) }

  agree(
    edit one,
    edit other,
    state => uploads.add_batch(edit state, call.user_id, call.team, call.id, contents, call.now),
  )
}

pub fn finish_upload(
  edit one: State,
  edit other: State,
  call: Call,
  label: Label,
  origin: Origin,
) -> ProofOnly<Bool> fails nothing {
  claim if are_alike(old one, old other) { result and are_alike(one, other) }

  agree(
    edit one,
    edit other,
    state => intake.add_file(edit state, call.user_id, call.team, call.id, label, origin, call.now),
  )
}

pub fn look_up_offer(
  edit one: State,
  edit other: State,
  call: Call,
  label: Label,
) -> ProofOnly<Bool> fails nothing {
  claim if are_alike(old one, old other) { result and are_alike(one, other) }

  agree(edit one, edit other, state => offers.look_up(state, call.user_id, call.team, label))
}

pub fn choose_source(edit one: State, edit other: State, call: Call, sha256: Str) -> ProofOnly<Bool>
    fails nothing {
  claim if are_alike(old one, old other) { result and are_alike(one, other) }

  agree(
    edit one,
    edit other,
    state => offers.choose_source(state, call.user_id, call.team, sha256, more_files: 0),
  )
}

// A batch ends where a piece does. So this also supposes that the source, which is the team's own
// file, is cut alike in both stores, as it is when only its bytes decide that.
pub fn copy_part(edit one: State, edit other: State, call: Call, source: Str) -> ProofOnly<Bool>
    fails nothing {
  claim if are_alike(old one, old other) and (old one).files.cuts_like((old other).files, source) {
    result and are_alike(one, other)
  }

  spec alike = are_alike(one, other) and one.files.cuts_like(other.files, source)
  proof files.copies_keep_pace(one.files, other.files, call.id, source, intake.batch_bytes)
  first =
    outcome(edit one, state => state.files.copy_part(call.id, source, intake.batch_bytes, call.now))
  second = outcome(
    edit other,
    state => state.files.copy_part(call.id, source, intake.batch_bytes, call.now),
  )
  prove if alike { (first is :refused(_)) == (second is :refused(_)) }
  prove if alike { one.files.size_of(call.id) == other.files.size_of(call.id) }

  prove if alike and first is :replied(_) { identical(first, second) }
  prove if alike and first is :refused(_) { identical(first, second) }
  prove if alike { one.files.counts_same_as(other.files) }
  prove if alike { one.files.lists_same_files_as(other.files) }
  proof_only(identical(first, second))
}

// An offer's `finish_upload` ends with this.
pub fn check_room(edit one: State, edit other: State, call: Call) -> ProofOnly<Bool> fails nothing {
  claim if are_alike(old one, old other) { result and are_alike(one, other) }

  agree(
    edit one,
    edit other,
    state => quotas.check_room(state, call.team, more_files: 0, more_bytes: 0),
  )
}

pub fn retire_after_upload(edit one: State, edit other: State, call: Call) -> ProofOnly<Bool>
    fails nothing {
  claim if are_alike(old one, old other) { result and are_alike(one, other) }

  agree(edit one, edit other, state => state.files.retire_after_upload(call.id, call.now))
}

pub fn abandon_upload(edit one: State, edit other: State, call: Call) -> ProofOnly<Bool>
    fails nothing {
  claim if are_alike(old one, old other) { result and are_alike(one, other) }

  agree(edit one, edit other, state => state.files.abandon_upload(call.id, call.now))
}

pub fn begin_download(edit one: State, edit other: State, call: Call) -> ProofOnly<Bool>
    fails nothing {
  claim if are_alike(old one, old other) { result and are_alike(one, other) }

  agree(edit one, edit other, state => downloads.own_file(state, call.user_id, call.team, call.id))
}

// This compares only refusals, since `access.read_part` claims that the bytes are the file's own.
pub fn download_part(
  edit one: State,
  edit other: State,
  call: Call,
  offset: Size,
) -> ProofOnly<Bool> fails nothing {
  claim if are_alike(old one, old other) { result and are_alike(one, other) }

  agree(edit one, edit other, state => {
    _ = downloads.own_part(state, call.user_id, call.team, call.id, offset)
  })
}

pub fn delete_file(edit one: State, edit other: State, call: Call) -> ProofOnly<Bool>
    fails nothing {
  claim if are_alike(old one, old other) { result and are_alike(one, other) }

  agree(
    edit one,
    edit other,
    state => deletions.delete_own(edit state, call.user_id, call.team, call.id, call.now),
  )
}

pub fn pin_file(edit one: State, edit other: State, call: Call) -> ProofOnly<Bool> fails nothing {
  claim if are_alike(old one, old other) { result and are_alike(one, other) }

  agree(edit one, edit other, state => pins.pin_own(edit state, call.user_id, call.team, call.id))
}

pub fn unpin_file(edit one: State, edit other: State, call: Call) -> ProofOnly<Bool> fails nothing {
  claim if are_alike(old one, old other) { result and are_alike(one, other) }

  agree(
    edit one,
    edit other,
    state => pins.unpin_own(edit state, call.user_id, call.team, call.id, call.now),
  )
}

pub fn show_rules(edit one: State, edit other: State, call: Call) -> ProofOnly<Bool> fails nothing {
  claim if are_alike(old one, old other) { result and are_alike(one, other) }

  agree(edit one, edit other, state => retention.own_policy(state, call.user_id, call.team))
}
