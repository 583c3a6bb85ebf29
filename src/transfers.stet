// Makes uploads and downloads wait their turn.
import error
import server/slots
import ./files { RetryKey }

pub const time_limit = 24h

// They're counted apart, or a member who pipes downloads into uploads could block both.
pub type Direction = up | down

// A transfer keeps a few MiB in memory for as long as its client likes.
const max_running = 16

// Runs `transfer` once the member has room for it.
pub inline fn in_turn<R: Owned, E>(
  user_id: Str,
  direction: Direction,
  transfer: fn() -> R fails E,
) -> R {
  when_free("{direction.name} {user_id}", max_running, transfer)
}

// Runs `upload` once no other has its key, so that the quota is never charged for two tries at
// once.
pub inline fn after_earlier_tries<R: Owned, E>(
  team: Str,
  retry_key: RetryKey?,
  upload: fn() -> R fails E,
) -> R {
  (user_id, key) = retry_key else return upload()
  when_free("try {user_id} {team} {key}", 1, upload)
}

inline fn when_free<R: Owned, E>(queue: Str, slot_count: Int, transfer: fn() -> R fails E) -> R {
  slots.run_when_free(queue, () => slot_count, time_limit, transfer)
    else fail error.new(503, "it didn't get a turn", code: "busy")
}
