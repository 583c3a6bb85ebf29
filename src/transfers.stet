// An upload or a download keeps a few MiB in memory for as long as its client likes, so each member
// only runs so many at once.
import error
import server/slots

pub const time_limit = 24h

// They're counted apart, or a member who pipes downloads into uploads could block both.
pub type Direction = up | down

const max_running = 16

// Runs `transfer` once the member has room for it.
pub inline fn in_turn<E>(user_id: Str, direction: Direction, transfer: fn() fails E) {
  slots.run_when_free("{direction.name} {user_id}", () => max_running, time_limit, transfer)
    else fail error.new(503, "it didn't get a turn", code: "busy")
}
