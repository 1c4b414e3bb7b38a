// The inputs that several routes share, with their limits.
import error
import server/owned

// Reads a list's `after` and `limit` from the query string.
pub type Paging = owned.Wanted<100>

// Requests per second.
pub type Rate = Int where 1 <= it <= 1_000_000_000

// A generator's number for a renewal. Every JSON reader can hold these exactly.
pub type Sequence = Int where 0 <= it <= 9_007_199_254_740_991

// The year 10000. From then on a time has no RFC 3339 form, and would break the clients that list
// it.
pub const end_of_time = Moment.from_seconds(253_402_300_800)

pub type Time = Moment where Moment.epoch() <= it < end_of_time, "must be in the years 1970 to 9999"

// Returns when a span that a caller asks for begins, which is never in the past. A caller's "now"
// is already past when it arrives, so that isn't an error.
pub fn start_of_span(starts_at: Moment?, ends_at: Moment, now: Moment) -> Moment {
  claim succeeds == (now < ends_at and (starts_at else now) < ends_at)
  claim if succeeds { now <= result < ends_at }
  claim if succeeds {
    result == if starts_at is some(asked) and asked > now { asked } else { now }
  }

  start = max(starts_at else now, now)
  if ends_at <= start {
    fail error.bad_request("ends_at has to be after starts_at, and in the future.")
  }

  start
}

// Postgres can't store a NUL, and the other control characters could forge lines in a terminal.
pub type Name = Text
  where 1 <= it.char_count() <= 100 and is_printable(it), "must be 1 to 100 printable characters"

fn is_printable(text: Str) -> Bool { not text.char_list().any(c => c.is_unsafe_to_print()) }
