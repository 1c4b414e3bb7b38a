// The inputs that several routes share, with their limits.
import server/owned

// Reads a list's `after` and `limit` from the query string.
pub type Paging = owned.Wanted<100>

// Requests per second.
pub type Rate = Int where 1 <= it <= 1_000_000_000

// A later time has no RFC 3339 form, so it would break the clients that list it.
pub type Time = Moment
  where 0 <= it.seconds() < 253_402_300_800, "must be in the years 1970 to 9999"

// Postgres can't store a NUL, and the other control characters could forge lines in a terminal.
pub type Name = Text
  where 1 <= it.char_count() <= 100 and is_printable(it), "must be 1 to 100 printable characters"

fn is_printable(text: Str) -> Bool { not text.char_list().any(c => c.is_unsafe_to_print()) }
