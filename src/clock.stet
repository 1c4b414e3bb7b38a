// Every time comes from the database, so that all copies of the server go by one clock.
import server/db { Tx }
import server/row

// Returns the time at this instant. A write reads it once it holds its target's lock, and has it as
// `LockedTarget.now`.
pub fn now(edit tx: Tx) -> Moment { row.required(tx.one<Moment>("select clock_timestamp()")) }

// Returns when a `query` began, which is the moment that its rows are from. By a later time, a
// lease or a reservation that has since been extended would seem to have run out.
pub fn snapshot_time(edit tx: Tx) -> Moment { row.required(tx.one<Moment>("select now()")) }
