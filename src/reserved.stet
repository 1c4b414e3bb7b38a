// Reads what's reserved on a target during a span, as loads, which don't say whose they are.
import sql
import server/db { Tx }
import ./access { Reservations }
import ./capacity { Load }
import ./locks { LockedTarget }

// Returns the loads of all the reservations. By itself this is only good for a report.
pub fn all_loads(edit tx: Tx, target_id: Int, from: Moment, until: Moment) -> List<Load> {
  read_as_loads(edit tx, access.all_reservations_on(target_id), from, until)
}

// For deciding on a booking or a ceiling. Nobody can add to these until this transaction ends.
pub fn all_loads_under_lock(
  edit tx: Tx,
  target: LockedTarget,
  from: Moment,
  until: Moment,
) -> List<Load> {
  claim if succeeds { all_loads(_, target.id, from, until) returned result }

  all_loads(edit tx, target.id, from, until)
}

// For deciding on a change. It leaves out the reservation that's being changed, and its hold.
pub fn other_loads_under_lock(
  edit tx: Tx,
  target: LockedTarget,
  changed_id: Int,
  from: Moment,
  until: Moment,
) -> List<Load> {
  others = access.all_reservations_on(target.id).where("id <> {changed_id}")
  read_as_loads(edit tx, others, from, until)
}

// A reservation is one load, and what its hold keeps beyond its rate is another.
fn read_as_loads(
  edit tx: Tx,
  rows: sql.Rows<Reservations>,
  from: Moment,
  until: Moment,
) -> List<Load> {
  tx.all<Load>("""
    select rate, starts_at, ends_at from {rows}
    where ends_at > {from} and starts_at < {until} and starts_at < ends_at
    union all
    select held_rate - rate, starts_at, held_until from {rows}
    where held_until > {from} and starts_at < {until} and held_rate > rate
    """)
}
