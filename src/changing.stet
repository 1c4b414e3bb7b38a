// What a change makes of a reservation, and which of its leases it revokes. Nothing here reads the
// clock or the database.
import json { Json }
import ./draining
import ./fields { Rate, Time }
import ./leasing { Lease }
import ./reservations { Reservation }

// What's none stays as it is.
pub data Wanted {
  rate: Rate? = none,
  starts_at: Time? = none,
  ends_at: Time? = none,
  revoke: Bool? = none,
}

pub Wanted is Json

// The first that applies is the answer.
pub table Refusal      | message: Literal {
  reservation_canceled | "The reservation was canceled."
  reservation_ended    | "The reservation has ended."
  reservation_started  | "The reservation has begun, so its start can't move."
  empty_span           | "ends_at has to be after starts_at, and in the future."
  may_not_grow         | "An operator may only take capacity back."
  still_draining       | "The rate can't be lowered again until its hold has run out."
  reservation_in_use   | "The live leases exceed that rate. Release some, or set revoke to true."
}

pub data Plan { changed: Reservation, revoked: List<Lease> }

// Decides everything but whether the target has room. `leases` are the reservation's live and
// draining ones.
pub fn plan(
  current: Reservation,
  leases: [Lease],
  wanted: Wanted,
  may_grow: Bool,
  now: Moment,
) -> Plan {
  if current.canceled_at is not none { fail Refusal.reservation_canceled }
  if current.ends_at <= now { fail Refusal.reservation_ended }

  // If the clock has been set back, its generators may be sending before its start.
  quiet_at = draining.quiet_at(leases, now)
  has_begun = current.starts_at <= now or now < quiet_at

  asked = Reservation {
    ..current,
    rate: wanted.rate else current.rate,
    starts_at: new_start(current.starts_at, wanted.starts_at, has_begun, now),
    ends_at: wanted.ends_at else current.ends_at,
  }

  if asked.ends_at <= max(asked.starts_at, now) { fail Refusal.empty_span }
  if not may_grow and grows(current, asked) { fail Refusal.may_not_grow }

  changed = Reservation { ..asked, ends_at: max(asked.ends_at, quiet_at) }
  if changed.rate >= current.rate { return Plan { changed, revoked: [] } }
  if current.has_hold_at(now) { fail Refusal.still_draining }
  if sending_rate(leases, now) <= changed.rate { return Plan { changed, revoked: [] } }

  revoked = surplus(leases, changed.rate, now)
  if not revoked.is_empty() and wanted.revoke != true { fail Refusal.reservation_in_use }

  already_revoked = leases.filter(lease => lease.status is :revoked)
  held_until = max(draining.quiet_at(already_revoked, now), draining.quiet_at(revoked, now))
  Plan { changed: Reservation { ..changed, held_rate: current.rate, held_until }, revoked }
}

// Says whether a change takes any capacity that the reservation doesn't already have.
pub fn grows(current: Reservation, changed: Reservation) -> Bool {
  changed.rate > current.rate
    or changed.starts_at < current.starts_at
    or changed.ends_at > current.ends_at
}

fn new_start(current: Moment, wanted: Moment?, has_begun: Bool, now: Moment) -> Moment {
  asked = wanted else return current
  if not has_begun { return max(asked, now) }
  if asked > now { fail Refusal.reservation_started }
  current
}

fn sending_rate(leases: [Lease], now: Moment) -> Int {
  leases.sum(lease => {
    if lease.status is :live | :revoked and now < lease.expires_at { lease.rate } else { 0 }
  })
}

// Returns the live leases that don't fit within `rate`, when those with lower ids come first.
fn surplus(leases: [Lease], rate: Rate, now: Moment) -> List<Lease> {
  by_id = leases.sorted_by(lease => lease.id)
  var total = 0, over = List<Lease>()
  for lease in by_id {
    if lease.status_at(now) is not :live { continue }
    total += lease.rate
    if total > rate { over.push(lease) }
  }

  over
}
