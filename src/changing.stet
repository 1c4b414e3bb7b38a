// What a change makes of a reservation, and which of its leases it revokes. Nothing here reads the
// clock or the database.
import json { Json }
import ./draining { is_quiet, may_be_sending }
import ./fields { Rate, Time }
import ./leasing { Lease }
import ./reservations { Reservation }

// What's none stays as it is.
pub data Wanted {
  rate: Rate? = none,
  starts_at: Time? = none,
  ends_at: Time? = none,
  revoke: Bool? = none,
}

pub Wanted is Json

// The first that applies is the answer.
pub table Refusal      | message: Literal {
  reservation_canceled | "The reservation was canceled."
  reservation_ended    | "The reservation has ended."
  reservation_started  | "The reservation has begun, so its start can't move."
  empty_span           | "ends_at has to be after starts_at, and in the future."
  may_not_grow         | "An operator may only take capacity back."
  still_draining       | "The rate can't be lowered again until its hold has run out."
  reservation_in_use   | "The live leases exceed that rate. Release some, or set revoke to true."
}

pub data Plan { changed: Reservation, revoked: List<Lease> }

// What a reservation counts as against the ceiling.
pub spec fn counted_at(reservation: Reservation, instant: Moment) -> Int {
  if instant < reservation.starts_at or instant >= reservation.ends_at { return 0 }
  if reservation.held_until is some(until)
      and instant < until
      and reservation.held_rate is some(held) {
    max(reservation.rate, held)
  } else {
    reservation.rate
  }
}

spec fn sent_at(leases: [Lease], instant: Moment) -> Int {
  leases.sum(lease => if may_be_sending(lease, instant) { lease.rate } else { 0 })
}

// From now on, it gives up nothing that one of these leases' generators may be using.
pub spec fn frees_none_in_use(
  current: Reservation,
  changed: Reservation,
  leases: [Lease],
  now: Moment,
) -> Bool {
  every instant: Moment {
    if instant >= now {
      counted_at(changed, instant) >= min(counted_at(current, instant), sent_at(leases, instant))
    }
  }
}

spec fn live_rate(lease: Lease, now: Moment) -> Int {
  if lease.status is :live and now < lease.expires_at { lease.rate } else { 0 }
}

// This lease is live, and the live ones would exceed `rate` even if all with higher ids were gone.
pub spec fn has_to_go(lease: Lease, leases: [Lease], rate: Int, now: Moment) -> Bool {
  leases.has(lease)
    and live_rate(lease, now) > 0
    and leases.sum(other => if other.id <= lease.id { live_rate(other, now) } else { 0 }) > rate
}

pub spec fn live_rate_without(leases: [Lease], revoked: [Lease], now: Moment) -> Int {
  leases.sum(lease => if revoked.has(lease) { 0 } else { live_rate(lease, now) })
}

// Decides everything but whether the target has room. `leases` are the reservation's live and
// draining ones.
pub fn plan(
  current: Reservation,
  leases: [Lease],
  wanted: Wanted,
  may_grow: Bool,
  now: Moment,
) -> Plan {
  spec is_under_way = current.starts_at <= now or not is_quiet(leases, now)
  spec rate = wanted.rate else current.rate
  spec start = if not is_under_way and wanted.starts_at is some(moment) {
    max(moment, now)
  } else {
    current.starts_at
  }

  spec end = wanted.ends_at else current.ends_at

  claim if current.canceled_at is not none {
    fails Refusal.reservation_canceled
  } else if current.ends_at <= now {
    fails Refusal.reservation_ended
  } else if is_under_way and (wanted.starts_at else now) > now {
    fails Refusal.reservation_started
  } else if end <= start or end <= now {
    fails Refusal.empty_span
  } else if not may_grow
      and (rate > current.rate or start < current.starts_at or end > current.ends_at) {
    fails Refusal.may_not_grow
  } else if rate < current.rate and (current.held_until else now) > now {
    fails Refusal.still_draining
  } else if rate < current.rate
      and rate < leases.sum(lease => live_rate(lease, now))
      and wanted.revoke != true {
    fails Refusal.reservation_in_use
  } else {
    succeeds and result.changed.rate == rate and result.changed.starts_at == start
  }

  // It ends when it was asked to, or just when its last generator has to have stopped.
  claim if succeeds {
    result.changed.ends_at >= end and every instant: Moment {
      if instant >= end {
        (instant >= result.changed.ends_at) == is_quiet(leases, instant)
      }
    }
  }

  // A new hold lasts just as long as a lease is draining. Otherwise the hold stays as it was.
  claim if succeeds {
    if rate < current.rate and rate < sent_at(leases, now) {
      result.changed.held_rate == current.rate
        and result.changed.held_until is some(until)
        and every instant: Moment {
          if instant >= now {
            (instant >= until)
              == (is_quiet(result.revoked, instant)
                and is_quiet(leases.filter(lease => lease.status is :revoked), instant))
          }
        }
    } else {
      result.changed.held_rate == current.held_rate
        and result.changed.held_until == current.held_until
    }
  }

  claim if succeeds { frees_none_in_use(current, result.changed, leases, now) }

  // It revokes enough leases, but none unless it's asked to, and no more than it has to.
  claim if succeeds and rate < current.rate {
    live_rate_without(leases, result.revoked, now) <= rate
  }

  claim if succeeds {
    every lease in result.revoked {
      wanted.revoke == true and has_to_go(lease, leases, rate, now)
    }
  }

  if current.canceled_at is not none { fail Refusal.reservation_canceled }
  if current.ends_at <= now { fail Refusal.reservation_ended }

  // If the clock has been set back, its generators may be sending before its start.
  quiet_at = draining.quiet_at(leases, now)
  has_begun = current.starts_at <= now or now < quiet_at

  asked = Reservation {
    ..current,
    rate: wanted.rate else current.rate,
    starts_at: new_start(current.starts_at, wanted.starts_at, has_begun, now),
    ends_at: wanted.ends_at else current.ends_at,
  }

  if asked.ends_at <= max(asked.starts_at, now) { fail Refusal.empty_span }
  if not may_grow and grows(current, asked) { fail Refusal.may_not_grow }

  changed = Reservation { ..asked, ends_at: max(asked.ends_at, quiet_at) }
  if changed.rate >= current.rate { return Plan { changed, revoked: [] } }
  if current.has_hold_at(now) { fail Refusal.still_draining }
  if sending_rate(leases, now) <= changed.rate { return Plan { changed, revoked: [] } }

  revoked = surplus(leases, changed.rate, now)
  if not revoked.is_empty() and wanted.revoke != true { fail Refusal.reservation_in_use }

  already_revoked = leases.filter(lease => lease.status is :revoked)
  held_until = max(draining.quiet_at(already_revoked, now), draining.quiet_at(revoked, now))
  Plan { changed: Reservation { ..changed, held_rate: current.rate, held_until }, revoked }
}

// Says whether a change takes any capacity that the reservation doesn't already have.
pub fn grows(current: Reservation, changed: Reservation) -> Bool {
  changed.rate > current.rate
    or changed.starts_at < current.starts_at
    or changed.ends_at > current.ends_at
}

fn new_start(current: Moment, wanted: Moment?, has_begun: Bool, now: Moment) -> Moment {
  asked = wanted else return current
  if not has_begun { return max(asked, now) }
  if asked > now { fail Refusal.reservation_started }
  current
}

fn sending_rate(leases: [Lease], now: Moment) -> Int {
  claim result == sent_at(leases, now)

  leases.sum(lease => {
    if lease.status is :live | :revoked and now < lease.expires_at { lease.rate } else { 0 }
  })
}

// Returns the live leases that don't fit within `rate`, when those with lower ids come first.
fn surplus(leases: [Lease], rate: Rate, now: Moment) -> List<Lease> {
  claim result.is_empty() == (leases.sum(lease => live_rate(lease, now)) <= rate)
  claim live_rate_without(leases, result, now) <= rate
  claim every lease in result { has_to_go(lease, leases, rate, now) }

  by_id = leases.sorted_by(lease => lease.id)
  var total = 0, over = List<Lease>()
  for index, lease in by_id {
    invariant total == by_id[..index].sum(earlier => live_rate(earlier, now))
    invariant over.is_empty() == (total <= rate)
    invariant live_rate_without(by_id[..index], over, now) <= min(total, rate)
    invariant every gone in over { has_to_go(gone, leases, rate, now) }

    if lease.status_at(now) is not :live { continue }
    total += lease.rate
    if total > rate {
      prove has_to_go(lease, leases, rate, now) by { lower_ids_add_up(by_id, index, now) }
      over.push(lease)
    }
  }

  over
}

// The leases up to one in a sorted list are among those whose ids are no higher than its.
proof fn lower_ids_add_up(by_id: [Lease], index: Int, now: Moment) {
  require 0 <= index < by_id.size
  require every i in 0..index { by_id[i].id <= by_id[index].id }
  claim by_id[..index + 1].sum(lease => live_rate(lease, now))
    <= by_id.sum(other => if other.id <= by_id[index].id { live_rate(other, now) } else { 0 })
}
