// What has to be true before each statement that saves a decision, which main.stet claims of the
// whole program. These are worded from NOTES.md, and call none of the code that decides.
//
// Each read that they name is one statement, and a proof can't see which rows that finds. One that
// takes a LockedTarget can only come after the lock.
import ./access { Member, Planner }
import ./capacity { Load }
import ./changing
import ./draining { is_quiet }
import ./ending
import ./fields { end_of_time }
import ./leases { KeyHash }
import ./leasing { Lease }
import ./locks { LockedTarget }
import ./reservations { Reservation }
import ./reserved
import ./stops { Stop }

spec fn holds_lock(target: LockedTarget) -> Bool {
  last locks.lock_target returned locked and locked == target
}

// No lease that has lapsed is still stored as live. Whatever puts their rate to another use needs
// this, or they'd have it too if the clock were set back.
spec fn has_ended_lapsed(target: LockedTarget) -> Bool {
  ending.mark_expired(_, target, _) returned _
}

// ## Ceilings

// The reservations were read for all of a span, and with `extra` they stay under the ceiling at
// each instant of it.
spec fn has_room(
  target: LockedTarget,
  from: Moment,
  until: Moment,
  extra: Int,
  ceiling: Int,
) -> Bool {
  last reserved.all_loads_under_lock(_, target, from, until) returned loads
    and every instant: Moment {
      if from <= instant < until { capacity.total_at(loads, instant) + extra < ceiling }
    }
}

// One reading of the reservations serves for only one booking.
pub spec fn may_book(target: LockedTarget, new: Load) -> Bool {
  holds_lock(target)
    and not reservations.insert_reservation called
    and target.now <= new.starts_at < new.ends_at
    and has_room(target, new.starts_at, new.ends_at, new.rate, target.ceiling)
}

pub spec fn may_set_ceiling(target: LockedTarget, ceiling: Int) -> Bool {
  holds_lock(target)
    and has_ended_lapsed(target)
    and has_room(target, target.now, end_of_time, 0, ceiling)
}

// ## Leases

spec fn is_running(reservation: Reservation, now: Moment) -> Bool {
  reservation.canceled_at is none and reservation.starts_at <= now < reservation.ends_at
}

// A new lease is on a target that isn't stopped, within its reservation's time, and within what
// the live and draining leases leave of its rate. One reading of those serves for only one lease.
pub spec fn may_lease(target: LockedTarget, id: Int, rate: Int, expires_at: Moment) -> Bool {
  holds_lock(target)
    and not target.is_stopped
    and not leases.insert_lease called
    and has_ended_lapsed(target)
    and last reservations.read_reservation(_, _, target, id) returned reservation
    and is_running(reservation, target.now)
    and expires_at == min(target.now + 30s, reservation.ends_at)
    and last leases.usage_of(_, target, id) returned usage
    and usage.on_reservation + rate <= reservation.rate
    and usage.on_target + rate < usage.ceiling
}

// A lease is saved with its request's key, if it has one, and its holder has no other for that key.
pub spec fn may_use_key(target: LockedTarget, holder: Member, key: KeyHash?) -> Bool {
  last leases.key_of returned sent
    and sent == key
    and if key is some(hash) {
      last leases.lease_with_key(_, target, holder, hash) returned none
    }
}

spec fn is_live(lease: Lease, now: Moment) -> Bool {
  lease.status is :live and now < lease.expires_at
}

spec fn was_read_live(target: LockedTarget, lease: Lease) -> Bool {
  last leases.read_lease(_, target, _) returned found
    and found == lease
    and is_live(lease, target.now)
}

// Only a live lease renews, on a target that isn't stopped, and within its reservation's time.
pub spec fn may_renew(target: LockedTarget, lease: Lease, expires_at: Moment) -> Bool {
  holds_lock(target)
    and not target.is_stopped
    and was_read_live(target, lease)
    and last reservations.read_reservation(_, _, target, lease.reservation_id) returned reservation
    and is_running(reservation, target.now)
    and expires_at == max(lease.expires_at, min(target.now + 30s, reservation.ends_at))
}

// Besides the expiry, a renewal changes only the rate and the number, to those that were sent, and
// remembers the original rate. A higher one fits beside the live and draining leases, and one
// reading of those serves for only one renewal.
pub spec fn may_ramp(target: LockedTarget, lease: Lease, renewed: Lease) -> Bool {
  extra = renewed.rate - lease.rate
  not leases.save_renewal called
    and last leases.read_renewal returned asked
    and renewed == Lease {
      ..lease,
      rate: asked.rate else lease.rate,
      sequence: asked.sequence else 0,
      expires_at: renewed.expires_at,
      original_rate: renewed.original_rate,
    }
    and (renewed.original_rate else renewed.rate) == (lease.original_rate else lease.rate)
    and if extra > 0 {
      has_ended_lapsed(target)
        and last reservations.read_reservation(
          _, _, target, lease.reservation_id,
        ) returned reservation
        and last leases.usage_of(_, target, lease.reservation_id) returned usage
        and usage.on_reservation + extra <= reservation.rate
        and usage.on_target + extra < usage.ceiling
    }
}

// A release frees a lease's rate at once, so a revoked lease is never stored as released.
pub spec fn may_release(target: LockedTarget, lease: Lease) -> Bool {
  holds_lock(target) and was_read_live(target, lease)
}

// ## Stops and cancellations

pub spec fn may_revoke(target: LockedTarget) -> Bool {
  holds_lock(target) and not ending.mark_revoked called
}

// Each of these leases that was live has been revoked, and no other has. The lapsed ones have been
// marked as expired, so none is left that's stored as live.
spec fn are_revoked(target: LockedTarget, outstanding: [Lease]) -> Bool {
  has_ended_lapsed(target)
    and last ending.mark_revoked(_, target, ids) returned _
    and (every lease in outstanding {
      if is_live(lease, target.now) { ids.has(lease.id) }
    })
    and every id in ids {
      any lease in outstanding { lease.id == id and is_live(lease, target.now) }
    }
}

// A stop revokes every lease on its target, and can be lifted from just when the last of their
// generators has to have stopped.
pub spec fn may_stop(target: LockedTarget, liftable_at: Moment) -> Bool {
  holds_lock(target)
    and last ending.outstanding_on_target(_, target) returned outstanding
    and are_revoked(target, outstanding)
    and every instant: Moment {
      if instant >= target.now { (instant >= liftable_at) == is_quiet(outstanding, instant) }
    }
}

pub spec fn may_lift(target: LockedTarget, stop: Stop) -> Bool {
  holds_lock(target)
    and last stops.read_stop(_, _, target, _) returned found
    and found == stop
    and stop.lifted_at is none
    and stop.liftable_at <= target.now
    and last ending.outstanding_on_target(_, target) returned outstanding
    and is_quiet(outstanding, target.now)
}

// A cancellation revokes its reservation's leases. The reservation then keeps its rate for just as
// long as one of their generators may be sending, whatever revoked that one's lease.
pub spec fn may_cancel(target: LockedTarget, reservation: Reservation, ends_at: Moment) -> Bool {
  holds_lock(target)
    and last reservations.read_reservation(_, _, target, _) returned found
    and found == reservation
    and reservation.canceled_at is none
    and target.now < reservation.ends_at
    and last ending.outstanding_on_reservation(_, target, reservation.id) returned outstanding
    and are_revoked(target, outstanding)
    and every instant: Moment {
      if instant >= target.now and instant >= reservation.starts_at {
        (instant >= ends_at) == is_quiet(outstanding, instant)
      }
    }
}

// ## Changes

spec fn takes_no_more(current: Reservation, changed: Reservation) -> Bool {
  changed.rate <= current.rate
    and changed.starts_at >= current.starts_at
    and changed.ends_at <= current.ends_at
}

// The other reservations were read for all that's left of this one, and leave room for its rate.
spec fn fits_beside_others(target: LockedTarget, changed: Reservation) -> Bool {
  from = max(changed.starts_at, target.now)
  last reserved.other_loads_under_lock(_, target, changed.id, from, changed.ends_at) returned others
    and every instant: Moment {
      if from <= instant < changed.ends_at {
        capacity.total_at(others, instant) + changed.rate < target.ceiling
      }
    }
}

spec fn fits_lower_rate(current: Reservation, changed: Reservation, live_rate: Int) -> Bool {
  if changed.rate < current.rate { live_rate <= changed.rate }
}

// A change only takes more if there's room. An operator's takes no more at all, given that no lease
// outlasts its reservation. None frees what's in use, or leaves live leases over a lower rate.
pub spec fn may_change(
  planner: Planner,
  target: LockedTarget,
  current: Reservation,
  changed: Reservation,
) -> Bool {
  holds_lock(target)
    and not reservations.save_change called
    and last reservations.read_reservation(_, _, target, _) returned found
    and found == current
    and current.canceled_at is none
    and target.now < current.ends_at
    and (takes_no_more(current, changed) or fits_beside_others(target, changed))
    and last ending.outstanding_on_reservation(_, target, current.id) returned outstanding
    and (planner.may_grow
      or if is_quiet(outstanding, current.ends_at) { takes_no_more(current, changed) })
    and is_quiet(outstanding, changed.ends_at)
    and changing.frees_none_in_use(current, changed, outstanding, target.now)
    and has_ended_lapsed(target)
    and if ending.mark_revoked called {
      last ending.revoke(_, target, revoked) returned _
        and are_revoked(target, revoked)
        and fits_lower_rate(
          current,
          changed,
          changing.live_rate_without(outstanding, revoked, target.now),
        )
    } else {
      fits_lower_rate(current, changed, changing.live_rate_without(outstanding, [], target.now))
    }
}
