// Which leases a stop or a cancellation revokes, and how long their rate stays taken. A generator
// only hears that its lease was revoked when it tries to renew, so it may go on sending until the
// lease would have run out. Until then the lease is *draining*. Nothing here reads the clock or the
// database.
import ./leasing { Lease }

// Only a release says that a generator has stopped early.
pub spec fn may_be_sending(lease: Lease, instant: Moment) -> Bool {
  lease.status is :live | :revoked and instant < lease.expires_at
}

pub spec fn is_quiet(leases: [Lease], instant: Moment) -> Bool {
  every lease in leases { not may_be_sending(lease, instant) }
}

// Returns the ids of the leases that are live, and so have to be revoked.
pub fn live_ids(leases: [Lease], now: Moment) -> List<Int> {
  claim every lease in leases {
    if lease.status is :live and now < lease.expires_at { result.has(lease.id) }
  }

  claim every id in result {
    any lease in leases {
      lease.id == id and lease.status is :live and now < lease.expires_at
    }
  }

  leases.filter(lease => lease.status_at(now) is :live).map(lease => lease.id)
}

// Returns the first instant from now on at which none of these leases' generators may be sending.
pub fn quiet_at(leases: [Lease], now: Moment) -> Moment {
  claim result >= now
  claim every instant: Moment {
    if instant >= now { is_quiet(leases, instant) == (instant >= result) }
  }

  var latest = now
  for lease in leases {
    if lease.status is :live | :revoked { latest = max(latest, lease.expires_at) }
  }

  latest
}

// Returns the new end of a reservation that's canceled now, or none if it has already ended.
pub fn canceled_end(starts_at: Moment, ends_at: Moment, leases: [Lease], now: Moment) -> Moment? {
  claim (result is none) == (ends_at <= now)

  // It keeps its rate for just as long as one of its generators may be sending.
  claim if result is some(end) {
    end >= starts_at and end >= now and every instant: Moment {
      if instant >= starts_at and instant >= now {
        (instant < end) == not is_quiet(leases, instant)
      }
    }
  }

  // It doesn't grow into time that someone else may have booked.
  claim if starts_at <= ends_at and is_quiet(leases, ends_at) and result is some(end) {
    end <= ends_at
  }

  if ends_at <= now { return none }
  max(starts_at, quiet_at(leases, now))
}

pub data StillDraining { until: Moment }

// Fails unless a stop may be lifted now. This asks the leases too, so that it doesn't rely on
// whatever worked out the stop's `liftable_at`.
pub fn check_lift(liftable_at: Moment, leases: [Lease], now: Moment) {
  claim succeeds == (liftable_at <= now and is_quiet(leases, now))

  until = max(liftable_at, quiet_at(leases, now))
  if now < until { fail StillDraining { until } }
}
