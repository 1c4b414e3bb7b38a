// Which leases a stop or a cancellation revokes, and how long their rate is then held. A generator
// only hears that its lease was revoked when it tries to renew, so it may go on sending until the
// lease would have run out. Until then the lease is *draining*. Nothing here reads the clock or the
// database.
import ./leasing { Lease }

// Only a release says that a generator has stopped early.
pub spec fn may_be_sending(lease: Lease, instant: Moment) -> Bool {
  lease.status is :live | :revoked and instant < lease.expires_at
}

pub spec fn is_quiet(leases: [Lease], instant: Moment) -> Bool {
  every lease in leases { not may_be_sending(lease, instant) }
}

// Returns the ids of the leases that are live, and so have to be revoked.
pub fn live_ids(leases: [Lease], now: Moment) -> List<Int> {
  claim every lease in leases {
    if lease.status is :live and now < lease.expires_at { result.has(lease.id) }
  }

  claim every id in result {
    any lease in leases {
      lease.id == id and lease.status is :live and now < lease.expires_at
    }
  }

  leases.filter(lease => lease.status_at(now) is :live).map(lease => lease.id)
}

// Returns the first instant from now on at which none of these leases' generators may be sending.
pub fn quiet_at(leases: [Lease], now: Moment) -> Moment {
  claim result >= now
  claim every instant: Moment {
    if instant >= now { is_quiet(leases, instant) == (instant >= result) }
  }

  var latest = now
  for lease in leases {
    if lease.status is :live | :revoked { latest = max(latest, lease.expires_at) }
  }

  latest
}
