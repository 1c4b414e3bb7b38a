// Ends many leases at once.
import server/db { Tx }
import ./access
import ./backups
import ./draining
import ./leasing { Lease }
import ./locks { LockedTarget }

// Stores that the target's lapsed leases have expired, so that they can't come back if the clock is
// set back. Call it only once a request can't be refused. Thousands may lapse together, and every
// refusal would write them all and roll that back.
//
// A generator's writes are frequent, so they go by where the database says that live leases begin.
// The rest look at all of them, so that a stop relies on nothing but the leases.
pub fn mark_expired(edit tx: Tx, target: LockedTarget, is_frequent: Bool) {
  leases = if is_frequent { backups.recent_leases_on(target) } else { access.leases_on(target) }
  tx.execute("""
    update {leases} set status = 'expired' where status = 'live' and expires_at <= {target.now}
    """)
}

// Returns the target's *outstanding* leases, which are those that are live or draining.
pub fn outstanding_on_target(edit tx: Tx, target: LockedTarget) -> List<Lease> {
  tx.all<Lease>("select * from {access.outstanding_leases(target)}")
}

// The `+ 0` keeps Postgres off the index of every lease that the reservation has ever had.
pub fn outstanding_on_reservation(edit tx: Tx, target: LockedTarget, id: Int) -> List<Lease> {
  tx.all<Lease>("select * from {access.outstanding_leases(target)} where reservation_id + 0 = {id}")
}

// Revokes those of `leases` that are live, and returns how many those are.
pub fn revoke(edit tx: Tx, target: LockedTarget, leases: [Lease]) -> Int {
  ids = draining.live_ids(leases, target.now)
  mark_expired(edit tx, target, is_frequent: false)
  mark_revoked(edit tx, target, ids)
  ids.size
}

fn mark_revoked(edit tx: Tx, target: LockedTarget, ids: [Int]) {
  tx.execute("update {access.leases_on(target)} set status = 'revoked' where id = any({ids})")
}
