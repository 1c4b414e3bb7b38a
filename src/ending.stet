// Ends many leases at once.
import server/db { Tx }
import ./access
import ./backups
import ./draining
import ./leasing { Lease }
import ./locks { LockedTarget }

// Where to look for lapsed leases. `recent_leases` goes by where the database says that live ones
// begin, which keeps a generator's writes fast during a backup. `all_leases` relies on nothing but
// the leases, as a stop should.
pub type Search = all_leases | recent_leases

// Stores that the target's lapsed leases have expired, so that they can't come back if the clock is
// set back. Call it only once a request can't be refused. Thousands may lapse together, and every
// refusal would write them all and roll that back.
pub fn mark_expired(edit tx: Tx, target: LockedTarget, among: Search) {
  leases = match among {
    :all_leases => access.leases_on(target)
    :recent_leases => backups.recent_leases_on(target)
  }

  tx.execute("""
    update {leases} set status = 'expired' where status = 'live' and expires_at <= {target.now}
    """)
}

// Returns the target's *outstanding* leases, which are those that are live or draining.
pub fn outstanding_on_target(edit tx: Tx, target: LockedTarget) -> List<Lease> {
  tx.all<Lease>("select * from {access.outstanding_leases(target)}")
}

// The `+ 0` keeps Postgres off the index of every lease that the reservation has ever had.
pub fn outstanding_on_reservation(edit tx: Tx, target: LockedTarget, id: Int) -> List<Lease> {
  tx.all<Lease>("select * from {access.outstanding_leases(target)} where reservation_id + 0 = {id}")
}

// Revokes those of `leases` that are live, and returns how many those are.
pub fn revoke(edit tx: Tx, target: LockedTarget, leases: [Lease]) -> Int {
  ids = draining.live_ids(leases, target.now)
  mark_revoked(edit tx, target, ids)
  ids.size
}

fn mark_revoked(edit tx: Tx, target: LockedTarget, ids: [Int]) {
  tx.execute("update {access.leases_on(target)} set status = 'revoked' where id = any({ids})")
}
