// Ends many leases at once.
import sql
import server/db { Tx }
import ./access { Leases, LockedTarget }

// Stores that the target's lapsed leases have expired, so that they can't come back if the clock is
// set back. Call it only once a request can't be refused. Thousands may lapse together, and every
// refusal would write them all and roll that back.
pub fn mark_expired(edit tx: Tx, target: LockedTarget) {
  tx.execute("""
    update {access.leases_on(target)} set status = 'expired'
    where status = 'live' and expires_at <= {target.now}
    """)
}

// A generator only hears that its lease was revoked when it tries to renew, so it may go on sending
// until `quiet_at`. Its rate mustn't be given to anyone else before then.
pub data Revoked { count: Int, quiet_at: Moment }

// Revokes those of `leases` that are live.
pub fn revoke(
  edit tx: Tx,
  target: LockedTarget,
  leases: sql.Writable<Leases, sql.Everyone>,
) -> Revoked {
  mark_expired(edit tx, target)
  expiries = tx.execute_all<Moment>(
    "update {leases} set status = 'revoked' where status = 'live' returning expires_at"
  )
  Revoked { count: expiries.size, quiet_at: expiries.max() else target.now }
}
