// Takes leases away from their generators.
import sql
import server/db { Tx }
import ./access { Leases, LockedTarget }

// A generator only hears that its lease was revoked when it tries to renew, so it may go on sending
// until `quiet_at`. Its rate mustn't be given to anyone else before then.
pub data Revoked { count: Int, quiet_at: Moment }

// Revokes those of `leases` that are live.
pub fn revoke(
  edit tx: Tx,
  target: LockedTarget,
  leases: sql.Writable<Leases, sql.Everyone>,
) -> Revoked {
  expiries = tx.execute_all<Moment>(
    "update {leases} set status = 'revoked' where status = 'live' returning expires_at"
  )
  Revoked { count: expiries.size, quiet_at: expiries.max() else target.now }
}
