// A proof takes a statement on trust, so this tries the ones on leases with every kind of row.
import keys
import server/scenarios
import server/test_db
import ./scenes/helpers { add_target, reserve_now, staffed_team, with_server }

with scenarios
with Keys, keys.KeyChecks = helpers.server_keys()

// Gives each reservation a lease of each status that runs out just before now, at now, and just
// after.
fn add_every_lease(edit tx: Tx, now: Moment) {
  tx.execute(db.unchecked("""
    insert into lease (reservation_id, target_id, team_id, holder_id, rate, status, expires_at)
    select id, target_id, team_id, 1, row_number() over (), status,
      {now}::timestamptz + micros * interval '1 microsecond'
    from reservation, generate_series(-1, 1) micros,
      unnest(array['live', 'expired', 'released', 'revoked']) status
    """))
}

fn stored(edit tx: Tx) -> List<Lease> {
  tx.all<Lease>(db.unchecked("select * from lease order by id"))
}

fn expect_reads_outstanding(edit tx: Tx, target: LockedTarget) {
  outstanding = stored(edit tx).filter(lease => {
    lease.target_id == target.id
      and lease.status is :live | :revoked
      and lease.expires_at > target.now
  })

  expect outstanding.size == 4
  expect ending.outstanding_on_target(edit tx, target).sorted_by(lease => lease.id) == outstanding

  for id in 1..=3 {
    own = outstanding.filter(lease => lease.reservation_id == id)
    expect ending.outstanding_on_reservation(edit tx, target, id).sorted_by(lease => lease.id)
      == own
    expect usage_of(edit tx, target, id) == Usage {
      on_reservation: own.sum(lease => lease.rate),
      on_target: outstanding.sum(lease => lease.rate),
      ceiling: 9000,
    }
  }
}

fn expect_revokes_live(edit tx: Tx, target: LockedTarget) {
  expected = stored(edit tx).map(lease => {
    if lease.target_id != target.id or lease.status is not :live { return lease }
    Lease { ..lease, status: if lease.expires_at > target.now { :revoked } else { :expired } }
  })

  ending.mark_expired(edit tx, target, among: :all_leases)
  expect ending.revoke(edit tx, target, ending.outstanding_on_target(edit tx, target)) == 2
  expect stored(edit tx) == expected
}

test "just the live and draining leases are read, and just the live ones are revoked" {
  with_server(() => {
    (search, ads) = (staffed_team("search"), staffed_team("ads"))
    (staging, other) = (add_target("staging", 9000), add_target("other", 9000))
    _ = [reserve_now(search, staging, 4000), reserve_now(ads, staging, 4000)]
    _ = reserve_now(search, other, 4000)

    with db.Pool = db.new_pool(), db.Db = test_db.of_scene() {
      db.transaction(tx => {
        target = locks.lock_target(edit tx, staging)
        add_every_lease(edit tx, target.now)
        expect_reads_outstanding(edit tx, target)
        expect_revokes_live(edit tx, target)
        expect_reads_outstanding(edit tx, target)
      })
    }
  })
}
