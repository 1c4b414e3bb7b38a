import ./leasing { Status }

fn at(seconds: Int) -> Moment { Moment.epoch() + 1s * seconds }

fn lease(id: Int, status: Status, expires_at: Moment) -> Lease {
  Lease {
    id,
    reservation_id: 1,
    target_id: 1,
    team_id: 1,
    holder_id: 1,
    rate: 1,
    status,
    expires_at,
    sequence: 0,
    original_rate: none,
  }
}

test "only live leases are revoked, and only live and revoked ones are waited for" {
  leases = [
    lease(1, :revoked, at(30)),
    lease(2, :released, at(40)),
    lease(3, :live, at(20)),
    lease(4, :live, at(10)),
  ]
  expect live_ids(leases, at(10)) == [3]
  expect quiet_at(leases, at(10)) == at(30)
  expect quiet_at([], at(10)) == at(10)
}

test "a canceled reservation ends with its last lease, and not before it begins" {
  expect canceled_end(at(0), at(99), [lease(1, :revoked, at(30))], at(10)) == at(30)
  expect canceled_end(at(0), at(99), [], at(10)) == at(10)
  expect canceled_end(at(50), at(99), [], at(10)) == at(50)
  expect canceled_end(at(0), at(10), [], at(10)) is none
}

test "a stop can be lifted at the instant that the last lease runs out" {
  leases = [lease(1, :revoked, at(30))]
  expect check_lift(at(0), leases, at(30) - 1us) fails StillDraining { until: at(30) }
  expect check_lift(at(0), leases, at(30)) succeeds
  expect check_lift(at(40), leases, at(30)) fails StillDraining { until: at(40) }
}
