import ./samples { at, lease }

test "only live leases are revoked, and only live and revoked ones are waited for" {
  leases = [
    lease(:revoked, at(30), id: 1),
    lease(:released, at(40), id: 2),
    lease(:live, at(20), id: 3),
    lease(:live, at(10), id: 4),
  ]
  expect live_ids(leases, at(10)) == [3]
  expect quiet_at(leases, at(10)) == at(30)
  expect quiet_at([], at(10)) == at(10)
}

test "a canceled reservation ends with its last lease, and not before it begins" {
  expect canceled_end(at(0), at(99), [lease(:revoked, at(30))], at(10)) == at(30)
  expect canceled_end(at(0), at(99), [], at(10)) == at(10)
  expect canceled_end(at(50), at(99), [], at(10)) == at(50)
  expect canceled_end(at(0), at(10), [], at(10)) is none
}

test "a stop can be lifted at the instant that the last lease runs out" {
  leases = [lease(:revoked, at(30))]
  expect check_lift(at(0), leases, at(30) - 1us) fails StillDraining { until: at(30) }
  expect check_lift(at(0), leases, at(30)) succeeds
  expect check_lift(at(40), leases, at(30)) fails StillDraining { until: at(40) }
}
