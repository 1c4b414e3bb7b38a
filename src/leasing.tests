import ./samples { at, lease }

fn terms() -> Terms {
  Terms { rate: 100, starts_at: at(10), ends_at: at(100), is_canceled: false, is_stopped: false }
}

fn leased(rate: Size) -> Usage {
  Usage { on_reservation: rate, on_target: rate, ceiling: 1000 }
}

test "a lease lasts 30 seconds, within its reservation" {
  expect grant(terms(), leased(0), 1, at(10) - 1us) fails Refusal.reservation_not_started
  expect grant(terms(), leased(0), 1, at(10)) == at(40)
  expect grant(terms(), leased(0), 1, at(99)) == at(100)
  expect grant(terms(), leased(0), 1, at(100)) fails Refusal.reservation_ended
}

test "leases may use all of a reservation, and no more" {
  expect grant(terms(), leased(60), 40, at(10)) == at(40)
  expect grant(terms(), leased(60), 41, at(10)) fails Refusal.reservation_full
}

test "a lease renews until the instant that it expires" {
  expect renew(lease(:live, at(40)), terms(), 0, at(39)) == at(69)
  expect renew(lease(:live, at(40)), terms(), 0, at(40)) fails Refusal.lease_expired
  expect renew(lease(:live, at(100)), terms(), 0, at(90)) == at(100)
  expect renew(lease(:released, at(40)), terms(), 0, at(20)) fails Refusal.lease_released
}

test "a retry repeats the rate that its lease was taken with" {
  ramped = Lease { ..lease(:live, at(40)), rate: 25, original_rate: 10 }
  check_retry(ramped, 1, 10, at(20))
  expect check_retry(ramped, 1, 25, at(20)) fails Refusal.key_reused
}
