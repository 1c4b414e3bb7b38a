import ./leasing { Status }
import ./samples { at, lease }

fn booked(from: Int = 0) -> Reservation {
  Reservation {
    id: 1,
    target_id: 1,
    team_id: 1,
    rate: 600,
    starts_at: at(from),
    ends_at: at(100),
    canceled_at: none,
    held_rate: none,
    held_until: none,
  }
}

test "the start moves either way until the instant that the reservation begins" {
  for (asked, given) in [(60, 60), (20, 20), (10, 10), (0, 10)] {
    expect plan(booked(50), [], Wanted { starts_at: at(asked) }, true, at(10)).changed
      == booked(given)
  }

  expect plan(booked(50), [], Wanted { starts_at: at(51) }, true, at(50)) fails :reservation_started
  for asked in [0, 55, 60] {
    expect plan(booked(50), [], Wanted { starts_at: at(asked) }, true, at(60)).changed == booked(50)
  }
}

test "a reservation with a lease has begun, even if the clock has been set back" {
  leases = [lease(each(Status.live, Status.revoked), at(80))]
  expect plan(
    booked(50),
    leases,
    Wanted { starts_at: at(90) },
    true,
    at(40),
  ) fails :reservation_started
}

test "the end is no earlier than the last live or draining lease's" {
  leases = [
    lease(:live, at(20), id: 1),
    lease(:revoked, at(30), id: 2),
    lease(:released, at(40), id: 3),
  ]
  for (asked, given) in [(11, 30), (30, 30), (31, 31), (200, 200)] {
    expect plan(booked(), leases, Wanted { ends_at: at(asked) }, true, at(10))
      == Plan { changed: Reservation { ..booked(), ends_at: at(given) }, revoked: [] }
  }
}

test "leases are revoked from the highest id down, and the hold lasts as long as any drains" {
  leases = [
    lease(:live, at(25), id: 4, rate: 50),
    lease(:live, at(40), id: 1, rate: 300),
    lease(:revoked, at(20), id: 5, rate: 50),
    lease(:live, at(10), id: 3, rate: 500),
    lease(:live, at(30), id: 2, rate: 200),
  ]
  cases: List<(Rate, List<Int>, Moment?)> = [
    (599, [], at(20)),
    (550, [], at(20)),
    (500, [4], at(25)),
    (499, [2, 4], at(30)),
    (299, [1, 2, 4], at(40)),
  ]
  for (rate, ids, held_until) in cases {
    planned = plan(booked(), leases, Wanted { rate, revoke: true }, true, at(10))
    expect planned.revoked.map(revoked => revoked.id) == ids
    expect planned.changed == Reservation { ..booked(), rate, held_rate: 600, held_until }
  }

  expect plan(booked(), leases, Wanted { rate: 550 }, true, at(20)).changed.held_rate is none
}

test "the first refusal that applies is the answer" {
  leases = [lease(:live, at(40), rate: 600)]
  held = Reservation { ..booked(), held_rate: 700, held_until: at(20) }
  canceled = Reservation { ..held, canceled_at: at(5) }
  wrong = Wanted { rate: 1, starts_at: at(200), ends_at: at(10) }
  expect plan(canceled, leases, wrong, false, at(100)) fails :reservation_canceled
  expect plan(held, leases, wrong, false, at(100)) fails :reservation_ended
  expect plan(held, leases, wrong, false, at(10)) fails :reservation_started
  expect plan(held, leases, Wanted { rate: 601, ends_at: at(10) }, false, at(10)) fails :empty_span

  longer = Wanted { rate: 1, ends_at: at(101), revoke: false }
  expect plan(held, leases, longer, false, at(10)) fails :may_not_grow
  expect plan(held, leases, longer, true, at(20) - 1us) fails :still_draining
  expect plan(held, leases, longer, true, at(20)) fails :reservation_in_use
}
