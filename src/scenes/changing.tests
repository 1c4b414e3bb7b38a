// In each of these, target 1 has a ceiling of 1,000, and reservation 1 is team A's, for 600.
import keys
import tasks
import server/scenarios { Reply, move_clock }
import ./helpers {
  Team, admin, at, book, cancel, change, conflict, hour, lease_status, offset_at, order_stop,
  release, renew, second_generator, set_ceiling, set_clock, set_up_with_running_clock,
  set_up_with_stopped_clock, staffed_team, status_of, take_lease, time_at, with_server,
}

with scenarios
with Keys, keys.KeyChecks = helpers.server_keys()

fn holds_until(reply: Reply, offset: Duration) -> Bool {
  reply.int_at("held_rate") == 600 and offset_at(reply, "held_until") == offset
}

fn has_no_hold(reply: Reply) -> Bool {
  reply.json_at("held_rate") == "null" and reply.json_at("held_until") == "null"
}

test "after an extension, a live lease renews past the old end" {
  with_server(() => {
    (a, b) = (set_up_with_stopped_clock(until: 20s), staffed_team("b"))
    _ = book(b, 1, 400, at(20m), at(30m))
    _ = take_lease(a.generator, 1, 600)

    set_clock(10s)
    expect conflict(change(a.engineer, 1, until: at(1h))) == "over_ceiling"
    extended = change(a.engineer, 1, until: at(20m))
    expect extended.status() == 200 and extended.int_at("id") == 1
    expect admin().get("/leases/1").text_at("expires_at") == "{at(20s)}"

    set_clock(15s)
    expect offset_at(renew(a.generator, 1), "expires_at") == 45s
  })
}

test "a reservation that moves isn't counted against itself, and frees what it leaves" {
  with_server(() => {
    (a, b) = (set_up_with_stopped_clock(from: 24h, until: 25h), staffed_team("b"))
    _ = book(b, 1, 399, at(24h), at(26h))
    moved = change(a.engineer, 1, from: at(24h + 30m), until: at(25h + 30m))
    expect moved.int_at("rate") == 600 and moved.text_at("ends_at") == "{at(25h + 30m)}"
    expect conflict(change(a.engineer, 1, rate: 601, until: at(25h + 15m))) == "over_ceiling"
    expect admin().get("/reservations/1").body == moved.body

    expect change(a.engineer, 1, rate: 999, from: at(26h), until: at(27h)).status() == 200
    left = b.engineer.get("/targets/1/capacity?starts_at={at(24h)}&ends_at={at(26h)}")
    expect left.int_at("reservable_rate") == 600
    expect change(a.engineer, 1, from: at(27h)).status() == 400
  })
}

test "past instants can't refuse a higher rate, which can be leased at once" {
  with_server(() => {
    a = set_up_with_stopped_clock()
    (b, h) = (staffed_team("b"), second_generator(a))
    _ = book(b, 1, 399, at(0s), at(10s))
    _ = take_lease(a.generator, 1, 600)

    set_clock(5s)
    expect conflict(change(a.engineer, 1, rate: 900)) == "over_ceiling"
    set_clock(10s)
    expect offset_at(change(a.engineer, 1, rate: 900), "starts_at") == 0s
    expect take_lease(h, 1, 300).status() == 201
    expect lease_status(1) == "live"

    // Nor can they refuse what comes after.
    expect set_ceiling(1, 902).status() == 200
    expect book(b, 1, 1, at(0s), at(1h)).status() == 201
  })
}

test "a lower rate leaves leases that fit alone, and a refused change revokes none" {
  with_server(() => {
    (a, b) = (set_up_with_stopped_clock(), staffed_team("b"))
    _ = take_lease(a.generator, 1, 400)
    expect conflict(change(a.engineer, 1, rate: 399)) == "reservation_in_use"
    lowered = change(a.engineer, 1, rate: 400, revoke: true)
    expect has_no_hold(lowered) and lease_status(1) == "live"

    expect book(b, 1, 599, at(0s), at(1h)).status() == 201
    expect book(b, 1, 999, at(1h), at(2h)).status() == 201
    expect conflict(change(a.engineer, 1, rate: 100, until: at(2h), revoke: true)) == "over_ceiling"
    expect renew(a.generator, 1).status() == 200
    expect admin().get("/reservations/1").body == lowered.body
  })
}

test "a lower rate revokes the newest leases, and the old rate is held while they drain" {
  with_server(() => {
    a = set_up_with_stopped_clock()
    (b, h) = (staffed_team("b"), second_generator(a))
    _ = take_lease(a.generator, 1, 300)
    set_clock(2s)
    _ = take_lease(h, 1, 200)
    set_clock(4s)
    last_expiry = time_at(take_lease(h, 1, 100), "expires_at")

    set_clock(10s)
    expect holds_until(change(a.engineer, 1, rate: 450, revoke: true), 34s)
    expect [1, 2, 3].map(id => lease_status(id)) == ["live", "revoked", "revoked"]
    status = status_of(1)
    expect status.int_at("reserved_rate") == 600
    expect status.int_at("leased_rate") == 300 and status.int_at("draining_rate") == 300
    expect b.engineer.get("/targets/1/capacity?ends_at={at(1h)}").int_at("reservable_rate") == 399
    expect conflict(book(b, 1, 400, at(10s), at(1h))) == "over_ceiling"
    expect book(b, 1, 549, last_expiry, at(1h)).status() == 201
    expect conflict(change(b.engineer, 2, from: last_expiry - 1us)) == "over_ceiling"
    expect conflict(change(a.engineer, 1, rate: 400)) == "still_draining"
    expect holds_until(change(a.engineer, 1, rate: 450), 34s)

    set_clock(20s)
    expect renew(a.generator, 1).status() == 200
    expect conflict(renew(h, 2)) == "lease_revoked"
    set_clock(31s)
    expect conflict(take_lease(h, 1, 50)) == "reservation_full"
    set_clock(32s)
    expect take_lease(h, 1, 50).status() == 201
    set_clock(34s)
    expect has_no_hold(admin().get("/reservations/1"))
    expect status_of(1).int_at("reserved_rate") == 999
    for rate in [450, 400] { expect has_no_hold(change(a.engineer, 1, rate)) }
  })
}

fn lower_during_stop() -> (Team, Team) {
  (a, b) = (set_up_with_stopped_clock(), staffed_team("b"))
  _ = take_lease(a.generator, 1, 600)
  set_clock(5s)
  _ = order_stop(1)
  set_clock(10s)
  expect holds_until(change(a.engineer, 1, rate: 100), 30s)
  (a, b)
}

test "a hold keeps the ceiling up for a stop's draining leases, even after a cancellation" {
  with_server(() => {
    (a, _) = lower_during_stop()
    if each(false, true) { expect holds_until(cancel(a.engineer, 1), 30s) }
    set_clock(29s)
    expect conflict(set_ceiling(1, 101)) == "over_ceiling"
    set_clock(30s)
    expect set_ceiling(1, 101).status() == 200
  })
}

test "a reservation can go back to the rate that it holds" {
  with_server(() => {
    (a, b) = lower_during_stop()
    set_clock(15s)
    expect book(b, 1, 399, at(15s), at(1h + 15s)).status() == 201
    expect holds_until(change(a.engineer, 1, rate: 600), 30s)
    expect status_of(1).int_at("reserved_rate") == 999
  })
}

test "an earlier end waits for a live lease" {
  with_server(() => {
    (a, b) = (set_up_with_stopped_clock(), staffed_team("b"))
    expiry = time_at(take_lease(a.generator, 1, 100), "expires_at")
    set_clock(5s)
    expect offset_at(change(a.engineer, 1, until: at(10s)), "ends_at") == 30s

    set_clock(20s)
    expect offset_at(renew(a.generator, 1), "expires_at") == 30s
    expect conflict(book(b, 1, 999, at(29s), at(1h))) == "over_ceiling"
    expect book(b, 1, 999, expiry, at(1h)).status() == 201
    set_clock(30s)
    expect conflict(change(a.engineer, 1, until: at(1h))) == "reservation_ended"
  })
}

test "an earlier end waits for a revoked lease, and not for a released one" {
  with_server(() => {
    a = set_up_with_stopped_clock()
    _ = take_lease(a.generator, 1, 100)
    set_clock(3s)
    (is_stopped, end) = each((true, 30s), (false, 10s))
    _ = if is_stopped { order_stop(1) } else { release(a.generator, 1) }
    set_clock(5s)
    expect offset_at(change(a.engineer, 1, until: at(10s)), "ends_at") == end
  })
}

test "a team's engineers change its reservation, and an operator only takes capacity back" {
  with_server(() => {
    (a, b) = (set_up_with_stopped_clock(), staffed_team("b"))
    expect change(a.generator, 1, rate: 500).status() == 403
    expect change(b.engineer, 1, rate: 500).status() == 404
    expect change(admin(), 1, rate: 500).int_at("rate") == 500
    expect change(admin(), 1, rate: 600).status() == 403
    expect change(admin(), 1, until: at(2h)).status() == 403
    expect change(admin(), 1, from: at(-24h), until: at(1h)).status() == 200

    _ = book(a, 1, 1, at(2h), at(4h))
    expect change(admin(), 2, from: at(-24h)).status() == 403
    expect offset_at(change(admin(), 2, from: at(3h)), "starts_at") == 3h

    _ = cancel(a.engineer, 1)
    expect conflict(change(a.engineer, 1, rate: 400)) == "reservation_canceled"
  })
}

test "a change has to ask for something, and may ask for what's already so" {
  with_server(() => {
    a = set_up_with_stopped_clock()
    (path, booked) = ("/reservations/1/change", admin().get("/reservations/1").body)
    for body in [
      `{}`,
      `{"revoke":true}`,
      `{"rate":null}`,
      `{"rate":0}`,
      `{"rate":1000000001}`,
      `{"ends_at":"9999-12-31T23:59:59-05:00"}`,
      `{"starts_at":"1969-01-01T00:00:00Z"}`,
    ] {
      expect a.engineer.post(path, body).status() == 400
    }

    expect conflict(change(a.engineer, 1, from: at(10m))) == "reservation_started"
    expect change(a.engineer, 1, from: at(-24h)).body == booked
    expect a.engineer.post(path, `{"rate":600,"starts_at":null,"ends_at":null,"revoke":null}`).body
      == booked
    expect admin().get("/reservations/1").body == booked
  })
}

test "a retry gets the first answer and changes nothing, even if a reply is lost" {
  with_server(() => {
    a = set_up_with_running_clock()
    keyed = helpers.with_key(a.engineer, "k")
    _ = simulate(only: [:lost_reply], () => change(keyed, 1, rate: 500))
    first = change(keyed, 1, rate: 500)
    expect first.int_at("rate") == 500

    _ = change(a.engineer, 1, rate: 700)
    expect change(keyed, 1, rate: 500).body == first.body
    expect conflict(change(keyed, 1, rate: 400)) == "key_reused"
    expect admin().get("/reservations/1").int_at("rate") == 700
  })
}

test "setting the clock back revives no lease whose rate a change has given up" {
  with_server(() => {
    a = set_up_with_stopped_clock()
    _ = take_lease(a.generator, 1, 600)
    set_clock(40s)
    expect has_no_hold(change(a.engineer, 1, rate: 100))
    set_clock(10s)
    expect conflict(renew(a.generator, 1)) == "lease_expired"
  })
}

// ## Requests that arrive together

test "a booking can't take what a reservation has both before and after its change" {
  with_server(() => {
    (a, b) = (set_up_with_running_clock(), staffed_team("b"))
    (changed, booked) = simulate(
      only: [],
      () => tasks.all(
        () => change(a.engineer, 1, rate: 500, until: hour(13)),
        () => book(b, 1, 500, hour(9), hour(10)),
      ),
    )
    expect changed.status() == 200 and conflict(booked) == "over_ceiling"
  })
}

test "spare capacity goes to just one of two changes and a booking" {
  with_server(() => {
    (a, b) = (set_up_with_running_clock(), staffed_team("b"))
    other = helpers.reserve_now(b, 1, 100)
    (first, second, booked) = simulate(
      only: [],
      () => tasks.all(
        () => change(a.engineer, 1, rate: 800),
        () => change(b.engineer, other, rate: 300),
        () => book(b, 1, 200, hour(9), hour(10)),
      ),
    )
    refused = [first, second, booked].filter(reply => reply.status() >= 300)
    expect refused.map(reply => conflict(reply)) == ["over_ceiling", "over_ceiling"]
    expect status_of(1).int_at("reserved_rate") == 900
  })
}

test "a lower rate and a lease that wouldn't fit it aren't both taken, and another change isn't lost" {
  with_server(() => {
    a = set_up_with_running_clock()
    statuses = simulate(
      only: [],
      () => tasks.all(
        () => change(admin(), 1, rate: 500).status(),
        () => take_lease(a.generator, 1, 600).status(),
        () => change(a.engineer, 1, until: hour(13)).status(),
      ),
    )

    saved = admin().get("/reservations/1")
    expect saved.text_at("ends_at") == "{hour(13)}"
    expect statuses == if saved.int_at("rate") == 500 { (200, 409, 200) } else { (409, 201, 200) }
  })
}

test "a hold and an earlier end cover a lease that's renewed or stopped as they arrive" {
  with_server(() => {
    a = set_up_with_running_clock()
    soon = time_at(take_lease(a.generator, 1, 600), "expires_at") - 10s
    (changed, _, _) = simulate(
      only: [],
      () => tasks.all(
        () => change(a.engineer, 1, rate: 100, until: soon, revoke: true),
        () => renew(a.generator, 1),
        () => order_stop(1),
      ),
    )

    expires_at = admin().get("/leases/1").text_at("expires_at")
    expect changed.text_at("held_until") == expires_at and changed.text_at("ends_at") == expires_at
    expect lease_status(1) == "revoked" and status_of(1).int_at("reserved_rate") == 600
  })
}
