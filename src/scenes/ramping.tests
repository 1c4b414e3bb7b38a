// In each of these, target 1 has a ceiling of 1,000, and reservation 1 is team A's, for 600.
import keys
import tasks
import server/scenarios { Reply }
import ./helpers {
  LeaseEnding, admin, at, book, change, conflict, end_first_lease, first_lease, offset_at,
  order_stop, rates, renew, second_generator, set_clock, set_up_with_running_clock,
  set_up_with_stopped_clock, staffed_team, status_of, take_lease, with_key, with_server,
}

with scenarios
with Keys, keys.KeyChecks = helpers.server_keys()

fn rate_and_expiry(reply: Reply) -> (Int, Duration) {
  expect reply.status() == 200 and reply.int_at("id") == 1
  (reply.int_at("rate"), offset_at(reply, "expires_at"))
}

test "a lease ramps up under the same id" {
  with_server(() => {
    a = set_up_with_stopped_clock()
    g = a.generator
    _ = take_lease(g, 1, 100)
    set_clock(10s)
    expect rate_and_expiry(renew(g, 1, rate: 250)) == (250, 40s)
    set_clock(20s)
    expect rate_and_expiry(renew(g, 1, rate: 600)) == (600, 50s)

    expect rates(status_of(1)) == (600, 0, 399)
    expect status_of(1).json_at("teams") == `[{"team_id":1,"name":"a","leases":1,"rate":600}]`
    expect a.engineer.get("/leases").int_at("items.0.rate") == 600
  })
}

test "what a lease gives up is free at once" {
  with_server(() => {
    a = set_up_with_stopped_clock()
    (g, h) = (a.generator, second_generator(a))
    _ = take_lease(g, 1, 600)
    set_clock(10s)
    expect rate_and_expiry(renew(g, 1, rate: 200)) == (200, 40s)
    expect rates(status_of(1)) == (200, 0, 799)
    expect take_lease(h, 1, 400).status() == 201
  })
}

test "a reservation can follow its lease down, with no hold" {
  with_server(() => {
    a = set_up_with_stopped_clock()
    g = a.generator
    _ = take_lease(g, 1, 600)
    set_clock(5s)
    expect conflict(change(a.engineer, 1, rate: 500)) == "reservation_in_use"

    set_clock(10s)
    _ = renew(g, 1, rate: 500)
    lowered = change(a.engineer, 1, rate: 500)
    expect lowered.status() == 200 and lowered.json_at("held_rate") == "null"
    set_clock(20s)
    expect rate_and_expiry(renew(g, 1)) == (500, 50s)
  })
}

test "a renewal needn't ask for a rate, and any other body is refused" {
  with_server(() => {
    g = set_up_with_stopped_clock().generator
    _ = take_lease(g, 1, 300)
    path = "/leases/1/renew"
    set_clock(10s)
    expect rate_and_expiry(g.post(path, "", :text)) == (300, 40s)
    for body in ["", `{}`, `{"rate":null}`, `{"rate":300}`] {
      expect rate_and_expiry(g.post(path, body)) == (300, 40s)
    }

    set_clock(20s)
    for body in [
      `{"rate":0}`,
      `{"rate":-1}`,
      `{"rate":1000000001}`,
      `{"rate":1.5}`,
      `{"rate":"200"}`,
      `{"rat":200}`,
      `{"rate":200,"rate":100}`,
      `{"rate":200`,
      "null",
      "200",
      "[]",
      " ",
    ] {
      expect g.post(path, body).status() == 400
    }

    expect g.post(path, "rate=200", :form).status() == 400
    expect rate_and_expiry(first_lease()) == (300, 40s)
  })
}

test "only its holder ramps a lease, and only until it expires" {
  with_server(() => {
    a = set_up_with_stopped_clock()
    (g, h) = (a.generator, second_generator(a))
    stranger = staffed_team("b").generator
    _ = take_lease(g, 1, 300)
    set_clock(10s)
    for (client, status) in [(h, 403), (a.engineer, 403), (admin(), 403), (stranger, 404)] {
      expect renew(client, 1, rate: 200).status() == status
    }

    set_clock(30s)
    expect conflict(renew(g, 1, rate: 200)) == "lease_expired"
    expect [admin(), g, h, stranger].map(client => renew(client, 1, rate: 0).status())
      == [403, 400, 400, 400]
    expect rate_and_expiry(first_lease()) == (300, 30s)
  })
}

test "a stop drains a lease at its new rate" {
  with_server(() => {
    g = set_up_with_stopped_clock().generator
    _ = take_lease(g, 1, 100)
    set_clock(10s)
    _ = renew(g, 1, rate: 400)
    set_clock(15s)
    stop = order_stop(1)
    expect stop.int_at("revoked_leases") == 1 and offset_at(stop, "liftable_at") == 40s
    expect rates(status_of(1)) == (0, 400, 599)
  })
}

test "a lease's key goes with its original rate, and a renewal ignores keys" {
  with_server(() => {
    g = set_up_with_stopped_clock().generator
    keyed = with_key(g, "k")
    _ = take_lease(keyed, 1, 100)
    set_clock(10s)
    _ = renew(g, 1, rate: 250)

    set_clock(15s)
    again = take_lease(keyed, 1, 100)
    expect again.status() == 201 and again.int_at("id") == 1
    expect again.int_at("rate") == 250 and again.int_at("ms_left") == 25_000
    expect conflict(take_lease(keyed, 1, 250)) == "key_reused"

    for rate in [50, 100, 300] {
      expect renew(keyed, 1, rate).int_at("rate") == rate
      expect take_lease(keyed, 1, 100).int_at("rate") == rate
      expect conflict(take_lease(keyed, 1, 250)) == "key_reused"
    }
  })
}

test "a lease is ramped even if its expiry can't move" {
  with_server(() => {
    g = set_up_with_stopped_clock(until: 20s).generator
    _ = take_lease(g, 1, 100)
    set_clock(10s)
    expect rate_and_expiry(renew(g, 1, rate: 300)) == (300, 20s)
    expect rate_and_expiry(first_lease()) == (300, 20s)
  })
}

// ## Room

test "a raise has to fit its reservation, and one that doesn't renews nothing" {
  with_server(() => {
    a = set_up_with_stopped_clock()
    (g, h) = (a.generator, second_generator(a))
    _ = (take_lease(g, 1, 100), take_lease(h, 1, 200))
    _ = take_lease(h, book(a, 1, 399, at(0s), at(1h)).int_at("id"), 399)
    set_clock(10s)
    for rate in [401, 1_000_000_000] { expect conflict(renew(g, 1, rate)) == "reservation_full" }
    expect rate_and_expiry(first_lease()) == (100, 30s)

    for _ in 0..2 { expect rate_and_expiry(renew(g, 1, rate: 400)) == (400, 40s) }
    expect rates(status_of(1)) == (999, 0, 0)
    expect conflict(take_lease(h, 1, 1)) == "reservation_full"
  })
}

test "during a hold a lease can stay or go down, and goes up only as the revoked ones run out" {
  with_server(() => {
    a = set_up_with_stopped_clock()
    (g, h) = (a.generator, second_generator(a))
    _ = (take_lease(g, 1, 300), take_lease(h, 1, 300))
    held = change(a.engineer, 1, rate: 450, revoke: true)

    set_clock(10s)
    for rate in [300, 200] { expect rate_and_expiry(renew(g, 1, rate)) == (rate, 40s) }
    expect conflict(renew(g, 1, rate: 201)) == "reservation_full"
    for rate in [100, 150] { expect renew(g, 1, rate).status() == 200 }
    expect admin().get("/reservations/1").body == held.body

    set_clock(29s)
    expect conflict(renew(g, 1, rate: 151)) == "reservation_full"
    set_clock(30s)
    expect rate_and_expiry(renew(g, 1, rate: 450)) == (450, 60s)
  })
}

test "however a lease ended, a ramp is told what a plain renewal is, and changes nothing" {
  with_server(() => {
    a = set_up_with_stopped_clock()
    g = a.generator
    _ = take_lease(g, 1, 300)
    end_first_lease(a, each(LeaseEnding.all))

    refused = renew(g, 1)
    expect refused.status() == 409
    for rate in [1, 300, 301, 601] { expect renew(g, 1, rate).body == refused.body }
    expect rate_and_expiry(first_lease()) == (300, 30s)
  })
}

test "setting the clock back revives no lease whose rate a raise has taken" {
  with_server(() => {
    a = set_up_with_stopped_clock()
    (g, h) = (a.generator, second_generator(a))
    _ = (take_lease(g, 1, 100), take_lease(h, 1, 500))
    set_clock(20s)
    _ = renew(g, 1)
    set_clock(30s)
    expect rate_and_expiry(renew(g, 1, rate: 600)) == (600, 60s)

    set_clock(10s)
    expect conflict(renew(h, 2)) == "lease_expired"
    for rate in [500, 600] { expect rate_and_expiry(renew(g, 1, rate)) == (rate, 60s) }
  })
}

test "setting the clock back lets no raise reach the ceiling" {
  with_server(() => {
    a = set_up_with_stopped_clock()
    (g, h) = (a.generator, second_generator(a))
    later = book(a, 1, 900, at(1h), at(2h)).int_at("id")
    set_clock(1h)
    _ = take_lease(h, later, 900)

    set_clock(10s)
    id = take_lease(g, 1, 50).int_at("id")
    expect conflict(renew(g, id, rate: 100)) == "over_ceiling"
    expect renew(g, id, rate: 99).status() == 200
  })
}

// ## Failures, and requests that arrive together

test "whatever fails, a lease gets its new rate and its new expiry, or neither" {
  set_time_limit(5m)
  with_server(() => {
    g = set_up_with_running_clock().generator
    taken = take_lease(g, 1, 100)

    // Without this, a small jump back would leave the renewal with no time to add.
    scenarios.move_clock(10s)
    reply = simulate(() => renew(g, 1, rate: 250))

    saved = first_lease()
    is_renewed = saved.text_at("expires_at") != taken.text_at("expires_at")
    expect saved.int_at("rate") == if is_renewed { 250 } else { 100 }
    if reply.end is :status(code) and code < 500 { expect is_renewed == (code == 200) }
  })
}

test "spare rate goes to just one of two raises and a new lease" {
  with_server(() => {
    a = set_up_with_running_clock()
    (g, h) = (a.generator, second_generator(a))
    _ = (take_lease(g, 1, 200), take_lease(h, 1, 200))
    (first, second, taken) = simulate(
      only: [],
      () => tasks.all(
        () => renew(g, 1, rate: 400),
        () => renew(h, 2, rate: 400),
        () => take_lease(a.engineer, 1, 200),
      ),
    )
    refused = [first, second, taken].filter(reply => reply.status() >= 300)
    expect refused.map(reply => conflict(reply)) == ["reservation_full", "reservation_full"]
    expect rates(status_of(1)) == (600, 0, 399)
  })
}

test "a raise and a lower reservation aren't both taken, and a plain renewal undoes no ramp" {
  with_server(() => {
    a = set_up_with_running_clock()
    g = a.generator
    _ = take_lease(g, 1, 100)
    statuses = simulate(
      only: [],
      () => tasks.all(
        () => renew(g, 1, rate: 600).status(),
        () => change(a.engineer, 1, rate: 500).status(),
        () => renew(g, 1).status(),
      ),
    )
    outcome = (statuses, first_lease().int_at("rate"))
    expect [((200, 409, 200), 600), ((409, 200, 200), 100)].has(outcome)
  })
}

test "a stop drains whatever a lease was told as it arrived" {
  with_server(() => {
    g = set_up_with_running_clock().generator
    taken = take_lease(g, 1, 300)
    rate = each(100, 500)
    (ramped, stop) =
      simulate(only: [], () => tasks.all(() => renew(g, 1, rate), () => order_stop(1)))

    if ramped.status() != 200 { expect conflict(ramped) == "lease_revoked" }
    told = if ramped.status() == 200 { ramped } else { taken }
    expect rates(status_of(1)) == (0, told.int_at("rate"), 999 - told.int_at("rate"))
    expect stop.text_at("liftable_at") == told.text_at("expires_at")
  })
}
