// In each of these, target 1 has a ceiling of 1,000, and reservation 1 is team A's, for 999.
import keys
import tasks
import server/scenarios { Reply, TestClient, kill, start, wait }
import ./helpers {
  add_account, add_target, admin, at, book, conflict, offset_at, order_stop, renew, reserve_now,
  set_clock, staffed_team, stop_clock, take_lease, time_at, with_server,
}

with scenarios
with Keys, keys.KeyChecks = helpers.server_keys()

// Returns team A's two generators.
fn set_up() -> (TestClient, TestClient) {
  a = staffed_team("a")
  expect reserve_now(a, add_target("staging", 1000), 999) == 1
  (a.generator, add_account("h", "generator", a.id))
}

// The same, with a clock that only `set_clock` moves, and a reservation from 0 s for an hour.
fn set_up_still() -> (TestClient, TestClient) {
  (a, _) = (staffed_team("a"), add_target("staging", 1000))
  stop_clock()
  set_clock(0s)
  expect book(a, 1, 999, at(0s), at(1h)).int_at("id") == 1
  (a.generator, add_account("h", "generator", a.id))
}

// Returns a lease's rate, number and expiry.
fn shown(reply: Reply) -> (Int, Int, Duration) {
  expect reply.status() == 200
  (reply.int_at("rate"), reply.int_at("sequence"), offset_at(reply, "expires_at"))
}

fn first_lease() -> Reply { admin().get("/leases/1") }

test "a renewal for less that's held up doesn't free what later ones were given" {
  with_server(() => {
    (g, h) = set_up()
    taken = take_lease(g, 1, 900)
    wait(1s)
    (late, _) = tasks.all(
      () => renew(g.with_slow_body(20s), 1, rate: 100, sequence: 1),
      () => {
        wait(9s)
        expect renew(g, 1, rate: 900, sequence: 2).status() == 200
        wait(10s)
        expect renew(g, 1, rate: 900, sequence: 3).status() == 200
      },
    )

    expect taken.int_at("sequence") == 0
    expect conflict(late) == "stale_renewal"
    lease = first_lease()
    expect lease.int_at("rate") == 900 and lease.int_at("sequence") == 3
    expect (time_at(lease, "expires_at") - time_at(taken, "expires_at")).seconds() == 20
    expect conflict(take_lease(h, 1, 899)) == "reservation_full"
  })
}

test "in whatever order renewals arrive, the lease is left as the highest number asked" {
  with_server(() => {
    (g, _) = set_up()
    _ = take_lease(g, 1, 300)
    rates = [100, 900, 500]
    replies =
      simulate(only: [], () => tasks.map([0, 1, 2], number => renew(g, 1, rates[number], number)))

    expect first_lease().int_at("sequence") == 2 and first_lease().int_at("rate") == 500
    for reply in replies {
      if reply.status() != 200 { expect conflict(reply) == "stale_renewal" }
    }
  })
}

test "a renewal can be sent again, and a lower number or none changes nothing, even after a restart" {
  with_server(() => {
    (g, _) = set_up_still()
    keyed = helpers.with_key(g, "k")
    _ = take_lease(keyed, 1, 300)
    set_clock(10s)
    expect shown(renew(g, 1, rate: 200, sequence: 7)) == (200, 7, 40s)
    set_clock(15s)
    expect shown(renew(g, 1, rate: 200, sequence: 7)) == (200, 7, 45s)

    kill()
    start([])
    set_clock(20s)
    for reply in [renew(g, 1, sequence: 6), renew(g, 1, rate: 100), renew(g, 1)] {
      expect conflict(reply) == "stale_renewal"
    }

    expect shown(first_lease()) == (200, 7, 45s)
    set_clock(25s)
    expect shown(renew(g, 1, sequence: 8)) == (200, 8, 55s)
    expect take_lease(keyed, 1, 300).int_at("sequence") == 8
    expect shown(helpers.release(g, 1)) == (200, 8, 55s)
  })
}

test "a renewal is stale after a plain one's refusals and before lack of room, which saves no number" {
  with_server(() => {
    (g, h) = set_up_still()
    _ = (take_lease(g, 1, 300), take_lease(h, 1, 600))
    set_clock(5s)
    expect conflict(renew(g, 1, rate: 400, sequence: 9)) == "reservation_full"
    expect shown(first_lease()) == (300, 0, 30s)
    expect shown(renew(g, 1, sequence: 2)) == (300, 2, 35s)
    expect conflict(renew(g, 1, rate: 400, sequence: 1)) == "stale_renewal"
    expect renew(h, 1, sequence: 1).status() == 403

    // Each lease has its own numbers.
    expect renew(h, 2, sequence: 1).status() == 200

    code = each("lease_revoked", "lease_expired", "lease_released")
    match code {
      "lease_revoked" => _ = order_stop(1)
      "lease_expired" => set_clock(35s)
      else => _ = helpers.release(g, 1)
    }

    expect conflict(renew(g, 1, rate: 400, sequence: 1)) == code
  })
}
