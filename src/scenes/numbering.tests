// In each of these, target 1 has a ceiling of 1,000, and reservation 1 is team A's, for 999.
import keys
import tasks
import server/scenarios { Reply, TestClient, wait }
import ./helpers {
  add_account, add_target, admin, conflict, renew_with, reserve_now, staffed_team, take_lease,
  time_at, with_server,
}

with scenarios
with Keys, keys.KeyChecks = helpers.server_keys()

// Returns team A's two generators.
fn set_up() -> (TestClient, TestClient) {
  a = staffed_team("a")
  expect reserve_now(a, add_target("staging", 1000), 999) == 1
  (a.generator, add_account("h", "generator", a.id))
}

fn first_lease() -> Reply { admin().get("/leases/1") }

test "a renewal for less that's held up doesn't free what later ones were given" {
  with_server(() => {
    (g, h) = set_up()
    taken = take_lease(g, 1, 900)
    wait(1s)
    (late, _) = tasks.all(
      () => renew_with(g.with_slow_body(20s), 1, rate: 100, sequence: 1),
      () => {
        wait(9s)
        expect renew_with(g, 1, rate: 900, sequence: 2).status() == 200
        wait(10s)
        expect renew_with(g, 1, rate: 900, sequence: 3).status() == 200
      },
    )

    expect taken.int_at("sequence") == 0
    expect conflict(late) == "stale_renewal"
    lease = first_lease()
    expect lease.int_at("rate") == 900 and lease.int_at("sequence") == 3
    expect (time_at(lease, "expires_at") - time_at(taken, "expires_at")).seconds() == 20
    expect conflict(take_lease(h, 1, 899)) == "reservation_full"
  })
}

test "in whatever order renewals arrive, the lease is left as the highest number asked" {
  with_server(() => {
    (g, _) = set_up()
    _ = take_lease(g, 1, 300)
    rates = [100, 900, 500]
    replies = simulate(
      only: [],
      () => tasks.map([0, 1, 2], number => renew_with(g, 1, rates[number], number)),
    )

    expect first_lease().int_at("sequence") == 2 and first_lease().int_at("rate") == 500
    for reply in replies {
      if reply.status() != 200 { expect conflict(reply) == "stale_renewal" }
    }
  })
}
