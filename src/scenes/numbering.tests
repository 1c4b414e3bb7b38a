// In each of these, target 1 has a ceiling of 1,000, and reservation 1 is team A's, for 999.
import keys
import tasks
import server/scenarios { Reply, kill, start, wait }
import ./helpers {
  LeaseEnding, conflict, end_first_lease, first_lease, offset_at, renew, second_generator,
  set_clock, set_up_with_running_clock, set_up_with_stopped_clock, take_lease, time_at, with_server,
}

with scenarios
with Keys, keys.KeyChecks = helpers.server_keys()

// Returns a lease's rate, number and expiry.
fn shown(reply: Reply) -> (Int, Int, Duration) {
  expect reply.status() == 200
  (reply.int_at("rate"), reply.int_at("sequence"), offset_at(reply, "expires_at"))
}

test "a renewal for less that's held up doesn't free what later ones were given" {
  with_server(() => {
    a = set_up_with_running_clock(rate: 999)
    (g, h) = (a.generator, second_generator(a))
    taken = take_lease(g, 1, 900)
    wait(1s)
    (late, _) = tasks.all(
      () => renew(g.with_slow_body(20s), 1, rate: 100, sequence: 1),
      () => {
        wait(9s)
        expect renew(g, 1, rate: 900, sequence: 2).status() == 200
        wait(10s)
        expect renew(g, 1, rate: 900, sequence: 3).status() == 200
      },
    )

    expect taken.int_at("sequence") == 0
    expect conflict(late) == "stale_renewal"
    lease = first_lease()
    expect lease.int_at("rate") == 900 and lease.int_at("sequence") == 3
    expect (time_at(lease, "expires_at") - time_at(taken, "expires_at")).seconds() == 20
    expect conflict(take_lease(h, 1, 899)) == "reservation_full"
  })
}

test "in whatever order renewals arrive, the lease is left as the highest number asked" {
  with_server(() => {
    g = set_up_with_running_clock(rate: 999).generator
    _ = take_lease(g, 1, 300)
    rates = [100, 900, 500]
    replies =
      simulate(only: [], () => tasks.map([0, 1, 2], number => renew(g, 1, rates[number], number)))

    expect first_lease().int_at("sequence") == 2 and first_lease().int_at("rate") == 500
    for reply in replies {
      if reply.status() != 200 { expect conflict(reply) == "stale_renewal" }
    }
  })
}

test "a renewal can be sent again, and a lower number or none changes nothing, even after a restart" {
  with_server(() => {
    g = set_up_with_stopped_clock(rate: 999).generator
    keyed = helpers.with_key(g, "k")
    _ = take_lease(keyed, 1, 300)
    set_clock(10s)
    expect shown(renew(g, 1, rate: 200, sequence: 7)) == (200, 7, 40s)
    set_clock(15s)
    expect shown(renew(g, 1, rate: 200, sequence: 7)) == (200, 7, 45s)

    kill()
    start([])
    set_clock(20s)
    for reply in [renew(g, 1, sequence: 6), renew(g, 1, rate: 100), renew(g, 1)] {
      expect conflict(reply) == "stale_renewal"
    }

    expect shown(first_lease()) == (200, 7, 45s)
    set_clock(25s)
    expect shown(renew(g, 1, sequence: 8)) == (200, 8, 55s)
    expect take_lease(keyed, 1, 300).int_at("sequence") == 8
    expect shown(helpers.release(g, 1)) == (200, 8, 55s)
  })
}

test "a renewal is stale after a plain one's refusals and before lack of room, which saves no number" {
  with_server(() => {
    a = set_up_with_stopped_clock(rate: 999)
    (g, h) = (a.generator, second_generator(a))
    _ = (take_lease(g, 1, 300), take_lease(h, 1, 600))
    set_clock(5s)
    expect conflict(renew(g, 1, rate: 400, sequence: 9)) == "reservation_full"
    expect shown(first_lease()) == (300, 0, 30s)
    expect shown(renew(g, 1, sequence: 2)) == (300, 2, 35s)
    expect conflict(renew(g, 1, rate: 400, sequence: 1)) == "stale_renewal"
    expect renew(h, 1, sequence: 1).status() == 403

    // Each lease has its own numbers.
    expect renew(h, 2, sequence: 1).status() == 200

    ending = each(LeaseEnding.all)
    end_first_lease(a, ending)
    expect conflict(renew(g, 1, rate: 400, sequence: 1)) == ending.code
  })
}
