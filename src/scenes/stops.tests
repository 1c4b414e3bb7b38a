import keys
import tasks
import server/scenarios { wait }
import ./helpers {
  add_target, admin, cancel, conflict, lease_status, lift, order_stop, renew, reserve_now,
  staffed_team, take_lease, with_server,
}

with scenarios
with Keys, keys.KeyChecks = helpers.server_keys()

test "a stop revokes every lease on its target, and they never renew" {
  with_server(() => {
    (search, ads) = (staffed_team("search"), staffed_team("ads"))
    (staging, other) = (add_target("staging", 1000), add_target("other", 1000))
    reservation = reserve_now(search, staging, 100)

    // A key mustn't bring back an earlier success.
    generator = search.generator.with_header("idempotency-key", "k")
    first = take_lease(generator, reservation, 100).int_at("id")
    expect renew(generator, first).status() == 200
    second = take_lease(ads.generator, reserve_now(ads, staging, 100), 5).int_at("id")
    elsewhere = take_lease(ads.generator, reserve_now(ads, other, 100), 5).int_at("id")

    stop = order_stop(staging)
    expect stop.int_at("revoked_leases") == 2 and stop.int_at("ordered_by") == 1
    expect conflict(renew(generator, first)) == "lease_revoked"
    expect conflict(renew(ads.generator, second)) == "lease_revoked"
    expect conflict(take_lease(generator, reservation, 100)) == "lease_revoked"
    expect conflict(take_lease(search.generator, reservation, 100)) == "target_stopped"
    expect renew(ads.generator, elsewhere).status() == 200
    expect helpers.release(generator, first).text_at("status") == "revoked"

    wait(30s)
    expect lift(stop.int_at("id")).int_at("lifted_by") == 1
    expect conflict(renew(generator, first)) == "lease_revoked"
    expect take_lease(search.generator, reservation, 100).status() == 201
  })
}

test "a stop can't be lifted while a revoked lease's generator may still be sending" {
  with_server(() => {
    (team, target) = (staffed_team("search"), add_target("staging", 1000))
    reservation = reserve_now(team, target, 100)
    _ = take_lease(team.generator, reservation, 1)
    wait(20s)
    last = take_lease(team.generator, reservation, 1)
    stop = order_stop(target)
    expect stop.text_at("liftable_at") == last.text_at("expires_at")

    wait(29s)
    expect conflict(lift(stop.int_at("id"))) == "still_draining"
    wait(1s)
    expect lift(stop.int_at("id")).status() == 200
  })
}

test "a stop also waits for a lease that an earlier stop or a cancellation revoked" {
  with_server(() => {
    (team, target) = (staffed_team("search"), add_target("staging", 1000))
    reservation = reserve_now(team, target, 100)
    lease = take_lease(team.generator, reservation, 1)
    _ = if each(true, false) { order_stop(target) } else { cancel(team.engineer, reservation) }

    stop = order_stop(target)
    expect stop.int_at("revoked_leases") == 0
    expect stop.text_at("liftable_at") == lease.text_at("expires_at")
    expect lift(order_stop(add_target("other", 1000)).int_at("id")).status() == 200

    wait(29s)
    expect conflict(lift(stop.int_at("id"))) == "still_draining"
    wait(1s)
    expect lift(stop.int_at("id")).status() == 200
  })
}

test "a stop that was saved with too short a wait still isn't lifted early" {
  with_server(() => {
    (team, target) = (staffed_team("search"), add_target("staging", 1000))
    _ = take_lease(team.generator, reserve_now(team, target, 100), 1)
    helpers.execute("update lease set status = 'revoked'")
    helpers.execute("""
      insert into emergency_stop (target_id, ordered_by, ordered_at, revoked_leases, liftable_at)
      values (1, 1, now(), 0, now())
      """)

    wait(29s)
    expect conflict(lift(1)) == "still_draining"
    wait(1s)
    expect lift(1).status() == 200
  })
}

test "a target is stopped until an operator has lifted each of its stops" {
  with_server(() => {
    (team, target) = (staffed_team("search"), add_target("staging", 1000))
    expect team.engineer.post("/targets/{target}/stops", "").status() == 403
    (first, second) = (order_stop(target).int_at("id"), order_stop(target).int_at("id"))
    reservation = reserve_now(team, target, 100)
    expect team.engineer.post("/stops/{first}/lift", "").status() == 403

    lifted = lift(first)
    expect lift(first).body == lifted.body
    expect conflict(take_lease(team.generator, reservation, 1)) == "target_stopped"
    expect team.engineer.get("/targets/{target}/stops").json_at("items.0.lifted_at") == "null"

    _ = lift(second)
    expect take_lease(team.generator, reservation, 1).status() == 201
    expect order_stop(9).status() == 404 and lift(9).status() == 404
  })
}

test "no lease or renewal slips past a stop that arrives with it" {
  with_server(() => {
    (team, target) = (staffed_team("search"), add_target("staging", 1000))
    reservation = reserve_now(team, target, 100)
    held = take_lease(team.generator, reservation, 1).int_at("id")
    delay = each(0ms, 10ms, 20ms)
    (taken, renewed, stop) = simulate(
      only: [],
      () => tasks.all(
        () => take_lease(team.generator, reservation, 1),
        () => renew(team.generator, held),
        () => {
          wait(delay)
          order_stop(target)
        },
      ),
    )

    expect lease_status(held) == "revoked"
    expect renewed.status() == 200 or conflict(renewed) == "lease_revoked"
    if taken.status() == 201 {
      expect lease_status(taken.int_at("id")) == "revoked" and stop.int_at("revoked_leases") == 2
    } else {
      expect conflict(taken) == "target_stopped" and stop.int_at("revoked_leases") == 1
    }
  })
}

test "whatever fails, a stop is all or nothing, and one that was answered holds" {
  set_time_limit(120s)
  with_server(() => {
    (team, target) = (staffed_team("search"), add_target("staging", 1000))
    reservation = reserve_now(team, target, 100)
    held = take_lease(team.generator, reservation, 1).int_at("id")
    reply = simulate(() => order_stop(target))

    is_stopped = admin().get("/targets/{target}/stops").int_at("items.size") > 0
    if reply.end is :status(201) { expect is_stopped }
    expect admin().get("/leases?only_live=true").int_at("items.size") == 0 or not is_stopped
    expect lease_status(held) != "revoked" or is_stopped
    expect take_lease(team.generator, reservation, 1).status() == if is_stopped { 409 } else { 201 }
  })
}

test "an order stops the target even if its idempotency key was used before" {
  with_server(() => {
    (team, target) = (staffed_team("search"), add_target("staging", 1000))
    operator = admin().with_header("idempotency-key", "k")
    _ = lift(operator.post("/targets/{target}/stops", "").int_at("id"))
    lease = take_lease(team.generator, reserve_now(team, target, 100), 1).int_at("id")

    expect operator.post("/targets/{target}/stops", "").int_at("revoked_leases") == 1
    expect lease_status(lease) == "revoked"
  })
}
