import keys
import tasks
import server/scenarios { move_clock, wait }
import ./helpers {
  add_target, admin, book, cancel, conflict, hour, renew, reserve_now, staffed_team, take_lease,
  with_server,
}

with scenarios
with Keys, keys.KeyChecks = helpers.server_keys()

test "canceling a reservation that hasn't begun frees all of its time" {
  with_server(() => {
    (team, target) = (staffed_team("search"), add_target("staging", 1000))
    id = book(team, target, 999, hour(10), hour(11)).int_at("id")
    canceled = cancel(team.engineer, id)
    expect canceled.text_at("ends_at") == "{hour(10)}" and canceled.is_time_near("canceled_at", 0s)
    expect cancel(team.engineer, id).body == canceled.body

    second = book(team, target, 999, hour(9), hour(11)).int_at("id")
    move_clock(2h)
    expect conflict(cancel(team.engineer, second)) == "reservation_ended"
  })
}

test "a canceled reservation keeps its rate until its revoked leases would have run out" {
  with_server(() => {
    (search, ads) = (staffed_team("search"), staffed_team("ads"))
    target = add_target("staging", 1000)
    (id, other) = (reserve_now(search, target, 900), reserve_now(search, target, 1))
    lease = take_lease(search.generator, id, 800)
    spared = take_lease(search.generator, other, 1).int_at("id")

    expect cancel(search.engineer, id).text_at("ends_at") == lease.text_at("expires_at")
    expect conflict(renew(search.generator, lease.int_at("id"))) == "lease_revoked"
    expect conflict(take_lease(search.generator, id, 1)) == "reservation_canceled"
    expect renew(search.generator, spared).status() == 200

    expect conflict(book(ads, target, 900, hour(9), hour(12))) == "over_ceiling"
    wait(30s)
    expect book(ads, target, 900, hour(9), hour(12)).status() == 201
  })
}

test "a reservation that's canceled during a stop keeps its rate for the lease that was revoked" {
  with_server(() => {
    (search, ads) = (staffed_team("search"), staffed_team("ads"))
    target = add_target("staging", 1000)
    (id, idle) = (reserve_now(search, target, 900), reserve_now(search, target, 1))
    lease = take_lease(search.generator, id, 800)
    _ = helpers.release(search.generator, take_lease(search.generator, idle, 1).int_at("id"))
    _ = helpers.order_stop(target)

    expect cancel(search.engineer, id).text_at("ends_at") == lease.text_at("expires_at")
    expect cancel(search.engineer, idle).is_time_near("ends_at", 0s)
    wait(29s)
    expect conflict(book(ads, target, 900, hour(9), hour(12))) == "over_ceiling"
    expect conflict(helpers.set_ceiling(target, 900)) == "over_ceiling"
    wait(1s)
    expect book(ads, target, 900, hour(9), hour(12)).status() == 201
  })
}

test "a reservation is canceled by its team's engineers, or by an operator" {
  with_server(() => {
    (search, ads) = (staffed_team("search"), staffed_team("ads"))
    id = reserve_now(search, add_target("staging", 1000), 100)
    expect cancel(ads.engineer, id).status() == 404
    expect cancel(search.generator, id).status() == 403
    expect cancel(admin(), id).is_time_near("ends_at", 0s)
  })
}

test "a stop, a cancellation and another team's booking that arrive together free no rate early" {
  with_server(() => {
    (search, ads) = (staffed_team("search"), staffed_team("ads"))
    target = add_target("staging", 1000)
    id = reserve_now(search, target, 900)
    expires_at = take_lease(search.generator, id, 900).text_at("expires_at")
    (stop, canceled, booked) = simulate(
      only: [],
      () => tasks.all(
        () => helpers.order_stop(target),
        () => cancel(search.engineer, id),
        () => book(ads, target, 900, hour(9), hour(12)),
      ),
    )

    expect stop.text_at("liftable_at") == expires_at and canceled.text_at("ends_at") == expires_at
    expect conflict(booked) == "over_ceiling"
  })
}

test "no lease slips past a cancellation that arrives with it" {
  with_server(() => {
    team = staffed_team("search")
    id = reserve_now(team, add_target("staging", 1000), 100)
    (taken, canceled) = simulate(
      only: [],
      () => tasks.all(() => take_lease(team.generator, id, 1), () => cancel(team.engineer, id)),
    )

    expect canceled.status() == 200
    expect taken.status() == 201 or conflict(taken) == "reservation_canceled"
    expect admin().get("/leases?only_live=true").int_at("items.size") == 0
  })
}
