import keys
import tasks
import server/scenarios { move_clock, wait }
import ./helpers {
  add_target, admin, book, conflict, hour, lease_status, release, renew, reserve_now, staffed_team,
  take_lease, with_server,
}

with scenarios
with Keys, keys.KeyChecks = helpers.server_keys()

test "live leases add up to no more than their reservation" {
  with_server(() => {
    (team, target) = (staffed_team("search"), add_target("staging", 1000))
    (reservation, second) = (reserve_now(team, target, 100), reserve_now(team, target, 100))
    first = take_lease(team.generator, reservation, 60)
    expect first.text_at("status") == "live" and first.int_at("ms_left") == 30_000
    expect conflict(take_lease(team.generator, reservation, 41)) == "reservation_full"
    expect take_lease(team.generator, second, 100).status() == 201

    wait(20s)
    expect take_lease(team.engineer, reservation, 40).status() == 201
    expect team.engineer.get("/leases?only_live=true").int_at("items.size") == 3

    wait(10s)
    expect lease_status(first.int_at("id")) == "expired"
    expect team.engineer.get("/leases?only_live=true").int_at("items.size") == 1
    expect team.engineer.get("/leases?reservation_id={second}").int_at("items.size") == 1
    expect conflict(take_lease(team.generator, reservation, 61)) == "reservation_full"
    expect take_lease(team.generator, reservation, 60).status() == 201
  })
}

test "of leases that are asked for together, only as many as fit are given" {
  with_server(() => {
    team = staffed_team("search")
    reservation = reserve_now(team, add_target("staging", 1000), 100)
    statuses = simulate(only: [], () => {
      tasks.map_index(4, _ => take_lease(team.generator, reservation, 50).status())
    })

    expect statuses.sorted() == [201, 201, 409, 409]
  })
}

test "a lease is only live during its reservation" {
  with_server(() => {
    team = staffed_team("search")
    id = book(team, add_target("staging", 1000), 100, hour(10), hour(10) + 10s).int_at("id")
    expect conflict(take_lease(team.generator, id, 1)) == "reservation_not_started"
    move_clock(1h)
    expect take_lease(team.generator, id, 1).text_at("expires_at") == "{hour(10) + 10s}"
    wait(10s)
    expect conflict(take_lease(team.generator, id, 1)) == "reservation_ended"
  })
}

test "setting the clock back revives no lease, and doesn't overload the target" {
  with_server(() => {
    (team, target) = (staffed_team("search"), add_target("staging", 1000))
    early = book(team, target, 900, hour(9), hour(10)).int_at("id")
    late = book(team, target, 900, hour(10), hour(11)).int_at("id")
    lapsed = take_lease(team.generator, early, 900).int_at("id")
    move_clock(1h)
    expect take_lease(team.generator, late, 900).status() == 201

    move_clock(-1h)
    expect lease_status(lapsed) == "expired"
    expect conflict(take_lease(team.generator, early, 100)) == "over_ceiling"
  })
}

test "setting the clock back revives no lease over a ceiling that has since been lowered" {
  with_server(() => {
    (team, target) = (staffed_team("search"), add_target("staging", 1000))
    reservation = book(team, target, 900, hour(9), hour(10)).int_at("id")
    lapsed = take_lease(team.generator, reservation, 900).int_at("id")
    move_clock(1h)
    expect helpers.set_ceiling(target, 100).status() == 200

    move_clock(-1h)
    expect conflict(renew(team.generator, lapsed)) == "lease_expired"
    expect conflict(take_lease(team.generator, reservation, 100)) == "over_ceiling"
  })
}

test "only a reservation's team can lease it" {
  with_server(() => {
    (search, ads) = (staffed_team("search"), staffed_team("ads"))
    reservation = reserve_now(search, add_target("staging", 1000), 100)
    expect take_lease(ads.generator, reservation, 1).status() == 404
    expect take_lease(admin(), reservation, 1).status() == 403

    id = take_lease(search.generator, reservation, 1).int_at("id")
    expect ads.engineer.get("/leases/{id}").status() == 404
    expect ads.engineer.get("/leases").int_at("items.size") == 0
    expect admin().get("/leases?target_id=1").int_at("items.size") == 1
    expect admin().get("/leases?target_id=2").int_at("items.size") == 0
  })
}

test "a renewal gives 30 more seconds, but only to a live lease" {
  with_server(() => {
    team = staffed_team("search")
    reservation = reserve_now(team, add_target("staging", 1000), 100)
    id = take_lease(team.generator, reservation, 100).int_at("id")
    for _ in 0..3 {
      wait(29s)
      expect renew(team.generator, id).int_at("ms_left") == 30_000
    }

    expect conflict(take_lease(team.generator, reservation, 1)) == "reservation_full"
    wait(30s)
    expect conflict(renew(team.generator, id)) == "lease_expired"
    expect release(team.generator, id).text_at("status") == "expired"
  })
}

test "a released lease frees its rate at once, and doesn't renew" {
  with_server(() => {
    team = staffed_team("search")
    reservation = reserve_now(team, add_target("staging", 1000), 100)
    id = take_lease(team.generator, reservation, 100).int_at("id")
    expect release(team.generator, id).text_at("status") == "released"
    expect release(team.generator, id).int_at("ms_left") == 0
    expect take_lease(team.generator, reservation, 100).status() == 201
    expect conflict(renew(team.generator, id)) == "lease_released"
  })
}

test "only its holder renews or releases a lease" {
  with_server(() => {
    (search, ads) = (staffed_team("search"), staffed_team("ads"))
    reservation = reserve_now(search, add_target("staging", 1000), 100)
    id = take_lease(search.generator, reservation, 100).int_at("id")
    for (client, status) in [(search.engineer, 403), (admin(), 403), (ads.generator, 404)] {
      expect renew(client, id).status() == status and release(client, id).status() == status
    }
  })
}

test "as a lease runs out, its rate goes to a renewal or to a new lease, and never both" {
  with_server(() => {
    team = staffed_team("search")
    reservation = reserve_now(team, add_target("staging", 1000), 100)
    lease = take_lease(team.generator, reservation, 100)
    wait(30s - each(10ms, 20ms, 30ms, 40ms))
    statuses = simulate(
      only: [],
      () => tasks.all(
        () => renew(team.generator, lease.int_at("id")).status(),
        () => take_lease(team.engineer, reservation, 100).status(),
      ),
    )
    expect [(200, 409), (409, 201), (409, 409)].has(statuses)
  })
}

test "a revoked lease holds its rate by itself, with no stop or cancellation to wait for" {
  with_server(() => {
    team = staffed_team("search")
    reservation = reserve_now(team, add_target("staging", 1000), 100)
    _ = take_lease(team.generator, reservation, 60)
    helpers.execute("update lease set status = 'revoked'")

    wait(29s)
    expect conflict(take_lease(team.generator, reservation, 41)) == "reservation_full"
    expect take_lease(team.generator, reservation, 40).status() == 201
    wait(1s)
    expect take_lease(team.generator, reservation, 60).status() == 201
  })
}
