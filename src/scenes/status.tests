import keys
import tasks
import server/scenarios { Reply, move_clock, wait }
import ./helpers {
  add_target, admin, book, cancel, hour, order_stop, rates, release, reserve_now, staffed_team,
  status_of, stop_clock, take_lease, with_server,
}

with scenarios
with Keys, keys.KeyChecks = helpers.server_keys()

test "an operator sees which teams hold live leases, and how much capacity remains" {
  with_server(() => {
    (search, ads) = (staffed_team("search"), staffed_team("ads"))
    (target, other) = (add_target("staging", 1000), add_target("other", 1000))
    (searching, advertising) = (reserve_now(search, target, 300), reserve_now(ads, target, 200))
    _ = book(ads, target, 400, hour(10), hour(11))
    _ = take_lease(ads.generator, advertising, 50)
    wait(20s)
    for rate in [100, 20] { _ = take_lease(search.generator, searching, rate) }
    _ = release(search.generator, take_lease(search.generator, searching, 7).int_at("id"))
    _ = take_lease(ads.generator, reserve_now(ads, other, 9), 9)

    path = "/targets/{target}/status"
    busy = admin().get(path)
    expect busy.int_at("reserved_rate") == 500 and busy.int_at("reservable_rate") == 499
    expect busy.int_at("leased_rate") == 170 and busy.int_at("unleased_rate") == 829
    expect busy.json_at("teams.0") == `{"team_id":1,"name":"search","leases":2,"rate":120}`
    expect busy.json_at("teams.1") == `{"team_id":2,"name":"ads","leases":1,"rate":50}`
    expect busy.json_at("stops") == "[]"

    wait(10s)
    expect admin().get(path).int_at("teams.size") == 1

    stop = order_stop(target).int_at("id")
    stopped = admin().get(path)
    expect stopped.json_at("stops") == "[{stop}]" and stopped.json_at("teams") == "[]"
    expect stopped.int_at("reserved_rate") == 500 and stopped.int_at("leased_rate") == 0

    expect search.engineer.get(path).status() == 403
    expect admin().get("/targets/9/status").status() == 404
  })
}

test "a stop's revoked lease is draining until the instant that it would have run out" {
  with_server(() => {
    stop_clock()
    (team, target) = (staffed_team("search"), add_target("staging", 1000))
    lease = take_lease(team.generator, reserve_now(team, target, 900), 900).int_at("id")
    busy = status_of(target)
    move_clock(10s)
    _ = order_stop(target)

    stopped = status_of(target)
    expect stopped.int_at("unleased_rate") == 99
    expect rates(busy) == (900, 0, 99) and busy.json_at("draining_teams") == "[]"
    expect rates(stopped) == (0, 900, 99) and stopped.json_at("teams") == "[]"
    expect stopped.json_at("draining_teams")
      == `[{"team_id":1,"name":"search","leases":1,"rate":900}]`

    expect release(team.generator, lease).status() == 200
    expect status_of(target).body == stopped.body

    move_clock(20s - 1ms)
    expect rates(status_of(target)) == (0, 900, 99)
    move_clock(1ms)
    quiet = status_of(target)
    expect rates(quiet) == (0, 0, 999) and quiet.json_at("draining_teams") == "[]"
  })
}

test "a canceled reservation's leases are draining, beside its team's live ones" {
  with_server(() => {
    (search, ads) = (staffed_team("search"), staffed_team("ads"))
    target = add_target("staging", 1000)
    (first, second) = (reserve_now(search, target, 300), reserve_now(search, target, 200))
    advertising = reserve_now(ads, target, 400)
    for rate in [100, 150] { _ = take_lease(search.generator, first, rate) }
    _ = take_lease(search.generator, second, 80)
    _ = take_lease(ads.generator, advertising, 250)
    _ = release(ads.generator, take_lease(ads.generator, advertising, 40).int_at("id"))
    _ = cancel(search.engineer, first)

    status = status_of(target)
    expect status.int_at("unleased_rate") == 419
    expect status.int_at("leased_rate") == 330 and status.int_at("draining_rate") == 250
    expect status.int_at("reserved_rate") == 900 and status.int_at("reservable_rate") == 99
    expect status.int_at("teams.size") == 2
    expect status.json_at("teams.0") == `{"team_id":1,"name":"search","leases":1,"rate":80}`
    expect status.json_at("teams.1") == `{"team_id":2,"name":"ads","leases":1,"rate":250}`
    expect status.json_at("draining_teams")
      == `[{"team_id":1,"name":"search","leases":2,"rate":250}]`

    _ = order_stop(target)
    stopped = status_of(target)
    expect rates(stopped) == (0, 580, 419)
    expect stopped.json_at("draining_teams.0")
      == `{"team_id":1,"name":"search","leases":3,"rate":330}`
    expect stopped.json_at("draining_teams.1") == status.json_at("teams.1")
  })
}

test "a status that's read as a stop or a cancellation arrives counts each lease once" {
  with_server(() => {
    (team, target) = (staffed_team("search"), add_target("staging", 1000))
    reservation = reserve_now(team, target, 900)
    for rate in [500, 400] { _ = take_lease(team.generator, reservation, rate) }
    is_stop = each(true, false)

    // The reads begin closer together than any two statements of one request.
    (seen, _) = tasks.all(
      () => tasks.map_index(100, index => {
        wait(4ms * index)
        status_of(target)
      }),
      () => if is_stop { order_stop(target) } else { cancel(team.engineer, reservation) },
    )

    for status in seen { expect status.int_at("unleased_rate") == 99 }
    expect Set.of(seen.map(status => rates(status))) == Set.of([(900, 0, 99), (0, 900, 99)])
  })
}
