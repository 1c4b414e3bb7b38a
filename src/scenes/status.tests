import keys
import server/scenarios { wait }
import ./helpers {
  add_target, admin, book, hour, order_stop, release, reserve_now, staffed_team, take_lease,
  with_server,
}

with scenarios
with Keys, keys.KeyChecks = helpers.server_keys()

test "an operator sees which teams hold live leases, and how much capacity remains" {
  with_server(() => {
    (search, ads) = (staffed_team("search"), staffed_team("ads"))
    (target, other) = (add_target("staging", 1000), add_target("other", 1000))
    (searching, advertising) = (reserve_now(search, target, 300), reserve_now(ads, target, 200))
    _ = book(ads, target, 400, hour(10), hour(11))
    _ = take_lease(ads.generator, advertising, 50)
    wait(20s)
    for rate in [100, 20] { _ = take_lease(search.generator, searching, rate) }
    _ = release(search.generator, take_lease(search.generator, searching, 7).int_at("id"))
    _ = take_lease(ads.generator, reserve_now(ads, other, 9), 9)

    path = "/targets/{target}/status"
    busy = admin().get(path)
    expect busy.int_at("reserved_rate") == 500 and busy.int_at("reservable_rate") == 499
    expect busy.int_at("leased_rate") == 170 and busy.int_at("unleased_rate") == 829
    expect busy.json_at("teams.0") == `{"team_id":1,"name":"search","leases":2,"rate":120}`
    expect busy.json_at("teams.1") == `{"team_id":2,"name":"ads","leases":1,"rate":50}`
    expect busy.json_at("stops") == "[]"

    wait(10s)
    expect admin().get(path).int_at("teams.size") == 1

    stop = order_stop(target).int_at("id")
    stopped = admin().get(path)
    expect stopped.json_at("stops") == "[{stop}]" and stopped.json_at("teams") == "[]"
    expect stopped.int_at("reserved_rate") == 500 and stopped.int_at("leased_rate") == 0

    expect search.engineer.get(path).status() == 403
    expect admin().get("/targets/9/status").status() == 404
  })
}
