// Each scene is played twice, with a different secret, and another team has to be sent the same.
// What it may know is how much of a target is reserved, and how many leases there have been.
import keys
import server/scenarios
import server/two_worlds
import ./helpers { add_target, book, hour, reserve_now, staffed_team, take_lease, with_server }

with scenarios
with Keys, keys.KeyChecks = helpers.server_keys()

test "a team can't tell which other team has a reservation" {
  set_time_limit(5m)
  two_worlds.run(with_server, worlds => {
    (search, ads, outsider) = (staffed_team("search"), staffed_team("ads"), staffed_team("maps"))
    target = add_target("staging", 1000)
    _ = worlds.secretly_either(
      owner: search.engineer,
      outsiders: [outsider.engineer, outsider.generator],
      () => book(search, target, 900, hour(9), hour(12)),
      () => book(ads, target, 900, hour(9), hour(12)),
    )

    expect book(outsider, target, 100, hour(9), hour(12)).status() == 409
    worlds.also_get(["/targets/{target}/capacity?ends_at={hour(24)}"])
  })
}

test "a team can't tell how much another has leased" {
  set_time_limit(5m)
  two_worlds.run(with_server, worlds => {
    (search, outsider) = (staffed_team("search"), staffed_team("maps"))
    target = add_target("staging", 1000)
    (theirs, own) = (reserve_now(search, target, 900), reserve_now(outsider, target, 99))
    _ = worlds.secretly_either(
      owner: search.engineer,
      outsiders: [outsider.engineer, outsider.generator],
      () => take_lease(search.generator, theirs, 900),
      () => take_lease(search.generator, theirs, 100),
    )

    expect take_lease(outsider.generator, theirs, 1).status() == 404
    expect take_lease(outsider.generator, own, 100).status() == 409
    expect take_lease(outsider.generator, own, 99).status() == 201
    worlds.also_get(["/leases?only_live=true", "/leases?reservation_id={theirs}"])
  })
}
