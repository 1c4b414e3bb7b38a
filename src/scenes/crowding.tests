// A target's writes take turns, so a fleet of generators can ask for more than it can be given.
import keys
import tasks
import server/scenarios { wait }
import ./helpers {
  add_account, add_target, order_stop, reserve_now, staffed_team, take_lease, with_server,
}

with scenarios
with Keys, keys.KeyChecks = helpers.server_keys()

test "a stop doesn't wait for a whole fleet of generators that each have an account" {
  with_server(() => {
    (team, target) = (staffed_team("search"), add_target("staging", 1000))
    reservation = reserve_now(team, target, 999)
    fleet = List.filled_by(100, n => add_account("generator {n}", "generator", team.id))
    (_, stop) = tasks.all(
      () => tasks.map(fleet, generator => take_lease(generator, reservation, 1)),
      () => {
        wait(100ms)
        order_stop(target)
      },
    )

    expect stop.int_at("revoked_leases") < 40
  })
}
