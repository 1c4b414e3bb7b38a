// A target's writes take turns, so a fleet of generators can ask for more than it can be given.
import keys
import tasks
import server/scenarios { Call, TestClient, wait }
import server/test_db
import ./helpers {
  Team, add_account, add_target, admin, order_stop, reserve_now, staffed_team, take_lease,
  with_server,
}

with scenarios
with Keys, keys.KeyChecks = helpers.server_keys()

fn add_fleet(team: Team, role: Str) -> List<TestClient> {
  List.filled_by(100, n => add_account("{role} {n}", role, team.id))
}

test "a stop doesn't wait for a whole fleet of generators that each have an account" {
  with_server(() => {
    (team, target) = (staffed_team("search"), add_target("staging", 1000))
    reservation = reserve_now(team, target, 999)
    fleet = add_fleet(team, "generator")
    (_, stop) = tasks.all(
      () => tasks.map(fleet, generator => take_lease(generator, reservation, 1)),
      () => {
        wait(100ms)
        order_stop(target)
      },
    )

    expect stop.int_at("revoked_leases") < 40
  })
}

test "however many accounts a team has, they don't go ahead of everyone else" {
  set_time_limit(120s)
  with_server(() => {
    (search, ads) = (staffed_team("search"), staffed_team("ads"))
    (busy, idle) = (add_target("busy", 1000), add_target("idle", 1000))
    (flooded, spare) = (reserve_now(search, busy, 900), reserve_now(search, busy, 1))
    held = [busy, idle].map(target => {
      take_lease(ads.generator, reserve_now(ads, target, 1), 1).int_at("id")
    })

    role = each("generator", "engineer")
    fleet = add_fleet(search, role)
    var calls: List<Call> = [
      admin().new_request("POST", "/targets/{add_target("other", 1000)}/stops", ""),
      admin().new_request("GET", "/targets/{busy}/status", ""),
      ads.generator.new_request("POST", "/leases/{held[0]}/renew", ""),
      ads.generator.new_request("POST", "/leases/{held[1]}/renew", ""),
    ]

    // A team's engineers have to be able to call off its generators.
    if role == "generator" {
      calls.push(search.engineer.new_request("POST", "/reservations/{spare}/cancel", ""))
    }

    (taken, _) = tasks.all(
      () => tasks.map(fleet, client => take_lease(client, flooded, 1).status()),
      () => tasks.map(calls, call => {
        wait(100ms)
        expect call.send().status() < 300
        expect test_db.rows("select id from lease").size < 40
      }),
    )

    expect taken.all(status => status == 201)
  })
}
