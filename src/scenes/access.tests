// These find each route by themselves, including any that's added later.
import keys
import sql
import server/access_test { Customer }
import server/request_search
import server/scenarios
import server/test_db
import ../database
import ../main
import ./helpers {
  add_target, admin, book, cancel, hour, lift, order_stop, release, renew, reserve_now, set_ceiling,
  staffed_team, take_lease,
}

with scenarios
with Keys, keys.KeyChecks = helpers.server_keys()

// These tests know whose an id is by its number, so they'd take one team's lease 4 for the other's
// reservation 4.
const separate_ids: Sql = """
  select setval('team_id_seq', 11000), setval('account_id_seq', 12000),
    setval('target_id_seq', 13000), setval('reservation_id_seq', 14000),
    setval('lease_id_seq', 15000), setval('emergency_stop_id_seq', 16000)
  """

fn with_server(scene: fn()) {
  test_db.run(main.main, database.Migrations.steps, inserts: [separate_ids], scene)
}

fn set_up_team(name: Str) -> Customer {
  (team, target) = (staffed_team(name), add_target(name, 9))
  for _ in 0..2 { _ = lift(order_stop(target).int_at("id")) }
  _ = set_ceiling(target, 10)
  _ = team.engineer.get("/targets/{target}/capacity?ends_at={hour(24)}")
  _ = cancel(team.engineer, book(team, target, 2, hour(13), hour(14)).int_at("id"))
  later = book(team, target, 2, hour(13), hour(14)).int_at("id")
  _ = helpers.change(team.engineer, later, rate: 3, from: hour(14), until: hour(15), revoke: true)

  reservation = reserve_now(team, target, 6)
  for client in [team.engineer, team.generator] {
    _ = release(client, take_lease(client, reservation, 1).int_at("id"))
    lease = take_lease(client, reservation, 1).int_at("id")
    _ = renew(client, lease)
    _ = helpers.renew(client, lease, rate: 2)
  }

  // The test can't make up a page's cursor, or an account that has no team.
  _ = add_target("{name} spare", 9)
  for path in ["/targets", "/targets/{target}/stops", "/reservations", "/leases"] {
    _ = team.engineer.get("{path}?after={team.engineer.get("{path}?limit=1").text_at("next")}")
  }

  _ = helpers.add_account("{name}-operator", "operator", none)

  members = [team.engineer, team.generator]
  Customer {
    people: members,
    staff: [admin()],
    staff_only: ["/teams", "/accounts/*", "POST PUT /targets/*", "/targets/:id/status", "/stops/*"],
    refused: [(team.generator, "POST /reservations/*")],
    never_changes: [
      (members, "select * from target"),
      (members, "select * from emergency_stop"),
      (members, "select id, role, team_id, token_hash::text from account"),
    ],
  }
}

test "each route keeps teams apart" {
  set_time_limit(5m)
  access_test.run(with_server, set_up_team, read_rows: test_db.rows, except: [
    :shared("GET /targets"),
    :shared("GET /targets/:id"),
    :shared("GET /targets/:id/capacity"),
    :shared("GET /targets/:id/stops"),
    :shared_input("POST /reservations", "target_id"),
  ])
}

// A request that got past a handler's checks would break one of the database's rules.
test "no request breaks a rule or gets a 500" (seed: request_search.Seed) {
  set_time_limit(5m)
  request_search.run(with_server, seed, set_up_team, requests: 300)
}
