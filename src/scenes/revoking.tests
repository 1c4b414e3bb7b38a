// Once a token's end has been answered, it does nothing more, wherever its requests had got to.
import keys
import tasks
import server/scenarios { Reply, TestClient, fill_in_path, served_routes, wait }
import server/test_db
import ./helpers { add_account, add_target, add_team, admin, book, hour, staffed_team, with_server }

with scenarios
with Keys, keys.KeyChecks = helpers.server_keys()

type Ending = revoked | replaced

fn end_token(account_id: Int, ending: Ending) -> Reply {
  match ending {
    :revoked => admin().delete("/accounts/{account_id}/token")
    :replaced => admin().post("/accounts/{account_id}/token", "")
  }
}

test "whatever the account, its token has ended just when the reply says so" {
  with_server(() => {
    (team, olga) = (staffed_team("search"), add_account("olga", "operator", none))
    clients = [admin(), team.engineer, team.generator, olga]
    expect admin().get("/accounts").int_at("items.size") == clients.size

    index = each(0..4)
    has_ended = end_token(index + 1, each(Ending.all)).status() < 300
    for other, client in clients {
      expect client.get("/targets").status() == if has_ended and other == index { 401 } else { 200 }
    }
  })
}

// Calls each route but the public one, including any that's added later. None can succeed in
// changing anything, since there's no row 9 and no field `slow`.
fn call_every_route(client: TestClient) -> List<(Text, Int)> {
  routes = served_routes().filter(((_, pattern)) => pattern != "/healthz")
  tasks.map(routes, ((method, pattern)) => {
    reply = client.call(method, fill_in_path(pattern, ["9"])[0], `{"slow":true}`)
    ("{method} {pattern}", reply.status())
  })
}

test "no route serves a request whose token ended while its body was on the way" {
  with_server(() => {
    (role, ending) = (each("operator", "engineer", "generator"), each(Ending.all))
    team_id: Int? = if role == "operator" { none } else { add_team("search") }
    client = add_account("slow", role, team_id)
    usual = call_every_route(client)
    expect usual.has(("GET /targets", 200))

    (late, _) = tasks.all(
      () => call_every_route(client.with_slow_body(2s)),
      () => {
        wait(500ms)
        end_token(2, ending)
      },
    )

    // A route that refuses this role anyway is tried with another.
    for index, (route, status) in usual {
      if status != 403 { expect late[index] == (route, 401) }
    }
  })
}

test "writes that were waiting for their target aren't saved after their token has ended" {
  with_server(() => {
    (team, target) = (staffed_team("search"), add_target("staging", 1000))
    (_, saved_by_then) = tasks.all(
      () => tasks.map_index(20, _ => book(team, target, 1, hour(10), hour(11))),
      () => {
        while test_db.rows("select id from reservation").is_empty() { wait(1ms) }
        expect end_token(2, each(Ending.all)).status() < 300
        test_db.rows("select id from reservation")
      },
    )

    expect test_db.rows("select id from reservation") == saved_by_then
  })
}

test "an operator who replaces their token just as it's revoked is left with none" {
  with_server(() => {
    olga = add_account("olga", "operator", none)
    delay = each(0ms, 5ms, 10ms)
    (_, revoked) = simulate(
      only: [],
      () => tasks.all(
        () => {
          wait(delay)
          olga.post("/accounts/2/token", "")
        },
        () => end_token(2, :revoked),
      ),
    )

    expect revoked.status() == 204
    expect test_db.rows("select id from account where token_hash is not null").is_empty()
  })
}

test "of two operators who revoke each other together, only one succeeds" {
  with_server(() => {
    (olga, omar) = (add_account("olga", "operator", none), add_account("omar", "operator", none))
    statuses = simulate(
      only: [],
      () => tasks.all(
        () => olga.delete("/accounts/3/token").status(),
        () => omar.delete("/accounts/2/token").status(),
      ),
    )

    expect statuses == (204, 401) or statuses == (401, 204)
  })
}

test "a lease keeps its rate, its number and its key when its holder's token is replaced" {
  with_server(() => {
    team = staffed_team("search")
    reservation = helpers.reserve_now(team, add_target("staging", 1000), 600)
    taken = helpers.take_lease(helpers.with_key(team.generator, "k"), reservation, 300)
    id = taken.int_at("id")
    expect helpers.renew(team.generator, id, rate: 200, sequence: 5).status() == 200

    token = end_token(taken.int_at("holder_id"), :replaced).text_at("token")
    replaced = helpers.with_token("replaced", token)
    expect helpers.renew(team.generator, id, sequence: 6).status() == 401
    expect helpers.conflict(helpers.renew(replaced, id, sequence: 4)) == "stale_renewal"
    renewed = helpers.renew(replaced, id, sequence: 6)
    expect renewed.status() == 200 and renewed.int_at("rate") == 200

    again = helpers.take_lease(helpers.with_key(replaced, "k"), reservation, 300)
    expect again.status() == 201 and again.int_at("id") == id
    expect again.int_at("rate") == 200 and again.int_at("sequence") == 6
  })
}
