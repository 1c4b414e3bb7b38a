import keys
import tasks
import server/scenarios { count_writes_containing, wait }
import ./helpers { add_account, add_team, admin, conflict, staffed_team, with_server, with_token }

with scenarios
with Keys, keys.KeyChecks = helpers.server_keys()

test "a token stops working once it's replaced or revoked, and is never stored" {
  with_server(() => {
    olga = add_account("olga", "operator", none)
    expect olga.get("/accounts").text_at("items.1.name") == "olga"

    token = admin().post("/accounts/2/token", "").text_at("token")
    expect olga.get("/accounts").status() == 401
    expect with_token("olga", token).get("/accounts").status() == 200
    expect count_writes_containing(token) == 0

    expect admin().delete("/accounts/2/token").status() == 204
    expect with_token("olga", token).get("/accounts").status() == 401
    expect admin().post("/accounts/9/token", "").status() == 404
  })
}

test "a revoked operator can't get a new token from a request that it had begun" {
  with_server(() => {
    olga = add_account("olga", "operator", none)
    (renewed, revoked) = tasks.all(
      () => olga.with_slow_body(2s).post("/accounts/2/token", `{"slow":true}`),
      () => {
        wait(500ms)
        admin().delete("/accounts/2/token")
      },
    )

    expect revoked.status() == 204 and renewed.status() == 401
  })
}

test "the admin's token is a setting, so revoking or replacing it is refused" {
  with_server(() => {
    expect conflict(admin().delete("/accounts/1/token")) == "token_is_setting"
    expect conflict(admin().post("/accounts/1/token", "")) == "token_is_setting"
  })
}

test "only operators manage teams and accounts" {
  with_server(() => {
    team = staffed_team("search")
    for member in [team.engineer, team.generator] {
      expect member.post("/teams", `{"name":"mine"}`).status() == 403
      expect member.post("/accounts", `{"name":"me","role":"operator"}`).status() == 403
      expect member.post("/accounts/1/token", "").status() == 403
    }
  })
}

test "everyone but an operator is in a team" {
  with_server(() => {
    expect add_team("search") == 1
    expect admin().post("/accounts", `{"name":"a","role":"engineer"}`).status() == 400
    expect admin().post("/accounts", `{"name":"a","role":"operator","team_id":1}`).status() == 400
    expect admin().post("/accounts", `{"name":"a","role":"engineer","team_id":2}`).status() == 404
  })
}

test "an account's name has up to 100 characters, and needn't be unique" {
  with_server(() => {
    body = `{"name":"NAME","role":"operator"}`
    for (length, status) in [(100, 201), (100, 201), (101, 400)] {
      expect admin().post("/accounts", body.replace("NAME", "é".repeat(length))).status() == status
    }
  })
}
