import keys
import server/scenarios { anonymous }
import ./helpers { add_team, admin, conflict, with_server, with_token }

with scenarios
with Keys, keys.KeyChecks = helpers.server_keys()

test "a team's name is unique and printable" {
  with_server(() => {
    _ = add_team("search")
    expect conflict(admin().post("/teams", `{"name":"search"}`)) == "name_taken"
    expect admin().post("/teams", `{"name":""}`).status() == 400
    expect admin().post("/teams", `{"name":"a\u0000b"}`).status() == 400
    expect admin().get("/teams").json_at("items") == `[{"id":1,"name":"search"}]`
  })
}

test "a caller needs a token that was issued" {
  with_server(() => {
    expect anonymous().post("/teams", `{"name":"search"}`).status() == 401
    expect with_token("eve", "a guess at the token").post("/teams", `{"name":"x"}`).status() == 401
  })
}
