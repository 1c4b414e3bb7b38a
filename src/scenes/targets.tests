import keys
import server/scenarios
import ./helpers { add_target, admin, conflict, staffed_team, with_server }

with scenarios
with Keys, keys.KeyChecks = helpers.server_keys()

test "operators add targets, and everyone sees them" {
  with_server(() => {
    (team, id) = (staffed_team("search"), add_target("staging", 1000))
    expect team.generator.get("/targets/{id}").int_at("ceiling") == 1000
    expect team.engineer.get("/targets").text_at("items.0.name") == "staging"
    expect team.engineer.get("/targets/9").status() == 404

    expect team.engineer.post("/targets", `{"name":"mine","ceiling":5}`).status() == 403
    expect conflict(admin().post("/targets", `{"name":"staging","ceiling":5}`)) == "name_taken"
    expect admin().post("/targets", `{"name":"a","ceiling":0}`).status() == 400
    expect admin().post("/targets", `{"name":"a","ceiling":1000000001}`).status() == 400
  })
}
