// What the scenario tests share. They run the real server beside an empty database, on a simulated
// network and clock, which starts on 2027-03-01 just after 09:00 UTC.
import json
import keys { FakeKeys }
import sql
import time
import server/db { Schema }
import server/scenarios { Reply, TestClient, as_user, move_clock }
import server/test_db
import ../database
import ../main

const admin_token: Str = "the admin's token for tests"

// The test database accepts any client, so its password is empty.
pub fn server_keys() -> FakeKeys {
  FakeKeys.with_keys([("DATABASE_URL", "".bytes), ("ADMIN_TOKEN", admin_token.bytes)])
}

pub fn with_server(scene: fn()) { test_db.run(main.main, database.Migrations.steps, scene) }

pub fn with_token(name: Str, token: Str) -> TestClient {
  as_user(name).with_header("authorization", "Bearer {token}")
}

pub fn with_key(client: TestClient, key: Str) -> TestClient {
  client.with_header("idempotency-key", key)
}

pub fn admin() -> TestClient { with_token("admin", admin_token) }

// Returns the code of a reply that has to be a 409.
pub fn conflict(reply: Reply) -> Text {
  expect reply.status() == 409
  reply.text_at("code")
}

pub fn add_team(name: Str) -> Int {
  admin().post("/teams", json.object().put("name", name).finish()).int_at("id")
}

pub fn add_account(name: Str, role: Str, team_id: Int?) -> TestClient {
  var body = json.object().put("name", name).put("role", role)
  if team_id is some(id) { body = body.put("team_id", id) }
  id = admin().post("/accounts", body.finish()).int_at("id")
  with_token(name, admin().post("/accounts/{id}/token", "").text_at("token"))
}

pub data Team { id: Int, engineer: TestClient, generator: TestClient }

pub fn staffed_team(name: Str) -> Team {
  id = add_team(name)
  Team {
    id,
    engineer: add_account("{name}-engineer", "engineer", id),
    generator: add_account("{name}-generator", "generator", id),
  }
}

pub fn second_generator(team: Team) -> TestClient { add_account("h", "generator", team.id) }

pub fn add_target(name: Str, ceiling: Int) -> Int {
  body = json.object().put("name", name).put("ceiling", ceiling).finish()
  admin().post("/targets", body).int_at("id")
}

// Returns that hour of the day on which a scene starts.
pub fn hour(n: Int) -> Moment {
  midnight = time.parse("2027-03-01T00:00:00Z") else panic("it's a valid time")
  midnight + 1h * n
}

// From now on only `move_clock` changes the time, so a request can land on an exact instant.
pub fn stop_clock() { scenarios.main_host().set_clock_speed(0) }

pub fn at(offset: Duration) -> Moment { hour(10) + offset }

// The database's clock adds a few microseconds to the scene's, so the times that it gives are
// compared to the millisecond. src/changing.tests has the exact ties.
pub fn set_clock(offset: Duration) {
  move_clock(at(offset) - Moment.from_ms(time_at(status_of(1), "at").ms()))
}

pub fn time_at(reply: Reply, field: Str) -> Moment {
  time.parse(reply.text_at(field)) else panic("it isn't a time")
}

pub fn offset_at(reply: Reply, field: Str) -> Duration {
  Moment.from_ms(time_at(reply, field).ms()) - at(0s)
}

pub fn book(team: Team, target_id: Int, rate: Int, from: Moment, until: Moment) -> Reply {
  body = json.object().put("target_id", target_id).put("rate", rate)
  team.engineer.post("/reservations", body.put("starts_at", from).put("ends_at", until).finish())
}

// Writes to the scene's database, as another program might.
pub fn execute(statement: Sql) {
  with db.Pool = db.new_pool(), db.Db = test_db.of_scene() {
    _ = db.execute(db.unchecked(copy statement))
  }
}

pub fn set_ceiling(target_id: Int, ceiling: Int) -> Reply {
  admin().put("/targets/{target_id}/ceiling", json.object().put("ceiling", ceiling).finish())
}

// Returns the id of a reservation that runs from now until noon.
pub fn reserve_now(team: Team, target_id: Int, rate: Int) -> Int {
  book(team, target_id, rate, hour(9), hour(12)).int_at("id")
}

// Returns team A, which has reservation 1 on target 1, whose ceiling is 1,000. The clock stands at
// 0 s. Add anyone else in the scene that needs them, since a longer scene gets fewer simulated
// faults.
pub fn set_up_with_stopped_clock(
  rate: Int = 600,
  from: Duration = 0s,
  until: Duration = 1h,
) -> Team {
  (a, _) = (staffed_team("a"), add_target("staging", 1000))
  stop_clock()
  set_clock(0s)
  expect book(a, 1, rate, at(from), at(until)).int_at("id") == 1
  a
}

// The same, but the clock runs, and the reservation is from now until noon.
pub fn set_up_with_running_clock(rate: Int = 600) -> Team {
  a = staffed_team("a")
  expect reserve_now(a, add_target("staging", 1000), rate) == 1
  a
}

pub fn take_lease(client: TestClient, reservation_id: Int, rate: Int) -> Reply {
  body = json.object().put("reservation_id", reservation_id).put("rate", rate)
  client.post("/leases", body.finish())
}

pub fn first_lease() -> Reply { admin().get("/leases/1") }

pub fn lease_status(id: Int) -> Text { admin().get("/leases/{id}").text_at("status") }

// With no rate and no number, it's sent with no body.
pub fn renew(client: TestClient, lease_id: Int, rate: Int? = none, sequence: Int? = none) -> Reply {
  var body = json.object()
  if rate is some(number) { body = body.put("rate", number) }
  if sequence is some(number) { body = body.put("sequence", number) }
  client.post(
    "/leases/{lease_id}/renew",
    if rate is none and sequence is none { "" } else { body.finish() },
  )
}

pub fn release(client: TestClient, lease_id: Int) -> Reply {
  client.post("/leases/{lease_id}/release", "")
}

pub fn status_of(target_id: Int) -> Reply { admin().get("/targets/{target_id}/status") }

// Returns a status's rates that are leased, draining and unleased.
pub fn rates(status: Reply) -> (Int, Int, Int) {
  (status.int_at("leased_rate"), status.int_at("draining_rate"), status.int_at("unleased_rate"))
}

pub fn order_stop(target_id: Int) -> Reply { admin().post("/targets/{target_id}/stops", "") }

pub fn lift(stop_id: Int) -> Reply { admin().post("/stops/{stop_id}/lift", "") }

pub fn cancel(client: TestClient, reservation_id: Int) -> Reply {
  client.post("/reservations/{reservation_id}/cancel", "")
}

pub fn change(
  client: TestClient,
  reservation_id: Int,
  rate: Int? = none,
  from: Moment? = none,
  until: Moment? = none,
  revoke: Bool = false,
) -> Reply {
  var body = json.object()
  if rate is some(number) { body = body.put("rate", number) }
  if from is some(moment) { body = body.put("starts_at", moment) }
  if until is some(moment) { body = body.put("ends_at", moment) }
  if revoke { body = body.put("revoke", true) }
  client.post("/reservations/{reservation_id}/change", body.finish())
}

// Each way that a lease can end, and the code that its holder then gets.
pub table LeaseEnding | code: Str {
  lapse               | "lease_expired"
  release             | "lease_released"
  stop                | "lease_revoked"
  cancellation        | "lease_revoked"
  change              | "lease_revoked"
}

// The team's generator has lease 1, of more than 200, on reservation 1 and target 1.
pub fn end_first_lease(team: Team, ending: LeaseEnding) {
  match ending {
    :lapse => move_clock(30s)
    :release => _ = release(team.generator, 1)
    :stop => _ = order_stop(1)
    :cancellation => _ = cancel(team.engineer, 1)
    :change => _ = change(team.engineer, 1, rate: 200, revoke: true)
  }
}
