import keys
import tasks
import server/scenarios { wait }
import ./helpers { add_target, admin, book, conflict, hour, staffed_team, with_server }

with scenarios
with Keys, keys.KeyChecks = helpers.server_keys()

test "all teams' reservations on a target total less than its ceiling" {
  with_server(() => {
    (search, ads) = (staffed_team("search"), staffed_team("ads"))
    (staging, other) = (add_target("staging", 1000), add_target("other", 1000))
    expect book(search, staging, 600, hour(10), hour(12)).status() == 201
    expect conflict(book(ads, staging, 400, hour(11), hour(13))) == "over_ceiling"
    expect conflict(book(ads, staging, 400, hour(12) - 1us, hour(13))) == "over_ceiling"
    expect conflict(book(ads, staging, 400, hour(9), hour(10) + 1us)) == "over_ceiling"
    expect book(ads, staging, 399, hour(11), hour(12)).status() == 201

    expect book(ads, staging, 999, hour(12), hour(13)).status() == 201
    expect book(ads, other, 999, hour(10), hour(12)).status() == 201
    expect book(ads, 9, 1, hour(10), hour(12)).status() == 404
  })
}

test "of bookings that arrive together, only as many as fit are taken" {
  with_server(() => {
    (teams, target) = ([staffed_team("search"), staffed_team("ads")], add_target("staging", 1000))
    statuses = simulate(only: [], () => {
      tasks.map_index(4, i => book(teams[i % 2], target, 400, hour(10 + i), hour(15)).status())
    })

    expect statuses.sorted() == [201, 201, 409, 409]
  })
}

test "a retry doesn't book twice, even if a reply is lost" {
  with_server(() => {
    var team = staffed_team("search")
    team.engineer = team.engineer.with_header("idempotency-key", "k")
    target = add_target("staging", 1000)
    _ = simulate(only: [:lost_reply], () => book(team, target, 100, hour(10), hour(11)))
    expect book(team, target, 100, hour(10), hour(11)).status() == 201
    expect admin().get("/reservations").int_at("items.size") == 1
  })
}

test "a reservation can't begin in the past, and may run to the end of time" {
  with_server(() => {
    (team, target) = (staffed_team("search"), add_target("staging", 1000))
    wait(5m)
    expect book(team, target, 1, hour(8), hour(10)).is_time_near("starts_at", 0s)
    expect book(team, target, 1, hour(8), hour(9)).status() == 400
    expect book(team, target, 1, hour(11), hour(11)).status() == 400
    expect book(team, target, 1, hour(12), hour(11)).status() == 400
    expect book(team, target, 0, hour(10), hour(11)).status() == 400

    last = "9999-12-31T23:59:59.999999Z"
    body = `{"target_id":1,"rate":1,"ends_at":"END"}`
    expect team.engineer.post("/reservations", body.replace("END", last)).text_at("ends_at") == last
    past_last = body.replace("END", "9999-12-31T23:59:59-05:00")
    expect team.engineer.post("/reservations", past_last).status() == 400
  })
}

test "only engineers book, and a team sees only its own reservations" {
  with_server(() => {
    (search, ads, target) = (staffed_team("search"), staffed_team("ads"), add_target("staging", 9))
    id = book(search, target, 1, hour(10), hour(11)).int_at("id")
    expect search.generator.get("/reservations/{id}").int_at("team_id") == search.id
    expect ads.engineer.get("/reservations/{id}").status() == 404
    expect ads.engineer.get("/reservations").int_at("items.size") == 0
    expect admin().get("/reservations?target_id={target}").int_at("items.size") == 1
    expect admin().get("/reservations?target_id=9").int_at("items.size") == 0
    expect admin().get("/reservations?ends_after={hour(10)}").int_at("items.size") == 1
    expect admin().get("/reservations?ends_after={hour(11)}").int_at("items.size") == 0

    body = `{"target_id":1,"rate":1,"ends_at":"2028-01-01T00:00:00Z"}`
    expect search.generator.post("/reservations", body).status() == 403
    expect admin().post("/reservations", body).status() == 403
  })
}

test "a team has at most 1,000 unfinished reservations on a target" {
  with_server(() => {
    (search, ads) = (staffed_team("search"), staffed_team("ads"))
    target = add_target("staging", 5000)
    helpers.execute("""
      insert into reservation (target_id, team_id, rate, starts_at, ends_at)
      select 1, 1, 1, now() + n * interval '1h', now() + (n + 1) * interval '1h'
      from generate_series(-5, 998) n
      """)
    expect book(search, target, 1, hour(10), hour(11)).status() == 201
    expect conflict(book(search, target, 1, hour(10), hour(11))) == "over_quota"
    expect book(ads, target, 1, hour(10), hour(11)).status() == 201
    expect helpers.change(search.engineer, 500, rate: 2).status() == 200

    _ = helpers.cancel(search.engineer, 500)
    expect book(search, target, 1, hour(10), hour(11)).status() == 201
  })
}

test "every reply shows a hold while it's in force, and nulls otherwise" {
  with_server(() => {
    team = staffed_team("search")
    booked = book(team, add_target("staging", 1000), 600, hour(9), hour(12))
    no_hold = `"held_rate":null,"held_until":null`
    expect booked.body.contains(no_hold)

    helpers.execute("update reservation set rate = 100, held_rate = 600, held_until = {hour(10)}")
    paths = ["/reservations", "/reservations/1"]
    for path in paths {
      expect admin()
        .get(path).body
        .contains(`"held_rate":600,"held_until":"2027-03-01T10:00:00.000Z"`)
    }

    scenarios.move_clock(1h)
    for path in paths { expect admin().get(path).body.contains(no_hold) }
    for _ in 0..2 {
      expect helpers.cancel(team.engineer, 1).body.contains(no_hold)
    }
  })
}

test "a booking with an unknown field is refused, and so is a huge one, after the caller's role" {
  with_server(() => {
    (team, _) = (staffed_team("search"), add_target("staging", 1000))
    booking = `{"target_id":1,"rate":1,"ends_at":"2098-01-01T00:00:00Z"}`
    misspelled = team.engineer.post(
      "/reservations",
      booking.replace("}", `,"start_at":"2097-01-01T00:00:00Z"}`),
    )
    expect misspelled.status() == 400
    expect misspelled.text_at("code") == "unknown_name"
      and misspelled.text_at("field") == "start_at"

    huge = booking.pad_end(70_000)
    expect team.engineer.post("/reservations", huge).status() == 413
    expect team.generator.post("/reservations", huge).status() == 403
  })
}
