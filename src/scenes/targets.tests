import keys
import tasks
import server/scenarios { move_clock }
import ./helpers { add_target, admin, book, conflict, hour, set_ceiling, staffed_team, with_server }

with scenarios
with Keys, keys.KeyChecks = helpers.server_keys()

test "operators add targets, and everyone sees them" {
  with_server(() => {
    (team, id) = (staffed_team("search"), add_target("staging", 1000))
    expect team.generator.get("/targets/{id}").int_at("ceiling") == 1000
    expect team.engineer.get("/targets").text_at("items.0.name") == "staging"
    expect team.engineer.get("/targets/9").status() == 404

    expect team.engineer.post("/targets", `{"name":"mine","ceiling":5}`).status() == 403
    expect conflict(admin().post("/targets", `{"name":"staging","ceiling":5}`)) == "name_taken"
    expect admin().post("/targets", `{"name":"a","ceiling":0}`).status() == 400
    expect admin().post("/targets", `{"name":"a","ceiling":1000000001}`).status() == 400
  })
}

test "a ceiling has to stay above what's reserved from now on" {
  with_server(() => {
    (team, id) = (staffed_team("search"), add_target("staging", 1000))
    _ = book(team, id, 900, hour(10), hour(11))
    _ = book(team, id, 300, hour(100_000), hour(100_001))
    expect conflict(set_ceiling(id, 900)) == "over_ceiling"
    expect set_ceiling(id, 901).int_at("ceiling") == 901
    expect team.engineer.put("/targets/{id}/ceiling", `{"ceiling":5000}`).status() == 403

    move_clock(2h)
    expect conflict(set_ceiling(id, 300)) == "over_ceiling"
    expect set_ceiling(id, 301).status() == 200
    expect conflict(book(team, id, 301, hour(12), hour(13))) == "over_ceiling"
  })
}

test "a booking and a lower ceiling that arrive together aren't both taken" {
  with_server(() => {
    (team, id) = (staffed_team("search"), add_target("staging", 1000))
    statuses = simulate(
      only: [],
      () => tasks.all(
        () => book(team, id, 600, hour(10), hour(11)).status(),
        () => set_ceiling(id, 500).status(),
      ),
    )
    expect statuses == (201, 409) or statuses == (409, 200)
  })
}

test "a span's capacity is what a booking could have" {
  with_server(() => {
    (team, id) = (staffed_team("search"), add_target("staging", 1000))
    _ = book(team, id, 500, hour(10), hour(12))
    _ = book(team, id, 200, hour(11), hour(13))

    day = team.engineer.get("/targets/{id}/capacity?ends_at={hour(24)}")
    expect day.int_at("peak_rate") == 700 and day.text_at("peak_at") == "{hour(11)}"
    expect day.int_at("reservable_rate") == 299

    path = "/targets/{id}/capacity?starts_at={hour(12)}"
    expect team.engineer.get("{path}&ends_at={hour(24)}").int_at("reservable_rate") == 799
    expect team.engineer.get("{path}&ends_at={hour(12)}").status() == 400
  })
}

test "a span's peak is at the first instant that reaches it, and times are shown in UTC" {
  with_server(() => {
    (team, _) = (staffed_team("search"), add_target("staging", 1000))
    booking =
      `{"target_id":1,"rate":600,"starts_at":"2098-01-01TFROM","ends_at":"2098-01-01TUNTIL"}`
    booked = [("12:00:00+02:00", "13:00:00+02:00"), ("14:00:00Z", "15:00:00Z")].map(
      ((from, until)) => {
        team.engineer.post("/reservations", booking.replace("FROM", from).replace("UNTIL", until))
      }
    )

    expect booked[0].text_at("starts_at") == "2098-01-01T10:00:00.000Z"
    expect booked[0].text_at("ends_at") == "2098-01-01T11:00:00.000Z"

    for (from, until, peak_rate, peak_at, reservable_rate) in [
      ("09:00", "16:00", 600, "10:00", 399),
      ("10:30", "16:00", 600, "10:30", 399),
      ("11:00", "14:00", 0, "11:00", 999),
    ] {
      span = "starts_at=2098-01-01T{from}:00Z&ends_at=2098-01-01T{until}:00Z"
      capacity = team.generator.get("/targets/1/capacity?{span}")
      expect capacity.int_at("peak_rate") == peak_rate
      expect capacity.text_at("peak_at") == "2098-01-01T{peak_at}:00.000Z"
      expect capacity.int_at("reservable_rate") == reservable_rate
    }
  })
}
