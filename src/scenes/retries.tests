// A generator asks for a lease again with the same idempotency key, as it would after a lost reply.
import keys
import tasks
import server/scenarios { kill, move_clock, start, wait }
import server/test_db
import ./helpers {
  LeaseEnding, add_target, admin, book, conflict, end_first_lease, hour, lift, order_stop, release,
  renew, reserve_now, staffed_team, stop_clock, take_lease, with_key, with_server,
}

with scenarios
with Keys, keys.KeyChecks = helpers.server_keys()

// A scene's client leaves out a header that has no value, but HTTP trims this one to nothing.
const empty_key: Str = " "

fn lease_count() -> Int { admin().get("/leases").int_at("items.size") }

test "a retry gets the same lease as it now stands, and another account's key is its own" {
  with_server(() => {
    stop_clock()
    team = staffed_team("search")
    reservation = reserve_now(team, add_target("staging", 1000), 900)
    generator = with_key(team.generator, "k")
    first = take_lease(generator, reservation, 450)
    id = first.int_at("id")

    move_clock(10s)
    again = take_lease(generator, reservation, 450)
    expect again.status() == 201 and again.int_at("id") == id
    expect again.text_at("expires_at") == first.text_at("expires_at")
    expect again.int_at("ms_left") == 20_000

    other = with_key(helpers.add_account("other", "generator", team.id), "k")
    expect take_lease(other, reservation, 450).int_at("id") != id

    move_clock(10s)
    renewed = renew(team.generator, id)
    move_clock(5s)
    late = take_lease(generator, reservation, 450)
    expect late.status() == 201 and late.int_at("id") == id
    expect late.text_at("expires_at") == renewed.text_at("expires_at")
    expect late.int_at("ms_left") == 25_000
    expect lease_count() == 2
  })
}

test "a retry is told that its lease was revoked, during the stop and after it" {
  with_server(() => {
    stop_clock()
    (team, target) = (staffed_team("search"), add_target("staging", 1000))
    reservation = reserve_now(team, target, 900)
    generator = with_key(team.generator, "k")
    id = take_lease(generator, reservation, 900).int_at("id")

    move_clock(5s)
    stop = order_stop(target).int_at("id")
    expect conflict(take_lease(generator, reservation, 900)) == "lease_revoked"

    move_clock(25s)
    expect lift(stop).status() == 200
    expect conflict(take_lease(generator, reservation, 900)) == "lease_revoked"
    expect take_lease(with_key(team.generator, "new"), reservation, 900).int_at("id") != id
  })
}

test "a retry is refused if its lease has ended, or it asks for something else" {
  with_server(() => {
    stop_clock()
    (team, target) = (staffed_team("search"), add_target("staging", 1000))
    reservation = reserve_now(team, target, 900)
    theirs = reserve_now(staffed_team("ads"), target, 99)
    (a, b) = (with_key(team.generator, "a"), with_key(team.generator, "b"))
    first = take_lease(a, reservation, 100).int_at("id")
    _ = take_lease(b, reservation, 100)
    _ = release(team.generator, first)

    expect conflict(take_lease(a, reservation, 100)) == "lease_released"
    expect conflict(take_lease(b, reservation, 101)) == "key_reused"
    expect take_lease(b, theirs, 100).status() == 404

    move_clock(30s - 1ms)
    expect take_lease(b, reservation, 100).int_at("ms_left") == 1
    move_clock(1ms)
    expect conflict(take_lease(b, reservation, 100)) == "lease_expired"
    expect take_lease(with_key(team.generator, empty_key), reservation, 100).status() == 400
    expect lease_count() == 2
  })
}

test "a retry of a refused request may succeed, and a request with no key is never a retry" {
  with_server(() => {
    team = staffed_team("search")
    reservation = reserve_now(team, add_target("staging", 1000), 900)
    other = helpers.add_account("other", "generator", team.id)
    whole = take_lease(other, reservation, 900).int_at("id")
    generator = with_key(team.generator, "k")
    expect conflict(take_lease(generator, reservation, 450)) == "reservation_full"

    _ = release(other, whole)
    expect take_lease(generator, reservation, 450).status() == 201

    first = take_lease(team.generator, reservation, 200).int_at("id")
    expect take_lease(team.generator, reservation, 200).int_at("id") != first
  })
}

test "whatever fails, a request and its retry take one lease" {
  set_time_limit(5m)
  with_server(() => {
    team = staffed_team("search")
    reservation = reserve_now(team, add_target("staging", 1000), 900)
    generator = with_key(team.generator, "k")
    _ = simulate(() => take_lease(generator, reservation, 1))

    // A failure may outlast the lease.
    stop_clock()
    again = take_lease(generator, reservation, 1)
    leases = admin().get("/leases")
    expect leases.int_at("items.size") == 1
    if leases.text_at("items.0.status") == "live" {
      expect again.status() == 201 and again.body == leases.json_at("items.0")
    } else {
      expect conflict(again) == "lease_expired"
    }
  })
}

test "a key that's sent twice at once takes one lease, and only a retry is shown it" {
  with_server(() => {
    team = staffed_team("search")
    (staging, other) = (add_target("staging", 1000), add_target("other", 1000))
    reservations = [staging, staging, other].map(target => reserve_now(team, target, 100))
    generator = with_key(team.generator, "k")
    (index, rate) = each((0, 100), (0, 99), (1, 100), (2, 100))
    (first, second) = simulate(
      only: [],
      () => tasks.all(
        () => take_lease(generator, reservations[0], 100),
        () => take_lease(generator, reservations[index], rate),
      ),
    )

    expect lease_count() == 1
    (winner, loser) = if first.status() == 201 { (first, second) } else { (second, first) }
    expect winner.status() == 201
    if index == 0 and rate == 100 {
      expect loser.status() == 201 and loser.int_at("id") == winner.int_at("id")
    } else {
      expect conflict(loser) == "key_reused"
    }
  })
}

test "however a lease ended, a retry is told what a renewal is, and changes nothing" {
  with_server(() => {
    (team, target) = (staffed_team("search"), add_target("staging", 1000))
    reservation = reserve_now(team, target, 900)
    elsewhere = book(team, add_target("other", 1000), 900, hour(9), hour(99)).int_at("id")
    generator = with_key(team.generator, "k")
    id = take_lease(generator, reservation, 900).int_at("id")
    ending = each(LeaseEnding.all)
    end_first_lease(team, ending)

    // The second time, the target is stopped, the reservation is over and the server is new.
    for _ in 0..2 {
      stored = test_db.rows("select lease::text from lease")
      again = take_lease(generator, reservation, 900)
      expect conflict(again) == ending.code and again.body == renew(team.generator, id).body
      expect conflict(take_lease(generator, reservation, 1)) == "key_reused"
      expect conflict(take_lease(generator, elsewhere, 900)) == "key_reused"
      expect test_db.rows("select lease::text from lease") == stored

      _ = order_stop(target)
      move_clock(25h)
      kill()
      start([])
    }
  })
}

test "a booking's key doesn't make a request for a lease a retry, and both refuse the same keys" {
  with_server(() => {
    var team = staffed_team("search")
    target = add_target("staging", 1000)
    team.engineer = with_key(team.engineer, "k")
    reservation = reserve_now(team, target, 100)
    expect take_lease(team.engineer, reservation, 1).status() == 201
    expect reserve_now(team, target, 100) == reservation
    expect take_lease(team.engineer, reservation, 0).status() == 400

    for key in [empty_key, `""`] {
      team.engineer = with_key(team.engineer, key)
      refused = take_lease(team.engineer, reservation, 1)
      expect refused.status() == 400
      expect refused.body == book(team, target, 1, hour(9), hour(12)).body
    }

    expect lease_count() == 1
  })
}
