// A generator asks for a lease again with the same idempotency key, as it would after a lost reply.
import keys
import server/scenarios { move_clock }
import ./helpers {
  add_target, admin, conflict, lift, order_stop, release, renew, reserve_now, staffed_team,
  stop_clock, take_lease, with_key, with_server,
}

with scenarios
with Keys, keys.KeyChecks = helpers.server_keys()

fn lease_count() -> Int { admin().get("/leases").int_at("items.size") }

test "a retry gets the same lease as it now stands, and another account's key is its own" {
  with_server(() => {
    stop_clock()
    team = staffed_team("search")
    reservation = reserve_now(team, add_target("staging", 1000), 900)
    generator = with_key(team.generator, "k")
    first = take_lease(generator, reservation, 450)
    id = first.int_at("id")

    move_clock(10s)
    again = take_lease(generator, reservation, 450)
    expect again.status() == 201 and again.int_at("id") == id
    expect again.text_at("expires_at") == first.text_at("expires_at")
    expect again.int_at("ms_left") == 20_000

    other = with_key(helpers.add_account("other", "generator", team.id), "k")
    expect take_lease(other, reservation, 450).int_at("id") != id

    move_clock(10s)
    renewed = renew(team.generator, id)
    move_clock(5s)
    late = take_lease(generator, reservation, 450)
    expect late.status() == 201 and late.int_at("id") == id
    expect late.text_at("expires_at") == renewed.text_at("expires_at")
    expect late.int_at("ms_left") == 25_000
    expect lease_count() == 2
  })
}

test "a retry is told that its lease was revoked, during the stop and after it" {
  with_server(() => {
    stop_clock()
    (team, target) = (staffed_team("search"), add_target("staging", 1000))
    reservation = reserve_now(team, target, 900)
    generator = with_key(team.generator, "k")
    id = take_lease(generator, reservation, 900).int_at("id")

    move_clock(5s)
    stop = order_stop(target).int_at("id")
    expect conflict(take_lease(generator, reservation, 900)) == "lease_revoked"

    move_clock(25s)
    expect lift(stop).status() == 200
    expect conflict(take_lease(generator, reservation, 900)) == "lease_revoked"
    expect take_lease(with_key(team.generator, "new"), reservation, 900).int_at("id") != id
  })
}

test "a retry is refused if its lease has ended, or it asks for something else" {
  with_server(() => {
    stop_clock()
    (team, target) = (staffed_team("search"), add_target("staging", 1000))
    reservation = reserve_now(team, target, 900)
    theirs = reserve_now(staffed_team("ads"), target, 99)
    (a, b) = (with_key(team.generator, "a"), with_key(team.generator, "b"))
    first = take_lease(a, reservation, 100).int_at("id")
    _ = take_lease(b, reservation, 100)
    _ = release(team.generator, first)

    expect conflict(take_lease(a, reservation, 100)) == "lease_released"
    expect conflict(take_lease(b, reservation, 101)) == "key_reused"
    expect take_lease(b, theirs, 100).status() == 404

    move_clock(30s - 1ms)
    expect take_lease(b, reservation, 100).int_at("ms_left") == 1
    move_clock(1ms)
    expect conflict(take_lease(b, reservation, 100)) == "lease_expired"
    expect take_lease(with_key(team.generator, ""), reservation, 100).status() == 400
    expect lease_count() == 2
  })
}

test "a retry of a refused request may succeed, and a request with no key is never a retry" {
  with_server(() => {
    team = staffed_team("search")
    reservation = reserve_now(team, add_target("staging", 1000), 900)
    other = helpers.add_account("other", "generator", team.id)
    whole = take_lease(other, reservation, 900).int_at("id")
    generator = with_key(team.generator, "k")
    expect conflict(take_lease(generator, reservation, 450)) == "reservation_full"

    _ = release(other, whole)
    expect take_lease(generator, reservation, 450).status() == 201

    first = take_lease(team.generator, reservation, 200).int_at("id")
    expect take_lease(team.generator, reservation, 200).int_at("id") != first
  })
}
