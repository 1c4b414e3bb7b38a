// The database has to refuse these writes by itself, since no route would send them.
import keys
import sql
import server/scenarios
import ./helpers { add_target, book, execute, hour, reserve_now, staffed_team, with_server }

with scenarios
with Keys, keys.KeyChecks = helpers.server_keys()

fn expect_refused(rule: Str, statement: Sql) {
  execute(statement) catch e {
    expect "{e.detail()}".contains(rule)
    return
  }

  panic("the database took it")
}

fn insert_reservation(rate: Int, from: Moment, until: Moment) -> Sql {
  """
    insert into reservation (target_id, team_id, rate, starts_at, ends_at)
    values (1, 1, {rate}, {from}, {until})
    """
}

test "the database keeps reservations under the ceiling" {
  with_server(() => {
    _ = book(staffed_team("search"), add_target("staging", 1000), 600, hour(10), hour(12))
    expect_refused("booking_is_under_ceiling", insert_reservation(400, hour(11), hour(13)))
    execute(insert_reservation(600, hour(12), hour(13)))
    execute(insert_reservation(399, hour(10), hour(13)))

    expect_refused("reservation_only_shrinks", "update reservation set rate = rate + 1")
    expect_refused("reservation_only_shrinks", "update reservation set ends_at = {hour(14)}")
    expect_refused("ceiling_is_over_bookings", "update target set ceiling = 999")
  })
}

fn insert_lease(rate: Int) -> Sql {
  """
    insert into lease (reservation_id, target_id, team_id, holder_id, rate, expires_at)
    values (1, 1, 1, 3, {rate}, {hour(10)})
    """
}

test "the database keeps leases within their reservation, and an ended one ended" {
  with_server(() => {
    _ = reserve_now(staffed_team("search"), add_target("staging", 1000), 100)
    execute(insert_lease(60))
    expect_refused("leases_fit_reservation", insert_lease(41))
    execute(insert_lease(40))

    expect_refused("ended_lease_is_final", "update lease set rate = rate + 1")
    expect_refused("lease_ends_with_reservation", "update lease set expires_at = {hour(13)}")
    expect_refused("lease_ends_with_reservation", "update reservation set ends_at = starts_at")
    expect_refused("canceled_booking_has_no_lease", "update reservation set canceled_at = now()")

    execute("update lease set status = 'revoked'")
    expect_refused("ended_lease_is_final", "update lease set status = 'live'")
  })
}

test "the database allows no live lease on a stopped target" {
  with_server(() => {
    _ = reserve_now(staffed_team("search"), add_target("staging", 1000), 100)
    stop: Sql = """
      insert into emergency_stop (target_id, ordered_by, ordered_at, revoked_leases, liftable_at)
      values (1, 1, now(), 0, now())
      """
    execute(insert_lease(1))
    expect_refused("stopped_target_has_no_lease", stop)

    execute("update lease set status = 'revoked'")
    execute(stop)
    expect_refused("stopped_target_has_no_lease", insert_lease(1))
  })
}
