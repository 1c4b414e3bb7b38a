// The database has to refuse these writes by itself, since no route would send them.
import error
import keys
import sql
import server/db
import server/scenarios { move_clock }
import server/test_db
import ../database
import ../database/current
import ../main
import ./helpers {
  add_target, book, conflict, execute, hour, reserve_now, staffed_team, take_lease, with_key,
  with_server,
}

with scenarios
with Keys, keys.KeyChecks = helpers.server_keys()

// The migrations that earlier releases had.
const first_release = steps_before(current.index_revoked_lease_by_target)
const before_ramps = steps_before(current.add_lease_original_rate)
const before_numbers = steps_before(current.add_lease_sequence)
const before_turns_followed_an_index = steps_before(current.take_turn_in_index_order)

fn steps_before(next: db.Step) -> List<db.Step> {
  steps = database.Migrations.steps
  count = steps.find_where(step => step.statement() == next.statement())
    else panic("it isn't a migration")
  copy steps[..count]
}

const between_names = ascii_set_where(c => c is not 'a'..='z' | '_')

// The error has to give the rule's whole name, since one name may begin another.
fn expect_refused(rule: Str, statement: Sql) {
  execute(statement) catch e {
    expect "{e.detail()}".split_in(between_names).has(rule)
    return
  }

  panic("the database took it")
}

fn insert_reservation(rate: Int, from: Moment, until: Moment) -> Sql {
  """
    insert into reservation (target_id, team_id, rate, starts_at, ends_at)
    values (1, 1, {rate}, {from}, {until})
    """
}

test "the database keeps reservations under the ceiling" {
  with_server(() => {
    _ = book(staffed_team("search"), add_target("staging", 1000), 600, hour(10), hour(12))
    expect_refused(
      "new_load_is_under_ceiling_with_holds",
      insert_reservation(400, hour(11), hour(13)),
    )
    execute(insert_reservation(600, hour(12), hour(13)))
    execute(insert_reservation(399, hour(10), hour(13)))

    expect_refused("changed_load_is_under_ceiling", "update reservation set rate = rate + 1")
    expect_refused("changed_load_is_under_ceiling", "update reservation set ends_at = {hour(14)}")
    expect_refused("ceiling_is_over_loads_with_holds", "update target set ceiling = 999")
  })
}

test "the database counts a hold against the ceiling, until it runs out" {
  with_server(() => {
    _ = reserve_now(staffed_team("search"), add_target("staging", 1000), 600)
    expect_refused("hold_is_within_reservation", "update reservation set held_rate = 600")
    expect_refused(
      "hold_is_within_reservation",
      "update reservation set held_rate = 600, held_until = {hour(13)}",
    )
    execute("update reservation set rate = 100, held_rate = 600, held_until = {hour(10)}")

    expect_refused("ceiling_is_over_loads_with_holds", "update target set ceiling = 600")
    expect_refused(
      "new_load_is_under_ceiling_with_holds",
      insert_reservation(400, hour(10) - 1us, hour(11)),
    )
    execute(insert_reservation(399, hour(9), hour(10)))
    execute(insert_reservation(400, hour(10), hour(11)))
    move_clock(1h)
    execute("update target set ceiling = 501")
  })
}

fn insert_lease(rate: Int, until: Moment = hour(10)) -> Sql {
  """
    insert into lease (reservation_id, target_id, team_id, holder_id, rate, expires_at)
    values (1, 1, 1, 3, {rate}, {until})
    """
}

test "the database keeps leases within their reservation, and an ended one ended" {
  with_server(() => {
    _ = reserve_now(staffed_team("search"), add_target("staging", 1000), 100)
    execute(insert_lease(60))
    expect_refused("new_lease_fits_reservation", insert_lease(41))
    execute(insert_lease(40))

    expect_refused("raised_lease_fits_reservation", "update lease set rate = rate + 1")
    expect_refused(
      "renewed_lease_ends_with_reservation",
      "update lease set expires_at = {hour(13)}",
    )
    expect_refused("reservation_outlasts_its_leases", "update reservation set ends_at = starts_at")
    expect_refused("reservation_outlasts_its_leases", "update reservation set canceled_at = now()")

    execute("update lease set status = 'revoked'")
    expect_refused("ended_lease_is_final_with_ramps", "update lease set status = 'live'")
  })
}

test "the database allows a lease once its reservation has begun, and no renewal once it has lapsed" {
  with_server(() => {
    _ = book(staffed_team("search"), add_target("staging", 1000), 100, hour(10), hour(13))
    expect_refused("lease_waits_for_reservation", insert_lease(1, until: hour(11)))
    move_clock(1h)
    execute(insert_lease(1, until: hour(11)))

    execute("update lease set expires_at = {hour(12)}")
    expect_refused(
      "lapsed_lease_is_not_renewed",
      "update lease set status = 'revoked', expires_at = {hour(13)}",
    )
    move_clock(2h)
    expect_refused("lapsed_lease_is_not_renewed", "update lease set expires_at = {hour(13)}")
  })
}

test "the database allows no new lease past its reservation's end, or on one that's canceled" {
  with_server(() => {
    _ = reserve_now(staffed_team("search"), add_target("staging", 1000), 100)
    expect_refused("new_lease_ends_with_reservation", insert_lease(1, until: hour(12) + 1us))
    execute("update reservation set canceled_at = now()")
    expect_refused("new_lease_ends_with_reservation", insert_lease(1))
  })
}

test "the database allows no live lease on a stopped target" {
  with_server(() => {
    _ = reserve_now(staffed_team("search"), add_target("staging", 1000), 100)
    stop: Sql = """
      insert into emergency_stop (target_id, ordered_by, ordered_at, revoked_leases, liftable_at)
      values (1, 1, now(), 0, now())
      """
    execute(insert_lease(1))
    expect_refused("stopped_target_has_no_lease", stop)

    execute("update lease set status = 'revoked'")
    execute(stop)
    expect_refused("stopped_target_has_no_lease", insert_lease(1))
  })
}

test "the database keeps a lease until it has run out or been released" {
  with_server(() => {
    _ = reserve_now(staffed_team("search"), add_target("staging", 1000), 100)
    for _ in 0..3 { execute(insert_lease(1)) }
    expect_refused("lease_is_not_cut_short", "update lease set expires_at = {hour(10) - 1us}")
    expect_refused("lease_is_not_cut_short", "update lease set status = 'expired'")

    execute("update lease set status = 'revoked' where id = 2")
    execute("update lease set status = 'released' where id = 3")
    expect_refused("held_lease_is_not_deleted", "delete from lease where id = 1")
    expect_refused("held_lease_is_not_deleted", "delete from lease where id = 2")
    execute("delete from lease where id = 3")

    move_clock(1h)
    execute("update lease set status = 'expired' where id = 1")
    execute("delete from lease")
  })
}

test "the database gives a revoked lease's rate to nobody until it would have run out" {
  with_server(() => {
    _ = reserve_now(staffed_team("search"), add_target("staging", 1000), 100)
    execute(insert_lease(60))
    execute("update lease set status = 'revoked'")
    expect_refused("new_lease_fits_reservation", insert_lease(41))
    execute(insert_lease(40))
    expect_refused("new_lease_fits_reservation", insert_lease(1))

    execute("update lease set status = 'released' where status = 'live'")
    expect_refused(
      "reservation_outlasts_its_leases",
      "update reservation set ends_at = {hour(10) - 1us}",
    )
    execute("update reservation set ends_at = {hour(11)}")

    move_clock(1h)
    execute(insert_lease(100, until: hour(11)))
  })
}

test "a lapsed lease is counted until it's marked, however many renewals have come since" {
  with_server(() => {
    team = staffed_team("search")
    _ = reserve_now(team, add_target("staging", 1000), 100)
    _ = take_lease(team.generator, 1, 10)
    if each(true, false) {
      _ = take_lease(team.generator, 1, 60)
    } else {
      execute(insert_lease(60, until: hour(8)))
    }

    for _ in 0..4 {
      move_clock(20s)
      expect helpers.renew(team.generator, 1).status() == 200
    }

    expect_refused("new_lease_fits_reservation", insert_lease(31))
    expect_refused("raised_lease_fits_reservation", ramp_first_lease(41))
    reply = if each(true, false) {
      take_lease(team.generator, 1, 90)
    } else {
      helpers.renew(team.generator, 1, rate: 100)
    }

    expect reply.status() < 300
    expect test_db.rows("select id from lease where status = 'expired'").size == 1
  })
}

fn ramp_first_lease(rate: Int) -> Sql {
  "update lease set rate = {rate}, original_rate = coalesce(original_rate, rate) where id = 1"
}

test "the database keeps a ramped lease within its reservation, and keeps its original rate" {
  with_server(() => {
    _ = reserve_now(staffed_team("search"), add_target("staging", 1000), 100)
    for rate in [10, 20, 30] { execute(insert_lease(rate)) }
    execute("update lease set status = 'revoked' where id = 3")
    expect_refused("raised_lease_fits_reservation", ramp_first_lease(51))
    expect execute(ramp_first_lease(51)) fails error.Error { status: 500, .. }
    execute(ramp_first_lease(50))

    expect_refused(
      "ended_lease_is_final_with_ramps",
      "update lease set original_rate = null where id = 1",
    )
    expect_refused("ended_lease_is_final_with_ramps", "update lease set rate = 19 where id = 2")
    expect_refused("ended_lease_is_final_with_ramps", "update lease set holder_id = 2 where id = 1")

    // During a hold, a lease may go down to a rate that it couldn't go up to.
    execute(lower_and_hold(70, 100, hour(10)))
    execute(ramp_first_lease(40))
    expect_refused("raised_lease_fits_reservation", ramp_first_lease(41))
  })
}

test "the database lets only a live lease be ramped" {
  with_server(() => {
    _ = reserve_now(staffed_team("search"), add_target("staging", 1000), 100)
    execute(insert_lease(10))
    expect_refused(
      "only_live_lease_is_ramped",
      "update lease set status = 'revoked', rate = 9, original_rate = 10",
    )
    move_clock(1h)
    expect_refused("only_live_lease_is_ramped", ramp_first_lease(9))

    move_clock(-1h)
    execute("update lease set status = 'revoked'")
    expect_refused("ended_lease_is_final_with_ramps", ramp_first_lease(9))
  })
}

test "the database lets no change free what a live or draining lease is using" {
  with_server(() => {
    _ = reserve_now(staffed_team("search"), add_target("staging", 1000), 100)
    for rate in [60, 30] { execute(insert_lease(rate)) }
    execute("update lease set status = 'revoked' where rate = 30")

    move_clock(-1h)
    expect_refused("change_leaves_room_for_leases", "update reservation set starts_at = {hour(11)}")
    move_clock(1h)
    expect_refused("change_leaves_room_for_leases", "update reservation set rate = 89")
    expect_refused("change_leaves_room_for_leases", lower_and_hold(59, 100, hour(10)))
    expect_refused("change_leaves_room_for_leases", lower_and_hold(60, 100, hour(10) - 1us))
    expect_refused("hold_keeps_the_old_rate", lower_and_hold(60, 99, hour(10)))
    execute(lower_and_hold(70, 100, hour(10)))

    expect_refused("hold_keeps_the_old_rate", "update reservation set rate = 60")
    expect_refused(
      "hold_keeps_the_old_rate",
      "update reservation set held_rate = null, held_until = null",
    )
    execute(insert_reservation(899, hour(9), hour(10)))
    expect_refused(
      "changed_load_is_under_ceiling",
      "update reservation set rate = 900 where id = 2",
    )
  })
}

fn lower_and_hold(rate: Int, held_rate: Int, until: Moment) -> Sql {
  "update reservation set rate = {rate}, held_rate = {held_rate}, held_until = {until}"
}

test "the database keeps a reservation's owner, its start once it has begun, and its end once it's over" {
  with_server(() => {
    _ = reserve_now(staffed_team("search"), add_target("staging", 1000), 100)
    _ = (helpers.add_team("ads"), add_target("other", 1000))
    expect_refused("reservation_keeps_its_owner", "update reservation set team_id = 2")
    expect_refused("reservation_keeps_its_owner", "update reservation set target_id = 2")
    expect_refused("change_is_not_too_late", "update reservation set starts_at = {hour(10)}")

    if each(true, false) {
      move_clock(3h)
    } else {
      execute("update reservation set canceled_at = now()")
    }

    expect_refused("change_is_not_too_late", "update reservation set ends_at = {hour(13)}")
    expect_refused("change_is_not_too_late", "update reservation set rate = 101")
  })
}

test "a reservation that the first release saved can be changed" {
  rows: Sql = """
    insert into team (name) values ('search');
    insert into target (name, ceiling) values ('staging', 1000);
    insert into reservation (target_id, team_id, rate, starts_at, ends_at)
      values (1, 1, 600, now(), now() + interval '3h');
    insert into lease (reservation_id, target_id, team_id, holder_id, rate, expires_at)
      values (1, 1, 1, 1, 600, now() + interval '2h')
    """
  test_db.run(main.main, first_release, inserts: [rows], () => {
    expect helpers.admin().get("/reservations/1").json_at("held_rate") == "null"
    expect helpers.change(helpers.admin(), 1, rate: 500, revoke: true).int_at("held_rate") == 600
  })
}

test "a lease that was saved before there were ramps can be ramped, and keeps its key" {
  rows: Sql = """
    insert into team (name) values ('search');
    insert into account (name, role, team_id, token_hash) values ('g', 'generator', 1, sha256('g'));
    insert into target (name, ceiling) values ('staging', 1000);
    insert into reservation (target_id, team_id, rate, starts_at, ends_at)
      values (1, 1, 600, now(), now() + interval '3h');
    insert into lease (reservation_id, target_id, team_id, holder_id, key_hash, rate, status, expires_at)
      select 1, 1, 1, 2, sha256(status::bytea), 100, status, now() + interval '2h'
      from unnest(array['live', 'released']) status
    """
  test_db.run(main.main, before_ramps, inserts: [rows], () => {
    generator = helpers.with_token("g", "g")
    (live, released) = (with_key(generator, "live"), with_key(generator, "released"))
    expect helpers.renew(generator, 1, rate: 250).status() == 200
    expect take_lease(live, 1, 100).int_at("rate") == 250
    expect conflict(take_lease(live, 1, 250)) == "key_reused"
    expect conflict(take_lease(released, 1, 100)) == "lease_released"
  })
}

test "a lease that was saved before renewals had numbers starts at 0, and takes any that's in range" {
  rows: Sql = """
    insert into team (name) values ('search');
    insert into account (name, role, team_id, token_hash) values ('g', 'generator', 1, sha256('g'));
    insert into target (name, ceiling) values ('staging', 1000);
    insert into reservation (target_id, team_id, rate, starts_at, ends_at)
      values (1, 1, 999, now(), now() + interval '3h');
    insert into lease (reservation_id, target_id, team_id, holder_id, rate, expires_at)
      values (1, 1, 1, 2, 300, now() + interval '2h')
    """
  test_db.run(main.main, before_numbers, inserts: [rows], () => {
    (generator, path) = (helpers.with_token("g", "g"), "/leases/1/renew")
    expect generator.get("/leases/1").int_at("sequence") == 0
    for body in [`{"rate":200}`, `{"sequence":null}`, `{"sequence":0}`] {
      expect generator.post(path, body).int_at("sequence") == 0
    }

    for number in ["-1", "1.5", `"3"`, "9007199254740992", "true", "[1]"] {
      expect generator.post(path, "\{\"sequence\":{number}}").status() == 400
    }

    highest = generator.post(path, `{"sequence":9007199254740991}`)
    expect highest.json_at("sequence") == "9007199254740991" and highest.int_at("rate") == 200
    expect generator.get("/leases").json_at("items.0.sequence") == "9007199254740991"
    expect_refused("sequence_is_in_range", "update lease set sequence = sequence + 1")
    expect_refused("lease_sequence_never_falls", "update lease set sequence = sequence - 1")
  })
}

test "a lease that had lapsed before turns followed an index is still found, among 20 targets" {
  rows: Sql = """
    insert into team (name) values ('search');
    insert into account (name, role, team_id, token_hash) values ('g', 'generator', 1, sha256('g'));
    insert into target (name, ceiling) select n, 1000 from generate_series(1, 20) n;
    insert into reservation (target_id, team_id, rate, starts_at, ends_at)
      values (7, 1, 100, now(), now() + interval '3h');
    insert into lease (reservation_id, target_id, team_id, holder_id, rate, expires_at)
      select 1, 7, 1, 2, 30, now() + minutes * interval '1m' from unnest(array[120, 20, 10]) minutes
    """
  test_db.run(main.main, before_turns_followed_an_index, inserts: [rows], () => {
    generator = helpers.with_token("g", "g")
    for _ in 0..2 { expect helpers.renew(generator, 1).status() == 200 }
    expect_refused("raised_lease_fits_reservation", ramp_first_lease(41))
    expect helpers.renew(generator, 1, rate: 100).status() == 200
    expect test_db.rows("select id from lease where status = 'expired'").size == 2
  })
}

test "the database allows an account one lease for each key" {
  with_server(() => {
    _ = reserve_now(staffed_team("search"), add_target("staging", 1000), 100)
    for_each_account: Sql = """
      insert into lease (reservation_id, target_id, team_id, holder_id, key_hash, rate, expires_at)
      select 1, 1, 1, id, sha256('k'), 1, {hour(10)} from account
      """
    execute(for_each_account)
    execute("update lease set status = 'released'")
    expect_refused("lease_by_key", for_each_account)
  })
}

// It was canceled during a stop, and ended before its revoked lease did.
const early_cancellation: Sql = """
  insert into team (name) values ('search');
  insert into target (name, ceiling) values ('staging', 1000);
  insert into reservation (target_id, team_id, rate, starts_at, ends_at, canceled_at)
    values (1, 1, 100, now() - interval '1h', now(), now());
  insert into lease (reservation_id, target_id, team_id, holder_id, rate, status, expires_at)
    values (1, 1, 1, 1, 100, 'revoked', now() + interval '30s')
  """

test "the server starts on rows that the first release saved" {
  test_db.run(main.main, first_release, inserts: [early_cancellation], () => {
    expect helpers.lease_status(1) == "revoked"
    execute("update reservation set canceled_at = now()")
    expect_refused("reservation_outlasts_its_leases", "update reservation set ends_at = starts_at")
  })
}

test "the admin is left with no stored token, and other accounts keep theirs" {
  tokens: Sql = """
    insert into account (name, role) values ('olga', 'operator');
    update account set token_hash = sha256(name::bytea)
    """
  test_db.run(main.main, first_release, inserts: [tokens], () => {
    expect helpers.with_token("old", "admin").get("/teams").status() == 401
    expect helpers.with_token("olga", "olga").get("/teams").status() == 200
    expect_refused("admin_has_no_stored_token", "update account set token_hash = 'x' where id = 1")
  })
}

test "a database that has had every migration gets no more, and its rows give their usual answers" {
  rows: Sql = """
    insert into team (name) values ('search');
    insert into account (name, role, team_id, token_hash) values ('g', 'generator', 1, sha256('g'));
    insert into target (name, ceiling) values ('staging', 1000), ('other', 1000);
    insert into reservation (target_id, team_id, rate, starts_at, ends_at, held_rate, held_until)
      values (1, 1, 300, now(), now() + interval '3h', 600, now() + interval '2h');
    insert into lease
        (reservation_id, target_id, team_id, holder_id, key_hash, rate, original_rate, sequence, expires_at)
      values (1, 1, 1, 2, sha256('k'), 200, 300, 5, now() + interval '2h');
    insert into emergency_stop (target_id, ordered_by, ordered_at, revoked_leases, liftable_at)
      values (2, 1, now(), 0, now());
    create table steps_at_start as select * from st_step
    """
  test_db.run(main.main, database.Migrations.steps, inserts: [rows], () => {
    expect test_db.rows("table st_step except table steps_at_start").is_empty()

    generator = helpers.with_token("g", "g")
    again = take_lease(with_key(generator, "k"), 1, 300)
    expect (again.int_at("id"), again.int_at("rate"), again.int_at("sequence")) == (1, 200, 5)
    expect conflict(helpers.renew(generator, 1, sequence: 4)) == "stale_renewal"
    expect generator.get("/reservations/1").int_at("held_rate") == 600
    expect helpers.status_of(1).int_at("reserved_rate") == 600
    expect helpers.status_of(2).json_at("stops") == "[1]"
  })
}
