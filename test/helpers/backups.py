"""Imitates a backup, and runs generators through one of 30 minutes, or through a stand-in for that.
A stand-in makes the row versions which the 30 minutes would leave, and then runs the generators for 20 s."""
import secrets
import time
from concurrent.futures import ThreadPoolExecutor

from helpers.database import holding, run_sql, run_without_triggers
from helpers.fleet import Fleet
from helpers.service import ADMIN, add_engineer, call, timed, together


def backup_running():
    """Keeps one snapshot open, as a backup does, so Postgres can't discard a row's old versions."""
    return holding("set transaction isolation level repeatable read, read only; select sign(count(*)) from team")


def age_leases(minutes, left="30s"):
    """Gives each live lease a version for every 10 s that has passed, and then that long from now."""
    renewals = "".join(
        f"update lease set expires_at = now() - interval '{ago}s' where status = 'live';"
        for ago in range(minutes * 60, 0, -10)
    )
    run_without_triggers(["lease"], f"""
        {renewals}
        update lease set expires_at = clock_timestamp() + interval '{left}' where status = 'live'
        """)


def age_turns(target, turns):
    """Leaves the versions of a target's turn that so many renewals would."""
    run_sql(f"""
        do $$
        declare place tid := (select ctid from target_turn where target_id = {target});
        begin
          set local enable_seqscan = off;
          for n in 1..{turns} loop
            update target_turn set turn = turn + 1 where ctid = place returning ctid into place;
          end loop;
        end $$
        """)


def age_visits(fleet, count):
    """Leaves what taking and releasing that many leases would, including up to two turns each on the
    rows of db_rules that the fleet's own leases used."""
    run_without_triggers(["lease"], f"""
        insert into lease (reservation_id, target_id, team_id, holder_id, key_hash, rate, expires_at)
          select reservation_id, target_id, team_id, holder_id, sha256(uuid_send(gen_random_uuid())), 1, now()
          from lease, generate_series(1, {count}) where id = {fleet.leases[0]["id"]};
        update lease set status = 'released' where status = 'live' and rate = 1
        """)
    run_sql(f"""
        do $$
        declare place tid;
        begin
          set local enable_seqscan = off;
          for place in select ctid from st_rule_turns order by turns desc limit 3 loop
            for n in 1..{2 * count} loop
              update st_rule_turns set turns = turns + 1 where ctid = place returning ctid into place;
            end loop;
          end loop;
        end $$
        """)


def start_fleets(targets):
    """Shares 1,000 generators among the targets."""
    token = add_engineer(secrets.token_hex())
    return [Fleet(token, target, 1000 // len(targets)) for target in targets]


def skip_ahead(fleets, minutes, visits_a_second=0):
    """Leaves what that many minutes would, as Postgres's own vacuuming and analyzing would see it."""
    for fleet in fleets:
        age_turns(fleet.target, minutes * 6 * len(fleet.leases))
    if visits_a_second:
        age_visits(fleets[0], minutes * 60 * visits_a_second)
    age_leases(minutes)
    run_sql("vacuum analyze lease, target_turn, st_rule_turns")


def visit(fleet, seconds, per_second):
    """Takes and releases that many more leases a second. Returns the longest that a request took."""
    began = time.monotonic()

    def take_and_release(index):
        time.sleep(max(0, began + index / per_second - time.monotonic()))
        asked_at = time.monotonic()
        status, lease = call(fleet.token, "POST", "/leases", fleet.wanted, keys=[secrets.token_hex()])
        assert status == 201, lease
        taken_at = time.monotonic()
        status, lease = call(fleet.token, "POST", f"/leases/{lease['id']}/release")
        assert status == 200 and lease["status"] == "released", lease
        return max(taken_at - asked_at, time.monotonic() - taken_at)

    return max(together(seconds * per_second, take_and_release), default=0)


def expect_to_last_a_backup(fleets, is_full_length=False, visits_a_second=0, in_minute_10=None):
    """Every request has to succeed within 5 s, and at the end, a stop has to revoke every lease."""
    seconds = 1800 if is_full_length else 20
    with backup_running(), ThreadPoolExecutor(len(fleets) + 1) as pool:
        if not is_full_length:
            if in_minute_10:
                skip_ahead(fleets, 10, visits_a_second)
                in_minute_10()
            skip_ahead(fleets, 20 if in_minute_10 else 30, visits_a_second)

        running = [pool.submit(fleet.run, seconds) for fleet in fleets]
        visits = pool.submit(visit, fleets[0], seconds, visits_a_second)
        for minute in range(1, seconds // 60 + 1):
            time.sleep(60)
            fleets[0].report(latest=6 * len(fleets[0].leases))
            if minute == 10 and in_minute_10:
                in_minute_10()

        for fleet, run in zip(fleets, running):
            run.result()
            fleet.expect_all_renewed(within=5)
        if visits_a_second:
            print(f"taking or releasing took up to {visits.result():.3f} s", flush=True)
            assert visits.result() < 5

        for fleet in fleets:
            lease = timed(fleet.token, "POST", "/leases", fleet.wanted, within=5)
            timed(fleet.token, "POST", f"/leases/{lease['id']}/release", within=5)
            stop = timed(ADMIN, "POST", f"/targets/{fleet.target}/stops", within=5)
            assert stop["revoked_leases"] == len(fleet.leases)
