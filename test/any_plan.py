#!/usr/bin/env python3
"""Postgres plans a statement by the rows that are current, and doesn't count the versions that a backup is
keeping. So what a generator's writes read mustn't grow with those, whatever it believes of the tables."""
from helpers.backups import age_leases, age_turns, backup_running
from helpers.database import for_each_table, run_sql
from helpers.fleet import Fleet
from helpers.pages import grown, pages_per_round, send_each_write
from helpers.service import add_engineer, add_targets, must, servers

failed = []


def try_out(situation, send, setting=None):
    print(situation, setting or "", end=": ")
    if grown(at_first, pages_per_round(send, setting)):
        failed.append((situation, setting))


def age(fleet):
    age_turns(fleet.target, 60 * 6 * len(fleet.leases))
    age_leases(60, left="1h")


with servers(1):
    fleet = Fleet(add_engineer("search"), add_targets(1)[0], 100)

# A vacuum's reads would be counted too.
for_each_table("alter table %I set (autovacuum_enabled = off)")
at_first = pages_per_round(lambda: send_each_write(fleet))

with backup_running():
    age(fleet)

    # One setting makes every index look too slow to use, and another hides a statement's values.
    targets = 1
    for count, settings in [
        (1, [None]),
        (2, [None, "plan_cache_mode=force_generic_plan"]),
        (20, [None, "random_page_cost=1.1"]),
        (400, [None, "random_page_cost=10000"]),
    ]:
        run_sql(f"insert into target (name, ceiling) select n, 1 from generate_series({targets + 1}, {count}) n")
        targets = count
        for_each_table("vacuum analyze %I")
        for setting in settings:
            try_out(f"{count} targets", lambda: send_each_write(fleet), setting)

    # Nothing marks a lapsed lease as long as the others only renew.
    with servers(1):
        steady = fleet.take_lease()["id"]
    run_sql(f"""
        insert into lease (reservation_id, target_id, team_id, holder_id, rate, expires_at)
        select reservation_id, target_id, team_id, holder_id, 1, now() - interval '1h' from lease where id = {steady}
        """)
    try_out("a lapsed lease", lambda: must(fleet.token, "POST", f"/leases/{steady}/renew"))

# Beside a long history, Postgres may not analyze a new team's leases for hours.
run_sql("""
    update lease set status = 'released' where status = 'live';
    insert into lease (reservation_id, target_id, team_id, holder_id, key_hash, rate, status, expires_at)
    select 1, 1, 1, 2, sha256(n::text::bytea), 1, 'released', now() from generate_series(1, 20000) n
    """)
for_each_table("vacuum analyze %I")
with servers(1):
    fleet = Fleet(add_engineer("ads"), add_targets(1)[0], 100)
with backup_running():
    age(fleet)
    try_out("a new team and target", lambda: send_each_write(fleet))

assert not failed, failed
