#!/usr/bin/env python3
"""Counts the rows that Postgres reads for a write. Nothing is deleted, and a target's renewals and
stops wait for each write, so one mustn't read what's finished."""
import contextlib
import secrets

from helpers.database import run_sql, run_without_triggers, statistics
from helpers.service import ADMIN, FAR, add_engineer, add_target, must, servers

HISTORY = 50_000


def rows_read():
    return statistics("""
        select relname, seq_tup_read + (select sum(idx_tup_read) from pg_stat_user_indexes i where i.relid = t.relid)
        from pg_stat_user_tables t where relname in ('reservation', 'lease', 'emergency_stop')
        """)


@contextlib.contextmanager
def reading_no_history():
    before = rows_read()
    with servers(1):
        yield
    read = {table: count - before[table] for table, count in rows_read().items()}
    print(read)
    assert 0 < sum(read.values()) < HISTORY / 2, read


def send_every_write():
    standing = {"reservation_id": 1, "rate": 1}
    keys = [secrets.token_hex()]
    keyed = must(engineer, "POST", "/leases", standing, keys=keys)["id"]
    assert must(engineer, "POST", "/leases", standing, keys=keys)["id"] == keyed
    must(engineer, "POST", f"/leases/{keyed}/release")
    lease = must(engineer, "POST", "/leases", standing)["id"]
    must(engineer, "POST", f"/leases/{lease}/renew")
    for rate in 100, 2:
        must(engineer, "POST", f"/leases/{lease}/renew", {"rate": rate})
    must(engineer, "POST", f"/leases/{lease}/release")
    booked = must(engineer, "POST", "/reservations", {"target_id": 1, "rate": 100, "ends_at": FAR})["id"]
    must(engineer, "POST", "/reservations/1/change", {"rate": 50, "ends_at": "2998-01-01T00:00:00Z"})
    must(engineer, "POST", "/reservations/1/change", {"rate": 100, "ends_at": FAR})
    must(ADMIN, "PUT", "/targets/1/ceiling", {"ceiling": 2000})
    must(ADMIN, "PUT", "/targets/1/ceiling", {"ceiling": 1000})
    must(engineer, "POST", f"/reservations/{booked}/cancel")
    stop = must(ADMIN, "POST", "/targets/1/stops")["id"]
    must(ADMIN, "POST", f"/stops/{stop}/lift")


with servers(1):
    engineer = add_engineer("search")
    add_target("staging", ceiling=1000)
    must(engineer, "POST", "/reservations", {"target_id": 1, "rate": 100, "ends_at": FAR})

# Each way that a row can be finished. A team's quota counts none of them. The leases are on the
# reservation that's still in use, and on the others.
run_without_triggers(["reservation", "lease", "emergency_stop"], f"""
    insert into reservation (target_id, team_id, rate, starts_at, ends_at, canceled_at)
      select 1, 1, 1, now() + n * interval '1h', now() + n * interval '1h', now() from generate_series(1, {HISTORY}) n;
    insert into reservation (target_id, team_id, rate, starts_at, ends_at)
      select 1, 1, 1, now() - (n + 1) * interval '1h', now() - n * interval '1h' from generate_series(1, {HISTORY}) n;
    insert into lease (reservation_id, target_id, team_id, holder_id, key_hash, rate, status, expires_at)
      select id, 1, 1, 2, sha256(uuid_send(gen_random_uuid())), 1, status, now() - n * interval '1s'
      from generate_series(1, {HISTORY}) n, unnest(array[1, 1 + {HISTORY} + n]) id,
        unnest(array['expired', 'released', 'revoked']) status;
    insert into emergency_stop (target_id, ordered_by, ordered_at, revoked_leases, liftable_at, lifted_by, lifted_at)
      select 1, 1, now(), 0, now(), 1, now() from generate_series(1, {HISTORY})
    """)
run_sql("analyze reservation, lease, emergency_stop")

with reading_no_history():
    must(engineer, "POST", "/reservations", {"target_id": 1, "rate": 100, "ends_at": FAR})

# Postgres may change to a general plan once a connection has run a statement five times.
with reading_no_history():
    for _ in range(30):
        send_every_write()
        must(ADMIN, "GET", "/targets/1/status")
