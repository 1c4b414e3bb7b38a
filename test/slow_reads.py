#!/usr/bin/env python3
"""Holds up reads once they have begun, while a lease or a reservation is extended and its first end passes."""
import time
from concurrent.futures import ThreadPoolExecutor

from helpers.database import holding, lock_waiters, run_sql
from helpers.service import ADMIN, FAR, add_engineer, must, servers


def token_locked(account):
    """Holds the lock on an account's token, which its requests wait for."""
    return holding(f"select 1 from pg_advisory_xact_lock(hashtextextended(current_schema() || ' token', {account}))")


with servers(1), ThreadPoolExecutor(3) as pool:
    engineer = add_engineer("search")
    account = must(ADMIN, "POST", "/accounts", {"name": "olga", "role": "operator"})["id"]
    olga = must(ADMIN, "POST", f"/accounts/{account}/token")["token"]
    must(ADMIN, "POST", "/targets", {"name": "staging", "ceiling": 1000})
    must(engineer, "POST", "/reservations", {"target_id": 1, "rate": 900, "ends_at": FAR})

    with token_locked(account):
        first_expiry = run_sql("""
            insert into lease (reservation_id, target_id, team_id, holder_id, rate, expires_at)
            values (1, 1, 1, 2, 900, now() + interval '5s') returning expires_at
            """).strip()
        paths = ["/targets/1/status", "/leases/1", "/leases?only_live=true"]
        replies = [pool.submit(must, olga, "GET", path) for path in paths]
        while lock_waiters() < len(paths) and not any(reply.done() for reply in replies):
            time.sleep(0.05)
        must(engineer, "POST", "/leases/1/renew")
        run_sql(f"select pg_sleep_until('{first_expiry}')")
        assert not any(reply.done() for reply in replies)

    # The lease was live all along.
    status, lease, live = (reply.result() for reply in replies)
    assert (status["leased_rate"], status["unleased_rate"]) == (900, 99), status
    assert lease["status"] == "live" and len(live["items"]) == 1, (lease, live)

with servers(1), ThreadPoolExecutor(1) as pool:
    target = must(ADMIN, "POST", "/targets", {"name": "other", "ceiling": 1000})["id"]
    stranger = add_engineer("ads")
    with token_locked(account + 1):
        first_end = run_sql(f"""
            insert into reservation (target_id, team_id, rate, starts_at, ends_at)
            values ({target}, 1, 900, now(), now() + interval '4s') returning ends_at
            """).strip()
        reply = pool.submit(must, stranger, "GET", f"/targets/{target}/capacity?ends_at={FAR}")
        while lock_waiters() == 0 and not reply.done():
            time.sleep(0.05)
        must(engineer, "POST", "/reservations/2/change", {"ends_at": FAR})
        run_sql(f"select pg_sleep_until('{first_end}')")
        assert not reply.done()

    # The reservation was running all along.
    assert (reply.result()["peak_rate"], reply.result()["reservable_rate"]) == (900, 99), reply.result()
