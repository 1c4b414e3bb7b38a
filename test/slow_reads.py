#!/usr/bin/env python3
"""Holds up reads once they have begun, while a lease or a reservation is extended and its first end passes."""
from concurrent.futures import ThreadPoolExecutor

from helpers.database import holding, run_sql, wait_until_blocked
from helpers.service import FAR, add_account, add_engineer, add_target, add_team, must, servers


def token_locked(account):
    """Holds the lock on an account's token, which its requests wait for."""
    return holding(f"select 1 from pg_advisory_xact_lock(hashtextextended(current_schema() || ' token', {account}))")


with servers(1), ThreadPoolExecutor(3) as pool:
    engineer = add_engineer("search")
    olga_id, olga = add_account("operator")
    add_target("staging", ceiling=1000)
    must(engineer, "POST", "/reservations", {"target_id": 1, "rate": 900, "ends_at": FAR})

    with token_locked(olga_id):
        first_expiry = run_sql("""
            insert into lease (reservation_id, target_id, team_id, holder_id, rate, expires_at)
            values (1, 1, 1, 2, 900, now() + interval '5s') returning expires_at
            """).strip()
        paths = ["/targets/1/status", "/leases/1", "/leases?only_live=true"]
        replies = [pool.submit(must, olga, "GET", path) for path in paths]
        wait_until_blocked(len(paths), replies)
        must(engineer, "POST", "/leases/1/renew")
        run_sql(f"select pg_sleep_until('{first_expiry}')")
        assert not any(reply.done() for reply in replies)

    # The lease was live all along.
    status, lease, live = (reply.result() for reply in replies)
    assert (status["leased_rate"], status["unleased_rate"]) == (900, 99), status
    assert lease["status"] == "live" and len(live["items"]) == 1, (lease, live)

with servers(1), ThreadPoolExecutor(1) as pool:
    target = add_target("other", ceiling=1000)
    stranger_id, stranger = add_account("engineer", add_team("ads"))
    with token_locked(stranger_id):
        first_end = run_sql(f"""
            insert into reservation (target_id, team_id, rate, starts_at, ends_at)
            values ({target}, 1, 900, now(), now() + interval '4s') returning ends_at
            """).strip()
        reply = pool.submit(must, stranger, "GET", f"/targets/{target}/capacity?ends_at={FAR}")
        wait_until_blocked(1, [reply])
        must(engineer, "POST", "/reservations/2/change", {"ends_at": FAR})
        run_sql(f"select pg_sleep_until('{first_end}')")
        assert not reply.done()

    # The reservation was running all along.
    assert (reply.result()["peak_rate"], reply.result()["reservable_rate"]) == (900, 99), reply.result()
