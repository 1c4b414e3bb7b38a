#!/usr/bin/env python3
"""Races bookings, changes, leases, ramps and an emergency stop across two copies of the built server."""
import threading
import time
from concurrent.futures import ThreadPoolExecutor

from helpers.database import holding, wait_until_blocked
from helpers.service import ADMIN, FAR, add_engineer, add_target, call, must, servers, together

with servers(2):
    engineers = [add_engineer("search"), add_engineer("ads")]
    target = add_target("staging", ceiling=1_000_000)

    # Ten would reach the ceiling, so nine fit.
    booking = {"target_id": target, "rate": 100_000, "ends_at": FAR}
    replies = together(64, lambda i: call(engineers[i // 2 % 2], "POST", "/reservations", booking, i % 2))
    assert sorted(status for status, _ in replies) == [201] * 9 + [409] * 55, replies
    held = [(engineers[i // 2 % 2], reply["id"]) for i, (status, reply) in enumerate(replies) if status == 201]

    # There's room for one of them to grow by half.
    def change(index, rate):
        token, reservation = held[index]
        return call(token, "POST", f"/reservations/{reservation}/change", {"rate": rate}, index % 2)[0]

    assert sorted(together(9, lambda i: change(i, 150_000))) == [200] + [409] * 8
    assert together(9, lambda i: change(i, 100_000)) == [200] * 9

    token, reservation = held[0]
    lease = {"reservation_id": reservation, "rate": 10_000}
    replies = together(64, lambda i: call(token, "POST", "/leases", lease, i % 2))
    assert sorted(status for status, _ in replies) == [201] * 10 + [409] * 54, replies

    # Generators take and renew leases flat out, and the stop comes in the middle.
    stop_answered = threading.Event()

    def generate(index):
        token, reservation = held[1 + index % 8]
        given = []
        while True:
            was_stopped = stop_answered.is_set()
            status, reply = call(token, "POST", "/leases", {"reservation_id": reservation, "rate": 1}, index % 2)
            if status != 201:
                assert (status, reply["code"]) == (409, "target_stopped"), reply
                break
            assert not was_stopped, "a lease was given after the stop"
            given.append(reply["id"])
            status, reply = call(token, "POST", f"/leases/{reply['id']}/renew", copy=1 - index % 2)
            assert status == 200 or reply["code"] == "lease_revoked", reply

        for lease_id in given:
            status, reply = call(token, "POST", f"/leases/{lease_id}/renew", copy=index % 2)
            assert (status, reply["code"]) == (409, "lease_revoked"), reply
        return len(given)

    def order_stop():
        time.sleep(2)
        began = time.monotonic()
        stop = must(ADMIN, "POST", f"/targets/{target}/stops")
        stop_answered.set()
        print(f"the stop took {time.monotonic() - began:.2f} s")
        return stop["revoked_leases"]

    revoked, *given = together(25, lambda i: generate(i) if i else order_stop())
    print(f"it revoked {revoked} leases")
    assert revoked == 10 + sum(given), (revoked, given)
    assert must(ADMIN, "GET", f"/targets/{target}/status", copy=1)["teams"] == []

    # However many leases get in before a lower rate, those that are left fit it, and the rest are held.
    target = add_target("other", ceiling=1000)
    reservation = must(token, "POST", "/reservations", {"target_id": target, "rate": 600, "ends_at": FAR})["id"]

    def lease_or_lower(index):
        if index == 40:
            return call(token, "POST", f"/reservations/{reservation}/change", {"rate": 50, "revoke": True})[0]
        return call(token, "POST", "/leases", {"reservation_id": reservation, "rate": 10}, index % 2)[0]

    statuses = together(80, lease_or_lower)
    assert set(statuses) == {200, 201, 409}, statuses
    status = must(ADMIN, "GET", f"/targets/{target}/status", copy=1)
    rates = status["reserved_rate"], status["leased_rate"], status["draining_rate"]
    assert rates == (600, 50, 10 * statuses.count(201) - 50), status

    # There's room for ten of twenty leases to double.
    reservation = must(token, "POST", "/reservations", {"target_id": target, "rate": 300, "ends_at": FAR})["id"]
    ids = [must(token, "POST", "/leases", {"reservation_id": reservation, "rate": 10})["id"] for _ in range(20)]

    def ramp(index, rate):
        return call(token, "POST", f"/leases/{ids[index]}/renew", {"rate": rate}, index % 2)[0]

    assert sorted(together(20, lambda i: ramp(i, 20))) == [200] * 10 + [409] * 10
    assert together(20, lambda i: ramp(i, 10)) == [200] * 20

    # Another program takes what's left, without the target's lock. The database makes a raise wait
    # for that, and then refuses it.
    rest = f"""insert into lease (reservation_id, target_id, team_id, holder_id, rate, expires_at)
        select reservation_id, target_id, team_id, holder_id, 100, expires_at from lease where id = {ids[0]}
        returning 1"""
    with ThreadPoolExecutor(1) as pool, holding(rest, commits=True):
        raised = pool.submit(ramp, 0, 11)
        wait_until_blocked(1, [raised])
    assert raised.result() == 500
    assert must(token, "GET", f"/leases/{ids[0]}")["rate"] == 10
