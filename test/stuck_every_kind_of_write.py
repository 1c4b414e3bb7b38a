#!/usr/bin/env python3
"""Sends a stuck target every kind of write, from every kind of caller, and more of them than a copy has
connections or usual places for requests. The same callers still get their usual answers elsewhere."""
import time
from concurrent.futures import ThreadPoolExecutor

from helpers.database import target_locked
from helpers.fleet import Fleet
from helpers.service import ADMIN, FAR, add_engineer, add_target, call, health, must, servers, timed

EACH = 80


def writes_to(target):
    """Returns the writes that give up on a target, and those of operators, which wait for it."""
    stop = must(ADMIN, "POST", f"/targets/{target}/stops")["id"]
    must(ADMIN, "POST", f"/stops/{stop}/lift")
    fleet = Fleet(engineer, target, 1)
    reservation, lease = fleet.wanted["reservation_id"], fleet.leases[0]["id"]
    impatient = [
        (engineer, "POST", "/reservations", {"target_id": target, "rate": 1, "ends_at": FAR}),
        (engineer, "POST", "/leases", fleet.wanted),
        (engineer, "POST", f"/leases/{lease}/renew", {"rate": 20}),
        (engineer, "POST", f"/leases/{lease}/release"),
        (engineer, "POST", f"/reservations/{reservation}/change", {"rate": 50}),
        (engineer, "POST", f"/reservations/{reservation}/cancel"),
        (ADMIN, "POST", f"/reservations/{reservation}/cancel"),
    ]
    patient = [
        (ADMIN, "PUT", f"/targets/{target}/ceiling", {"ceiling": 1_000_000_000}),
        (ADMIN, "POST", f"/targets/{target}/stops"),
        (ADMIN, "POST", f"/stops/{stop}/lift"),
    ]
    return impatient, patient


with servers(1), ThreadPoolExecutor(10 * EACH) as pool:
    engineer, stranger = add_engineer("search"), add_engineer("ads")
    stuck, other = add_target("stuck"), add_target("other")
    impatient, patient = writes_to(stuck)
    elsewhere = sum(writes_to(other), [])

    with target_locked(stuck):
        refused = [pool.submit(call, *write) for write in impatient * EACH]
        waiting = [pool.submit(must, *write) for write in patient * EACH]
        sent = time.monotonic()
        time.sleep(1)
        for write in elsewhere:
            timed(*write, within=10)
        assert health() == 200

        # Nor does anything wait that has no need of the lock.
        timed(ADMIN, "GET", f"/targets/{stuck}/status", within=10)
        assert call(engineer, "POST", "/leases/1/renew", {"rate": 0})[0] == 400
        assert call(stranger, "POST", "/leases/1/renew")[0] == 404
        assert call(engineer, "POST", f"/targets/{stuck}/stops")[0] == 403
        assert call(ADMIN, "POST", "/leases", {"padding": "x" * 70_000})[0] == 403

        assert {reply.result()[0] for reply in refused} == {503}
        print(f"the last 503 came after {time.monotonic() - sent:.1f} s")
        assert time.monotonic() - sent < 20
        assert not any(reply.done() for reply in waiting)
    for reply in waiting:
        reply.result()
