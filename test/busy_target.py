#!/usr/bin/env python3
"""Holds a target's row for 2 s. A booking that has to queue for it is saved once, with its idempotency key."""
import time
from concurrent.futures import ThreadPoolExecutor

from helpers.database import target_locked
from helpers.service import FAR, add_engineer, add_target, call, must, servers


def book():
    return call(engineer, "POST", "/reservations", {"target_id": 1, "rate": 600, "ends_at": FAR}, keys=["k"])


with servers(1), ThreadPoolExecutor(1) as pool:
    engineer = add_engineer("search")
    add_target("staging", ceiling=1000)
    with target_locked(1):
        queued = pool.submit(book)
        time.sleep(2)
        assert not queued.done()

    status, booked = queued.result()
    assert status == 201, booked
    assert book() == (201, booked)
    assert must(engineer, "GET", "/reservations")["items"] == [booked]
