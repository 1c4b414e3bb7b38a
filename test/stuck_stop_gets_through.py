#!/usr/bin/env python3
"""Leaves a target's lock with someone who doesn't give it up. A stop has to get through in the end, while
other writes give up. The database's own timeouts decide that, and they don't follow a scene's clock."""
import signal
import time
from concurrent.futures import ThreadPoolExecutor, wait

from helpers.database import target_locked, wait_until_blocked
from helpers.service import ADMIN, FAR, add_engineer, add_target, call, must, servers

CONNECTIONS = 14  # A copy has this many for its transactions.
AT_THE_FRONT = 2  # So many of a target's queue wait for it in the database.


def queue_for_lock(pool, token, reservation):
    """Sends the first copy a request for a lease for each connection, and returns their replies to come."""
    lease = {"reservation_id": reservation, "rate": 1}
    replies = [pool.submit(call, token, "POST", "/leases", lease) for _ in range(CONNECTIONS)]
    wait_until_blocked(AT_THE_FRONT, replies)
    return replies


with servers(2) as copies, ThreadPoolExecutor(32) as pool:
    search = add_engineer("search")

    def add_reserved_target(name, token):
        target = add_target(name, ceiling=1000)
        return target, must(token, "POST", "/reservations", {"target_id": target, "rate": 100, "ends_at": FAR})["id"]

    # A busy copy freezes, or its machine drops off the network.
    target, reservation = add_reserved_target("staging", search)
    with target_locked(target):
        queued = queue_for_lock(pool, search, reservation)
        copies[0].send_signal(signal.SIGSTOP)
    began = time.monotonic()
    try:
        must(ADMIN, "POST", f"/targets/{target}/stops", copy=1)
    finally:
        copies[0].send_signal(signal.SIGCONT)
    print(f"a stop behind a frozen copy took {time.monotonic() - began:.1f} s")
    wait(queued)

    # Whoever holds one target, and for however long, the others carry on. Operators wait it out.
    ads = add_engineer("ads")
    target, reservation = add_reserved_target("stuck", search)
    _, other_reservation = add_reserved_target("other", ads)
    spare, _ = add_reserved_target("spare", ads)
    with target_locked(target):
        queued = queue_for_lock(pool, search, reservation)
        stop = pool.submit(must, ADMIN, "POST", f"/targets/{target}/stops", copy=1)
        elsewhere = [
            pool.submit(must, ads, "POST", "/leases", {"reservation_id": other_reservation, "rate": 1}),
            pool.submit(must, ADMIN, "POST", f"/targets/{spare}/stops"),
        ]
        for reply in elsewhere:
            reply.result(timeout=20)  # This is all that a generator has, if it renews every 10 s.

        # It isn't a 4xx, which would tell a generator to stop.
        assert [reply.result()[0] for reply in queued] == [503] * CONNECTIONS
        time.sleep(3)
        assert not stop.done()
    assert stop.result()["revoked_leases"] == 0
