#!/usr/bin/env python3
"""Asks two copies of the built server for a lease with one idempotency key, and restarts them."""
from helpers.service import ADMIN, FAR, add_engineer, add_target, call, must, servers, together

BOOKING = {"target_id": 1, "rate": 900, "ends_at": FAR}
LEASE = {"reservation_id": 1, "rate": 10}

with servers(2):
    engineer = add_engineer("search")
    add_target("staging", ceiling=1000)
    must(engineer, "POST", "/reservations", BOOKING)

    replies = together(20, lambda i: call(engineer, "POST", "/leases", LEASE, i % 2, keys=["k"]))
    assert [status for status, _ in replies] == [201] * 20, replies
    ids = {reply["id"] for _, reply in replies}
    assert len(ids) == 1, ids
    assert must(ADMIN, "GET", "/targets/1/status")["leased_rate"] == 10

    # A scene's client can't send these.
    for keys in [""], ["k", "k"], ["k", "j"], [b"\xff"]:
        refused = call(engineer, "POST", "/leases", LEASE, keys=keys)
        assert refused[0] == 400 and refused == call(engineer, "POST", "/reservations", BOOKING, keys=keys), refused

with servers(2):
    for copy in range(2):
        status, reply = call(engineer, "POST", "/leases", LEASE, copy, keys=["k"])
        assert status == 201 and {reply["id"]} == ids, reply
