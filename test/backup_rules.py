#!/usr/bin/env python3
"""A backup changes no answer. With two targets, G has 60 of a reservation of 100, and H has 40."""
import os
import subprocess
import time

from helpers.backups import age_leases, age_turns, backup_running
from helpers.database import run_sql
from helpers.service import FAR, add_engineer, add_targets, call, must, servers


def renew_g(rate=None):
    status, reply = call(token, "POST", f"/leases/{g}/renew", {"rate": rate})
    return status, reply.get("code") or reply["rate"]


with servers(1):
    token, (target, _) = add_engineer("search"), add_targets(2)
    reservation = must(token, "POST", "/reservations", {"target_id": target, "rate": 100, "ends_at": FAR})["id"]
    g, h = (must(token, "POST", "/leases", {"reservation_id": reservation, "rate": rate})["id"] for rate in (60, 40))

    with backup_running():
        age_turns(target, 360)
        age_leases(30)
        run_sql("analyze lease, target_turn")

        raised = f"update lease set rate = 61, original_rate = 60 where id = {g}"
        for _ in range(3):
            assert renew_g(61) == (409, "reservation_full")
            other = subprocess.run(["psql", os.environ["DATABASE_URL"], "-c", raised], capture_output=True, text=True)
            assert "raised_lease_fits_reservation" in other.stderr, other
            assert renew_g() == (200, 60)
            time.sleep(5)

        assert renew_g() == (200, 60)
        while must(token, "GET", f"/leases/{h}")["status"] == "live":
            time.sleep(1)
            assert renew_g() == (200, 60)
        assert renew_g(100) == (200, 100)
