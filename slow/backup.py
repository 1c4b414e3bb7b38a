#!/usr/bin/env python3
"""Runs 1,000 generators through a backup of 30 minutes."""
import os
import sys
import time
from concurrent.futures import ThreadPoolExecutor

sys.path.insert(0, os.path.join(os.path.dirname(__file__), "../test"))
from fleet import Fleet, add_target
from service import ADMIN, add_engineer, backup_running, servers, within

MINUTES = 30

with servers(1), ThreadPoolExecutor(1) as pool:
    token, target = add_engineer("search"), add_target("staging")
    fleet = Fleet(token, target, 1000)
    with backup_running():
        running = pool.submit(fleet.run, MINUTES * 60)
        for _ in range(MINUTES - 1):
            time.sleep(60)
            fleet.report(latest=6000)
        time.sleep(30)
        lease = within(5, token, "POST", "/leases", fleet.wanted)
        within(5, token, "POST", f"/leases/{lease['id']}/release")
        running.result()
        assert within(5, ADMIN, "POST", f"/targets/{target}/stops")["revoked_leases"] == 1000
    fleet.expect_all_renewed(within=5)
