#!/usr/bin/env python3
"""Stands in for slow/backup.py, by making the row versions that 30 minutes of renewals would leave."""
from fleet import Fleet, add_target, age_leases
from service import ADMIN, add_engineer, backup_running, servers, within

GENERATORS = 1000

with servers(1):
    token, target = add_engineer("search"), add_target("staging")
    fleet = Fleet(token, target, GENERATORS)
    with backup_running():
        age_leases(30)
        fleet.run(20)
        fleet.expect_all_renewed(within=5)
        lease = within(5, token, "POST", "/leases", fleet.wanted)
        within(5, token, "POST", f"/leases/{lease['id']}/release")
        assert within(5, ADMIN, "POST", f"/targets/{target}/stops")["revoked_leases"] == GENERATORS
