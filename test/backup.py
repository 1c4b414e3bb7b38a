#!/usr/bin/env python3
"""Stands in for slow/backup.py, by making the row versions that 30 minutes of renewals would leave."""
from fleet import Fleet, add_target
from service import ADMIN, add_engineer, backup_running, run_sql, servers, within

GENERATORS = 1000


def age_leases(minutes):
    """Gives each live lease a version for every 10 s that has passed, and then 30 s from now."""
    renewals = "".join(
        f"update lease set expires_at = now() - interval '{ago}s' where status = 'live';"
        for ago in range(minutes * 60, 0, -10)
    )
    run_sql(f"""
        begin;
        alter table lease disable trigger user;
        {renewals}
        update lease set expires_at = clock_timestamp() + interval '30s' where status = 'live';
        alter table lease enable trigger user;
        commit;
        """)


with servers(1):
    token, target = add_engineer("search"), add_target("staging")
    fleet = Fleet(token, target, GENERATORS)
    with backup_running():
        age_leases(30)
        fleet.run(20)
        fleet.expect_all_renewed(within=5)
        lease = within(5, token, "POST", "/leases", fleet.wanted)
        within(5, token, "POST", f"/leases/{lease['id']}/release")
        assert within(5, ADMIN, "POST", f"/targets/{target}/stops")["revoked_leases"] == GENERATORS
