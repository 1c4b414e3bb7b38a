#!/usr/bin/env python3
"""Counts the pages that Postgres reads for a generator's writes. During a backup it keeps every version
of every row, so what a write reads, in any table, mustn't grow with the renewals that came before it."""
from helpers.backups import age_leases, backup_running
from helpers.database import for_each_table
from helpers.fleet import Fleet
from helpers.pages import grown, pages_per_round, send_each_write
from helpers.service import add_engineer, add_target, servers, together


def renew_each(times):
    """Renews each lease that many times, from a full 30 s."""
    with servers(1):
        age_leases(0)
        for turn in range(times):
            assert all(together(len(fleet.leases), lambda i: fleet.renew(i, raises=turn % 3 == 0), workers=4))


with servers(1):
    token = add_engineer("search")
    fleet = Fleet(token, add_target("staging"), 200)

# A vacuum's reads would be counted too.
for_each_table("alter table %I set (autovacuum_enabled = off)")

with backup_running():
    renew_each(1)
    at_first = pages_per_round(lambda: send_each_write(fleet))
    renew_each(15)
    age_leases(60)
    with servers(1):
        assert fleet.renew(0, raises=False)

    # A write still reads the last 30 s of versions. Postgres may plan by what it last knew of the
    # tables, or by what they've become.
    for _ in range(2):
        assert not grown(at_first, pages_per_round(lambda: send_each_write(fleet)))
        for_each_table("analyze %I")
