#!/usr/bin/env python3
"""Counts the pages that Postgres reads for a generator's writes. During a backup it keeps every version
of every row, so what a write reads, in any table, mustn't grow with the renewals that came before it."""
import secrets

from fleet import Fleet, add_target, age_leases
from service import add_engineer, backup_running, must, run_sql, servers, statistics, together

ROUNDS = 20


def for_each_table(statement):
    run_sql(f"select format('{statement}', relname) from pg_stat_user_tables \\gexec")


def pages_read():
    return statistics("select relname, heap_blks_hit + heap_blks_read from pg_statio_user_tables")


def pages_per_round():
    """Sends each of a generator's writes, and returns how much of each table that reads."""
    before = pages_read()
    with servers(1):
        for _ in range(ROUNDS):
            lease = must(token, "POST", "/leases", fleet.wanted, keys=[secrets.token_hex()])["id"]
            for rate in None, 20, 5:
                must(token, "POST", f"/leases/{lease}/renew", {"rate": rate})
            must(token, "POST", f"/leases/{lease}/release")
    read = {table: (count - before[table]) // ROUNDS for table, count in pages_read().items()}
    print(read, flush=True)
    return read


def renew_each(times):
    """Renews each lease that many times, from a full 30 s."""
    with servers(1):
        age_leases(0)
        for turn in range(times):
            assert all(together(len(fleet.leases), lambda i: fleet.renew(i, raises=turn % 3 == 0), workers=4))


with servers(1):
    token = add_engineer("search")
    fleet = Fleet(token, add_target("staging"), 200)

# A vacuum's reads would be counted too.
for_each_table("alter table %I set (autovacuum_enabled = off)")

with backup_running():
    renew_each(1)
    at_first = pages_per_round()
    renew_each(15)
    age_leases(60)
    with servers(1):
        assert fleet.renew(0, raises=False)

    # A write still reads the last 30 s of versions. Postgres may plan by what it last knew of the
    # tables, or by what they've become.
    for _ in range(2):
        grown = {table: pages for table, pages in pages_per_round().items() if pages > 2 * at_first[table] + 200}
        assert not grown, grown
        for_each_table("analyze %I")
