"""Counts the pages that Postgres reads for a generator's writes."""
import os
import secrets
import urllib.parse

from helpers.database import statistics
from helpers.service import must, servers

ROUNDS = 20


def pages_read():
    return statistics("""
        select relname, heap_blks_hit + heap_blks_read from pg_statio_user_tables union all
        select indexrelname, idx_blks_hit + idx_blks_read from pg_statio_user_indexes
        """)


def send_each_write(fleet):
    lease = must(fleet.token, "POST", "/leases", fleet.wanted, keys=[secrets.token_hex()])["id"]
    for rate in None, 20, 5:
        must(fleet.token, "POST", f"/leases/{lease}/renew", {"rate": rate})
    must(fleet.token, "POST", f"/leases/{lease}/release")


def pages_per_round(send, setting=None):
    """Returns how much of each table and index `send` reads, where Postgres has that setting."""
    url = os.environ["DATABASE_URL"]
    if setting:
        url += ("&" if "?" in url else "?") + "options=" + urllib.parse.quote(f"-c {setting}")
    before = pages_read()
    with servers(1, url):
        for _ in range(ROUNDS):
            send()
    return {name: (count - before[name]) // ROUNDS for name, count in pages_read().items()}


def grown(at_first, now):
    """Prints and returns the counts that have grown by more than the latest writes would explain."""
    more = {name: (at_first[name], pages) for name, pages in now.items() if pages > 2 * at_first[name] + 200}
    print(f"{sum(now.values())} pages", more or "", flush=True)
    return more
