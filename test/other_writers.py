#!/usr/bin/env python3
"""Has other programs make two writes that each keep the database's rules, and that break one together.
The second has to be refused, whatever its isolation level, and whether or not the first has committed."""
import itertools
import os
import subprocess
from concurrent.futures import ThreadPoolExecutor

from helpers.database import holding, run_sql, wait_until_blocked
from helpers.service import servers

LEVELS = "read committed", "repeatable read", "serializable"


def new_lease(rate, lasts):
    return f"""insert into lease (reservation_id, target_id, team_id, holder_id, rate, expires_at)
        values (:id, :id, 1, 1, {rate}, now() + interval '{lasts}')"""


def raised(rate):
    return f"update lease set rate = rate + 30, original_rate = rate where target_id = :id and rate = {rate}"


def changed(assignment):
    return f"update reservation set {assignment} where id = :id"


# The reservation is of 100 for 3 hours, and has leases of 20 and 30 for 1.
LOWER, SHORTEN = changed("rate = 60"), changed("ends_at = now() + interval '90m'")
CLASHES = [
    (new_lease(30, "1h"), new_lease(30, "1h")),
    (new_lease(30, "-1h"), new_lease(30, "1h")),
    (new_lease(30, "1h"), raised(20)),
    (new_lease(30, "-1h"), raised(20)),
    (raised(20), raised(30)),
    (new_lease(30, "1h"), LOWER),
    (raised(20), LOWER),
    (new_lease(1, "2h"), SHORTEN),
    ("update lease set expires_at = now() + interval '2h' where target_id = :id", SHORTEN),
]
ids = itertools.count(1)


def on_new_target(*writes):
    id = str(next(ids))
    run_sql(f"""
        insert into target (name, ceiling) values (:id, 1000);
        insert into reservation (target_id, team_id, rate, starts_at, ends_at)
          values (:id, 1, 100, now() - interval '3h', now() + interval '3h');
        {new_lease(20, "1h")}; {new_lease(30, "1h")}
        """.replace(":id", id))
    return [write.replace(":id", id) for write in writes]


def outcome(level, write, meanwhile=lambda: None):
    """Takes a snapshot, and then makes the write. Returns its error code, which is empty if it commits."""
    command = ["psql", "-qAt", "-v", "VERBOSITY=sqlstate", os.environ["DATABASE_URL"]]
    pipes = dict(stdin=subprocess.PIPE, stdout=subprocess.PIPE, stderr=subprocess.PIPE)
    with subprocess.Popen(command, text=True, **pipes) as other:
        print(f"begin isolation level {level}; select 1;", file=other.stdin, flush=True)
        other.stdout.readline()
        meanwhile()
        return other.communicate(f"{write}; commit;")[1].strip()[-5:]


with servers(1):
    run_sql("insert into team (name) values ('search')")

for level, clash in itertools.product(LEVELS, CLASHES):
    # A transaction whose snapshot is too old to judge by is told to run again.
    refusal = "23R01" if level == "read committed" else "40001"
    for pair in {clash, clash[::-1]}:
        assert outcome(level, *on_new_target(pair[1])) == "", (level, pair)

        first, second = on_new_target(*pair)
        assert outcome(level, second, meanwhile=lambda: run_sql(first)) == refusal, (level, pair)

        first, second = on_new_target(*pair)
        with ThreadPoolExecutor(1) as pool, holding(f"{first}; set constraints all immediate; select 1", commits=True):
            late = pool.submit(outcome, level, second)
            wait_until_blocked(1, [late])
        assert late.result() == refusal, (level, pair)

# Nor can a writer choose the tables that the rules read.
[too_much] = on_new_target(new_lease(51, "1h"))
own_table = "create temporary table reservation as select * from reservation; update reservation set rate = 999"
assert outcome("read committed", f"{own_table}; {too_much}") == "23R01"
