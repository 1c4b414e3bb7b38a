#!/usr/bin/env python3
"""backup.py CASE [quick] runs 1,000 generators through a backup of 30 minutes, or through its stand-in."""
import os
import sys
from unittest import mock

sys.path.insert(0, os.path.join(os.path.dirname(__file__), "../test"))
from helpers.backups import age_leases, backup_running, expect_to_last_a_backup, skip_ahead, start_fleets
from helpers.database import run_sql
from helpers.service import add_targets, servers


def one_target():
    expect_to_last_a_backup(start_fleets(add_targets(1)), is_full_length)


def two_targets():
    expect_to_last_a_backup(start_fleets(add_targets(2)[:1]), is_full_length)


def in_use():
    """There are 400 targets, 2,000 reservations and 5,000 ended leases, and there has been a backup."""
    fleets = start_fleets([add_targets(400)[200]])
    run_sql("""
        insert into reservation (target_id, team_id, rate, starts_at, ends_at)
          select 1 + n % 400, 1, 100, now() - interval '1 day', now() + (n - 1000) * interval '1 minute'
          from generate_series(2, 2000) n;
        insert into lease (reservation_id, target_id, team_id, holder_id, rate, status, expires_at)
          select id, target_id, 1, 2, 10, (array['expired', 'released', 'revoked'])[1 + n % 3], now() - interval '20h'
          from generate_series(1, 5000) n join reservation on id = 1 + n % 2000
        """)
    with backup_running():
        skip_ahead(fleets, 30)
    run_sql("vacuum analyze target, reservation, lease, target_turn, st_rule_turns")
    age_leases(0)
    expect_to_last_a_backup(fleets, is_full_length, visits_a_second=5)


def two_busy():
    expect_to_last_a_backup(start_fleets(add_targets(20)[5::10]), is_full_length)


def many_busy():
    expect_to_last_a_backup(start_fleets(add_targets(400)[:200]), is_full_length)


def added_targets():
    expect_to_last_a_backup(start_fleets(add_targets(1)), is_full_length, in_minute_10=lambda: add_targets(9))


def upgraded():
    """An earlier build, which OLD_PROGRAM names, has left 20 targets."""
    expect_to_last_a_backup(start_fleets([7]), is_full_length)


cases = {case.__name__: case for case in (one_target, two_targets, in_use, two_busy, many_busy, added_targets, upgraded)}
if len(sys.argv) < 2 or sys.argv[1] not in cases or sys.argv[2:] not in ([], ["quick"]):
    sys.exit(f"{__doc__}\nCASE is one of {', '.join(cases)}.")
case, is_full_length = cases[sys.argv[1]], len(sys.argv) == 2

if case is upgraded:
    with mock.patch.dict(os.environ, PROGRAM=os.environ["OLD_PROGRAM"]), servers(1):
        add_targets(20)

with servers(1):
    case()
