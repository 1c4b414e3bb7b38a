#!/usr/bin/env python3
"""Holds one target's row while generators renew on it and on another. slow/stuck_fleet.py goes on for longer."""
import time
from concurrent.futures import ThreadPoolExecutor

from fleet import Fleet, add_target
from service import add_engineer, health, servers, target_locked


def hold_one_target(seconds):
    a, b, x, y = add_engineer("a"), add_engineer("b"), add_target("x"), add_target("y")
    stuck, others = Fleet(a, x, 300), [Fleet(a, y, 50), Fleet(b, y, 50)]
    with ThreadPoolExecutor(3) as pool, target_locked(x):
        ends = time.monotonic() + seconds
        running = [pool.submit(fleet.run, seconds) for fleet in [stuck, *others]]
        while time.monotonic() < ends:
            assert health() == 200
            time.sleep(0.5)
    for fleet in running:
        fleet.result()
    assert 503 in stuck.report()[0]
    for fleet in others:
        fleet.expect_all_renewed(within=10)


if __name__ == "__main__":
    with servers(1):
        hold_one_target(30)
