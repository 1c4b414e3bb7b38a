#!/usr/bin/env python3
"""Holds a target's row for 90 s. Then, with nothing held, 1,500 generators ramp at the same instant."""
import os
import sys
import threading

sys.path.insert(0, os.path.join(os.path.dirname(__file__), "../test"))
from helpers.fleet import Fleet, renew_beside_stuck_target
from helpers.service import add_engineer, add_target, servers, together

GENERATORS = 1500

with servers(1):
    renew_beside_stuck_target(90)

    fleet, instant = Fleet(add_engineer("c"), add_target("busy"), GENERATORS), threading.Barrier(GENERATORS)
    fleet.run(10)
    fleet.answers.clear()

    def ramp(index):
        instant.wait()
        fleet.renew(index, raises=True)

    together(GENERATORS, ramp, workers=GENERATORS)
    fleet.expect_all_renewed(within=20)
