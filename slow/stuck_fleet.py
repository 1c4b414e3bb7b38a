#!/usr/bin/env python3
"""Holds a target's row for 90 s. Then, with nothing held, 1,500 generators ramp at the same instant."""
import os
import sys
import threading

sys.path.insert(0, os.path.join(os.path.dirname(__file__), "../test"))
from fleet import Fleet, add_target
from service import add_engineer, servers, together
from stuck_fleet import hold_one_target

GENERATORS = 1500

with servers(1):
    hold_one_target(90)

    fleet, instant = Fleet(add_engineer("c"), add_target("busy"), GENERATORS), threading.Barrier(GENERATORS)
    fleet.run(10)
    fleet.answers.clear()

    def ramp(index):
        instant.wait()
        fleet.renew(index, raises=True)

    together(GENERATORS, ramp, workers=GENERATORS)
    fleet.expect_all_renewed(within=20)
