#!/usr/bin/env python3
"""Holds one target's row while generators renew on it and on another. Those on the other keep their
leases. slow/stuck_for_90_seconds.py goes on for longer."""
from helpers.fleet import renew_beside_stuck_target
from helpers.service import servers

with servers(1):
    renew_beside_stuck_target(30)
