#!/usr/bin/env python3
"""Stands in for a backup of 30 minutes, with 1,000 generators on one target and none on another."""
from helpers.backups import expect_to_last_a_backup, start_fleets
from helpers.service import add_targets, servers

with servers(1):
    expect_to_last_a_backup(start_fleets(add_targets(2)[:1]))
