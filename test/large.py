#!/usr/bin/env python3
"""Sends each route that reads many rows to a crowded target, and prints how long it takes."""
import secrets

from helpers.database import run_sql, run_without_triggers
from helpers.service import ADMIN, FAR, add_engineer, add_target, must, servers, timed

TEAMS = 50  # Each has its full quota of reservations, and they all overlap.
LIVE_LEASES = 20_000
ENDED_LEASES = 200_000

with servers(1):
    engineers = [add_engineer(f"team {n}") for n in range(TEAMS + 1)]
    add_target("staging")
    newest = engineers[-1]
    mine = must(newest, "POST", "/reservations", {"target_id": 1, "rate": 100_000, "ends_at": FAR})

    # The rules would check each row against all the others, so they're off while it's filled.
    run_without_triggers(["reservation", "lease"], f"""
        insert into reservation (target_id, team_id, rate, starts_at, ends_at)
          select 1, team, 10000, now() - random() * interval '1 day', now() + (1 + random()) * interval '1 day'
          from generate_series(1, {TEAMS}) team, generate_series(1, 1000);
        insert into lease (reservation_id, target_id, team_id, holder_id, rate, status, expires_at)
          select {mine['id']}, 1, {mine['team_id']}, 1, 1, 'expired', now() from generate_series(1, {ENDED_LEASES});
        insert into lease (reservation_id, target_id, team_id, holder_id, key_hash, rate, expires_at)
          select {mine['id']}, 1, {mine['team_id']}, 1, sha256(int4send(n)), 1, now() + interval '1h'
          from generate_series(1, {LIVE_LEASES}) n
        """)
    run_sql("analyze reservation, lease")
    reserved = 100_000 + TEAMS * 1000 * 10_000

    room = timed(newest, "GET", f"/targets/1/capacity?ends_at={FAR}", status=200)["reservable_rate"]
    assert room == 999_999_999 - reserved
    booking = {"target_id": 1, "rate": room, "ends_at": FAR}
    assert timed(engineers[0], "POST", "/reservations", booking, status=409)["code"] == "over_quota"
    assert timed(newest, "POST", "/reservations", {**booking, "rate": room + 1}, status=409)["code"] == "over_ceiling"
    last = timed(newest, "POST", "/reservations", booking, status=201)
    timed(newest, "POST", f"/reservations/{last['id']}/cancel", status=200)

    change = f"/reservations/{mine['id']}/change"
    assert timed(newest, "POST", change, {"rate": 100_000 + room + 1}, status=409)["code"] == "over_ceiling"
    timed(newest, "POST", change, {"rate": 100_000 + room, "ends_at": "9999-12-31T23:59:59.999999Z"}, status=200)
    assert timed(newest, "POST", change, {"rate": LIVE_LEASES - 1}, status=409)["code"] == "reservation_in_use"
    assert timed(newest, "POST", change, {"rate": 100_000}, status=200)["held_rate"] is None
    timed(ADMIN, "PUT", "/targets/1/ceiling", {"ceiling": reserved + 1}, status=200)

    # This key is about as long as a request's headers may be.
    wanted, keys = {"reservation_id": mine["id"], "rate": 1}, [secrets.token_hex(15_000)]
    keyed = timed(newest, "POST", "/leases", wanted, status=201, keys=keys)["id"]
    assert timed(newest, "POST", "/leases", wanted, status=201, keys=keys)["id"] == keyed
    timed(newest, "POST", f"/leases/{keyed}/release", status=200)

    lease = timed(newest, "POST", "/leases", wanted, status=201)
    timed(newest, "POST", f"/leases/{lease['id']}/renew", status=200)
    spare = 100_000 - LIVE_LEASES
    for rate, status in (1_000_000_000, 409), (spare + 1, 409), (spare, 200), (1, 200):
        timed(newest, "POST", f"/leases/{lease['id']}/renew", {"rate": rate}, status=status)
    timed(newest, "POST", f"/leases/{lease['id']}/release", status=200)
    assert len(timed(ADMIN, "GET", "/leases?target_id=1&only_live=true", status=200)["items"]) == 100
    assert len(timed(ADMIN, "GET", "/reservations?target_id=1", status=200)["items"]) == 100
    assert timed(ADMIN, "GET", "/targets/1/status", status=200)["leased_rate"] == LIVE_LEASES

    # When a large test ends, all of its leases lapse together, and each generator's next call is
    # refused. Those calls mustn't write to the lapsed rows, only to roll that back.
    run_without_triggers(["lease"], f"""
        insert into lease (reservation_id, target_id, team_id, holder_id, rate, expires_at)
          select {mine['id']}, 1, {mine['team_id']}, {lease['holder_id']}, 1, now()
          from generate_series(1, {LIVE_LEASES})
        """)
    assert timed(newest, "POST", f"/leases/{lease['id'] + 1}/renew", status=409)["code"] == "lease_expired"
    timed(newest, "POST", "/leases", {"reservation_id": mine["id"], "rate": 100_000}, status=409)
    assert int(run_sql(f"select count(*) from lease where id > {lease['id']} and xmax::text <> '0'")) == 0

    stop = timed(ADMIN, "POST", "/targets/1/stops", status=201)
    assert stop["revoked_leases"] == LIVE_LEASES
    assert timed(ADMIN, "GET", "/targets/1/status", status=200)["draining_rate"] == LIVE_LEASES

    # Each of these has to wait for all the leases that the first stop revoked.
    second = timed(ADMIN, "POST", "/targets/1/stops", status=201)
    assert second["liftable_at"] == stop["liftable_at"]
    assert timed(ADMIN, "POST", f"/stops/{second['id']}/lift", status=409)["code"] == "still_draining"
    assert timed(newest, "POST", f"/reservations/{mine['id']}/cancel", status=200)["ends_at"] == stop["liftable_at"]

    # A change revokes all but one of as many leases.
    add_target("other")
    busy = must(newest, "POST", "/reservations", {"target_id": 2, "rate": LIVE_LEASES, "ends_at": FAR})
    run_without_triggers(["lease"], f"""
        insert into lease (reservation_id, target_id, team_id, holder_id, rate, expires_at)
          select {busy['id']}, 2, {busy['team_id']}, 1, 1, now() + interval '1h' from generate_series(1, {LIVE_LEASES})
        """)
    lowered = timed(newest, "POST", f"/reservations/{busy['id']}/change", {"rate": 1, "revoke": True}, status=200)
    assert lowered["held_rate"] == LIVE_LEASES
    assert timed(ADMIN, "GET", "/targets/2/status", status=200)["draining_rate"] == LIVE_LEASES - 1
