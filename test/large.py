#!/usr/bin/env python3
"""Sends each route that reads many rows to a crowded target, and prints how long it takes."""
import secrets
import time

from helpers.database import run_sql
from helpers.service import ADMIN, FAR, add_engineer, call, must, servers

TEAMS = 50  # Each has its full quota of reservations, and they all overlap.
LIVE_LEASES = 20_000
ENDED_LEASES = 200_000


def timed(token, method, path, body=None, status=200, keys=()):
    began = time.monotonic()
    answer, reply = call(token, method, path, body, keys=keys)
    print(f"{time.monotonic() - began:6.2f} s  {method} {path}")
    assert answer == status, (answer, reply)
    return reply


with servers(1):
    engineers = [add_engineer(f"team {n}") for n in range(TEAMS + 1)]
    must(ADMIN, "POST", "/targets", {"name": "staging", "ceiling": 1_000_000_000})
    newest = engineers[-1]
    mine = must(newest, "POST", "/reservations", {"target_id": 1, "rate": 100_000, "ends_at": FAR})

    # The rules would check each row against all the others, so they're off while it's filled.
    run_sql(f"""
        alter table reservation disable trigger user;
        alter table lease disable trigger user;
        insert into reservation (target_id, team_id, rate, starts_at, ends_at)
          select 1, team, 10000, now() - random() * interval '1 day', now() + (1 + random()) * interval '1 day'
          from generate_series(1, {TEAMS}) team, generate_series(1, 1000);
        insert into lease (reservation_id, target_id, team_id, holder_id, rate, status, expires_at)
          select {mine['id']}, 1, {mine['team_id']}, 1, 1, 'expired', now() from generate_series(1, {ENDED_LEASES});
        insert into lease (reservation_id, target_id, team_id, holder_id, key_hash, rate, expires_at)
          select {mine['id']}, 1, {mine['team_id']}, 1, sha256(int4send(n)), 1, now() + interval '1h'
          from generate_series(1, {LIVE_LEASES}) n;
        alter table reservation enable trigger user;
        alter table lease enable trigger user;
        analyze reservation, lease;
        """)
    reserved = 100_000 + TEAMS * 1000 * 10_000

    room = timed(newest, "GET", f"/targets/1/capacity?ends_at={FAR}")["reservable_rate"]
    assert room == 999_999_999 - reserved
    booking = {"target_id": 1, "rate": room, "ends_at": FAR}
    assert timed(engineers[0], "POST", "/reservations", booking, 409)["code"] == "over_quota"
    assert timed(newest, "POST", "/reservations", {**booking, "rate": room + 1}, 409)["code"] == "over_ceiling"
    last = timed(newest, "POST", "/reservations", booking, 201)
    timed(newest, "POST", f"/reservations/{last['id']}/cancel")

    change = f"/reservations/{mine['id']}/change"
    assert timed(newest, "POST", change, {"rate": 100_000 + room + 1}, 409)["code"] == "over_ceiling"
    timed(newest, "POST", change, {"rate": 100_000 + room, "ends_at": "9999-12-31T23:59:59.999999Z"})
    assert timed(newest, "POST", change, {"rate": LIVE_LEASES - 1}, 409)["code"] == "reservation_in_use"
    assert timed(newest, "POST", change, {"rate": 100_000})["held_rate"] is None
    timed(ADMIN, "PUT", "/targets/1/ceiling", {"ceiling": reserved + 1})

    # This key is about as long as a request's headers may be.
    wanted, keys = {"reservation_id": mine["id"], "rate": 1}, [secrets.token_hex(15_000)]
    keyed = timed(newest, "POST", "/leases", wanted, 201, keys)["id"]
    assert timed(newest, "POST", "/leases", wanted, 201, keys)["id"] == keyed
    timed(newest, "POST", f"/leases/{keyed}/release")

    lease = timed(newest, "POST", "/leases", wanted, 201)
    timed(newest, "POST", f"/leases/{lease['id']}/renew")
    spare = 100_000 - LIVE_LEASES
    for rate, status in (1_000_000_000, 409), (spare + 1, 409), (spare, 200), (1, 200):
        timed(newest, "POST", f"/leases/{lease['id']}/renew", {"rate": rate}, status)
    timed(newest, "POST", f"/leases/{lease['id']}/release")
    assert len(timed(ADMIN, "GET", "/leases?target_id=1&only_live=true")["items"]) == 100
    assert len(timed(ADMIN, "GET", "/reservations?target_id=1")["items"]) == 100
    assert timed(ADMIN, "GET", "/targets/1/status")["leased_rate"] == LIVE_LEASES

    # When a large test ends, all of its leases lapse together, and each generator's next call is
    # refused. Those calls mustn't write to the lapsed rows, only to roll that back.
    run_sql(f"""
        alter table lease disable trigger user;
        insert into lease (reservation_id, target_id, team_id, holder_id, rate, expires_at)
          select {mine['id']}, 1, {mine['team_id']}, {lease['holder_id']}, 1, now() from generate_series(1, {LIVE_LEASES});
        alter table lease enable trigger user;
        """)
    assert timed(newest, "POST", f"/leases/{lease['id'] + 1}/renew", status=409)["code"] == "lease_expired"
    timed(newest, "POST", "/leases", {"reservation_id": mine["id"], "rate": 100_000}, 409)
    assert int(run_sql(f"select count(*) from lease where id > {lease['id']} and xmax::text <> '0'")) == 0

    stop = timed(ADMIN, "POST", "/targets/1/stops", status=201)
    assert stop["revoked_leases"] == LIVE_LEASES
    assert timed(ADMIN, "GET", "/targets/1/status")["draining_rate"] == LIVE_LEASES

    # Each of these has to wait for all the leases that the first stop revoked.
    second = timed(ADMIN, "POST", "/targets/1/stops", status=201)
    assert second["liftable_at"] == stop["liftable_at"]
    assert timed(ADMIN, "POST", f"/stops/{second['id']}/lift", status=409)["code"] == "still_draining"
    assert timed(newest, "POST", f"/reservations/{mine['id']}/cancel")["ends_at"] == stop["liftable_at"]

    # A change revokes all but one of as many leases.
    must(ADMIN, "POST", "/targets", {"name": "other", "ceiling": 1_000_000_000})
    busy = must(newest, "POST", "/reservations", {"target_id": 2, "rate": LIVE_LEASES, "ends_at": FAR})
    run_sql(f"""
        alter table lease disable trigger user;
        insert into lease (reservation_id, target_id, team_id, holder_id, rate, expires_at)
          select {busy['id']}, 2, {busy['team_id']}, 1, 1, now() + interval '1h' from generate_series(1, {LIVE_LEASES});
        alter table lease enable trigger user;
        """)
    lowered = timed(newest, "POST", f"/reservations/{busy['id']}/change", {"rate": 1, "revoke": True})
    assert lowered["held_rate"] == LIVE_LEASES
    assert timed(ADMIN, "GET", "/targets/2/status")["draining_rate"] == LIVE_LEASES - 1
