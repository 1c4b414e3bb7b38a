# Load Window Coordinator

An HTTP service on Postgres that keeps teams from overwhelming a shared test environment together. Operators give each *target* a ceiling in requests per second. Engineers reserve a rate on it for a span of time, and their traffic generators take out 30-second *leases* on that rate. An emergency stop revokes every lease on a target.

## Running it
`stet build` writes the server to tmp/main. It needs Postgres 14 or later, and creates its own tables. Several copies can share a database.

    export ADMIN_TOKEN=$(openssl rand -hex 16)
    kit/bin/with-database tmp/main &

That serves http://127.0.0.1:8080 on a development database. For your own, set `DATABASE_URL` and run the server directly. `HOST` and `PORT` say where it listens, and `HOSTS` lists the names that it answers to. It speaks plain HTTP, so put TLS in front of it. `ADMIN_TOKEN` signs in as the first operator.

    api() { curl -s -w '\n' -H "Authorization: Bearer $1" "127.0.0.1:8080$2" "${@:3}"; }

    api $ADMIN_TOKEN /targets --json '{"name": "staging", "ceiling": 1000}'
    api $ADMIN_TOKEN /teams --json '{"name": "search"}'
    api $ADMIN_TOKEN /accounts --json '{"name": "ann", "role": "engineer", "team_id": 1}'
    ANN=$(api $ADMIN_TOKEN /accounts/2/token -X POST | cut -d '"' -f 4)

    api $ANN /reservations --json '{"target_id": 1, "rate": 600, "ends_at": "2099-01-01T00:00:00Z"}'
    api $ANN /leases --json '{"reservation_id": 1, "rate": 250}'
    api $ANN /leases/1/renew -X POST
    api $ADMIN_TOKEN /targets/1/status

    api $ADMIN_TOKEN /targets/1/stops -X POST
    api $ANN /leases/1/renew -X POST            # 409 lease_revoked
    sleep 30; api $ADMIN_TOKEN /stops/1/lift -X POST

## Routes
An account is an `operator`, or else an `engineer` or a `generator` in one team. Operators see all reservations and leases. Others see their team's, and get 404 for the rest.

| Route | Who | Input, and what it does |
|-|-|-|
| `POST`, `GET /teams` | operator | `name` |
| `POST`, `GET /accounts` | operator | `name`, `role`, and `team_id` unless it's an operator |
| `POST`, `DELETE /accounts/:id/token` | operator | Replaces the account's token, which is shown once, or revokes it |
| `POST /targets` | operator | `name`, `ceiling` |
| `GET /targets`, `/targets/:id` | any account | |
| `PUT /targets/:id/ceiling` | operator | `ceiling` |
| `GET /targets/:id/capacity` | any account | `?ends_at`, and optionally `starts_at`. The span's `peak_rate`, and the `reservable_rate` that a booking could have |
| `GET /targets/:id/status` | operator | The `teams` that hold live leases, the `stops` in force, and the rates that are reserved, reservable, leased and unleased at this instant |
| `POST /reservations` | engineer | `target_id`, `rate`, `ends_at`, and optionally `starts_at` |
| `GET /reservations`, `/reservations/:id` | any account | Filter by `?target_id` or `ends_after` |
| `POST /reservations/:id/cancel` | engineer, operator | Revokes its leases, and frees its rate once they would have run out |
| `POST /leases` | engineer, generator | `reservation_id`, `rate` |
| `POST /leases/:id/renew` | its holder | Gives it 30 seconds from now, or until the reservation ends |
| `POST /leases/:id/release` | its holder | Frees its rate at once |
| `GET /leases`, `/leases/:id` | any account | Filter by `?target_id`, `reservation_id` or `only_live=true` |
| `POST /targets/:id/stops` | operator | Orders an emergency stop. It takes no body |
| `GET /targets/:id/stops` | any account | Newest first |
| `POST /stops/:id/lift` | operator | Allowed from the stop's `liftable_at`, when the leases that it revoked would have run out |
| `GET /healthz` | no token needed | |

Times are RFC 3339. A list has up to 100 `items`, and a `next` to pass as `?after`. Send an `idempotency-key` header to retry a booking safely.

An error is `{"error": "…"}`. When one of the service's rules refuses a request, that's a 409 with a `code`: `name_taken`, `over_ceiling`, `over_quota`, `target_stopped`, `still_draining`, `reservation_not_started`, `reservation_ended`, `reservation_canceled`, `reservation_full`, `lease_expired`, `lease_released` or `lease_revoked`.

**A generator has to keep its side,** since the service never sees the traffic. Send at no more than the lease's rate, and renew about every 10 seconds. Stop as soon as a renewal gets a 4xx, and in any case `ms_left` after you *sent* the last request that succeeded. Stop before you release.

## What's checked
**Proved,** of the functions that make the decisions (src/capacity.stet, src/leasing.stet):
- Given reservations that are under the ceiling at every instant, a booking fits exactly when they still would be with it. The peak and the reservable rate of a span are exact.
- Given the rates already leased, a lease is granted exactly when its target isn't stopped, its reservation is running and not canceled, and it fits within the reservation and under the ceiling. It lasts at most 30 seconds, and ends by the reservation's end.
- A revoked, released or expired lease isn't renewed, and nor is any on a stopped target. A renewal never shortens a lease, and never extends one beyond 30 seconds from now or the reservation's end.

Reading the right rows for those functions, saving their answers and taking the target's lock are only tested.

**Checked by the database at each commit,** whichever program writes (src/database.stet): a new reservation or a lower ceiling leaves the total under the ceiling; live leases fit within their reservation's rate, and end by its end; a stopped target or a canceled reservation has no live lease; and a lease that's stored as ended is never updated.

**Only tested:** who may see and do what, the wait before a revoked lease's rate is used again, and the status report. The tests in src/scenes/ include races, crashes and a comparison with a plain model. Those in test/ race two real copies, and load a target with 50,000 overlapping reservations and 20,000 live leases.

Writes to one target take turns. On a four-core machine that also ran Postgres and the clients, that was 150 to 350 a second, which is enough for over a thousand generators. A stop took 0.1 s while 800 connections renewed flat out, and under 2 s with 20,000 live leases.
