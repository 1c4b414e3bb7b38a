# Load Window Coordinator

An HTTP service on Postgres that keeps teams from overwhelming a shared test environment together. Operators give each *target* a ceiling in requests per second. Engineers reserve a rate on it for a span of time, and their traffic generators take out 30-second *leases* on that rate. An emergency stop revokes every lease on a target.

## Running it
`stet build` writes the server to tmp/main. It needs Postgres 14 or later, and creates its own tables. Several copies can share a database.

    export ADMIN_TOKEN=$(openssl rand -hex 16)
    kit/bin/with-database tmp/main &

That serves http://127.0.0.1:8080 on a development database. For your own, set `DATABASE_URL` and run the server directly. `HOST` and `PORT` say where it listens, and `HOSTS` lists the names that it answers to. It speaks plain HTTP, so put TLS in front of it. `ADMIN_TOKEN` signs in as the first operator.

    api() { curl -s -w '\n' -H "Authorization: Bearer $1" "127.0.0.1:8080$2" "${@:3}"; }

    api $ADMIN_TOKEN /targets --json '{"name": "staging", "ceiling": 1000}'
    api $ADMIN_TOKEN /teams --json '{"name": "search"}'
    api $ADMIN_TOKEN /accounts --json '{"name": "ann", "role": "engineer", "team_id": 1}'
    ANN=$(api $ADMIN_TOKEN /accounts/2/token -X POST | cut -d '"' -f 4)

    api $ANN /reservations --json '{"target_id": 1, "rate": 600, "ends_at": "2099-01-01T00:00:00Z"}'
    api $ANN /leases --json '{"reservation_id": 1, "rate": 250}' -H "idempotency-key: $(openssl rand -hex 16)"
    api $ANN /leases/1/renew --json '{"sequence": 1}'
    api $ANN /leases/1/renew --json '{"sequence": 2, "rate": 600}'    # speed up once this is answered
    api $ANN /leases/1/renew --json '{"sequence": 3, "rate": 500}'    # slow down before you send this
    api $ANN /reservations/1/change --json '{"rate": 500}'
    api $ADMIN_TOKEN /targets/1/status

    api $ADMIN_TOKEN /targets/1/stops -X POST
    api $ANN /leases/1/renew --json '{"sequence": 4}'    # 409 lease_revoked
    sleep 30; api $ADMIN_TOKEN /stops/1/lift -X POST

**Keep the database's clock from jumping.** Every time comes from it, and the service doesn't notice a jump. Have it corrected gradually (slewed, not stepped), and keep any standby's clock in step with it.
- If it jumps forward, leases lapse and stops can be lifted that much early. For up to 30 seconds, two generators may then send on one rate, which can take a target over its ceiling, and the status misses the first one's traffic.
- If it's set back, leases, holds and stops last that much longer, and a lease that had expired may be live again.

## Routes
An account is an `operator`, or else an `engineer` or a `generator` in one team. Operators see all reservations and leases. Others see their team's, and get 404 for the rest.

| Route | Who | Input, and what it does |
|-|-|-|
| `POST`, `GET /teams` | operator | `name` |
| `POST`, `GET /accounts` | operator | `name`, `role`, and `team_id` unless it's an operator |
| `POST`, `DELETE /accounts/:id/token` | operator | Replaces the account's token, which is shown once, or revokes it. Neither is allowed for account 1, whose token is `ADMIN_TOKEN` |
| `POST /targets` | operator | `name`, `ceiling` |
| `GET /targets`, `/targets/:id` | any account | |
| `PUT /targets/:id/ceiling` | operator | `ceiling` |
| `GET /targets/:id/capacity` | any account | `?ends_at`, and optionally `starts_at`. The span's `peak_rate`, and the `reservable_rate` that a booking could have |
| `GET /targets/:id/status` | operator | The `teams` that hold live leases, the `draining_teams` that hold draining ones, the `stops` in force, and the rates that are reserved, reservable, leased, draining and unleased at this instant |
| `POST /reservations` | engineer | `target_id`, `rate`, `ends_at`, and optionally `starts_at` |
| `GET /reservations`, `/reservations/:id` | any account | Filter by `?target_id` or `ends_after` |
| `POST /reservations/:id/change` | engineer, operator | At least one of `rate`, `starts_at` and `ends_at`, and optionally `revoke`. See below |
| `POST /reservations/:id/cancel` | engineer, operator | Revokes its leases, and frees its rate once they would have run out |
| `POST /leases` | engineer, generator | `reservation_id`, `rate`, and optionally an `idempotency-key` header |
| `POST /leases/:id/renew` | its holder | Gives it 30 seconds from now, or until the reservation ends, and optionally a new `rate`. It may have a `sequence`. See below |
| `POST /leases/:id/release` | its holder | Frees its rate at once |
| `GET /leases`, `/leases/:id` | any account | Filter by `?target_id`, `reservation_id` or `only_live=true` |
| `POST /targets/:id/stops` | operator | Orders an emergency stop. It takes no body |
| `GET /targets/:id/stops` | any account | Newest first |
| `POST /stops/:id/lift` | operator | Allowed from the stop's `liftable_at`, when all of the target's revoked leases would have run out |
| `GET /healthz` | no token needed | 200 while this copy can reach the database, and otherwise 503. It follows a change within 15 s, and a stuck or busy target doesn't affect it |

A lease is *draining* if it was revoked and hasn't reached its `expires_at`, so its generator may still be sending. A status's `unleased_rate` is the ceiling, less 1, less `leased_rate`, less `draining_rate`.

Times are RFC 3339. A list has up to 100 `items`, and a `next` to pass as `?after`. Send an `idempotency-key` header to retry a booking, a change or a request for a lease safely.

An error is `{"error": "…"}`. When one of the service's rules refuses a request, that's a 409 with a `code`: `name_taken`, `token_is_setting`, `over_ceiling`, `over_quota`, `target_stopped`, `still_draining`, `reservation_not_started`, `reservation_started`, `reservation_ended`, `reservation_canceled`, `reservation_full`, `reservation_in_use`, `lease_expired`, `lease_released`, `lease_revoked`, `stale_renewal` or `key_reused`.

**A generator has to keep its side,** since the service never sees the traffic. Send at no more than the lease's rate, and renew about every 10 seconds, trying again after a 5xx. Stop as soon as a renewal gets a 4xx, unless it's `stale_renewal` or only says that there's no room for a higher rate, and in any case `ms_left` after you *sent* the last request that succeeded. Stop before you release, and slow down before you ask for less. Speed up only once you have the answer.

**To ask for a lease safely,** send a new `idempotency-key` for each new lease, such as a random UUID. If there's no reply, or a 5xx, send the same request with the same key, to any copy of the server. Once your account has been given a lease for a key, that key takes, renews and changes nothing:

| If | The answer is |
|-|-|
| `reservation_id` or `rate` differs from the first request's, whatever the lease has been ramped to | 409 `key_reused`, after the usual 400, 401, 403 and 404 |
| The lease is live | 201, with the lease as it stands now. Go by its `rate` and its `ms_left`, which may be short, and renew in time |
| The lease has ended | 409 `lease_expired`, `lease_released` or `lease_revoked`. Don't send, and use a new key to ask for another |

A key is remembered for at least 24 hours, across restarts. It belongs to one account, so generators that share an account need different keys. It's separate from keys that are sent to other routes, and a refused request doesn't use it up. An empty key, or the header sent twice, gets 400. With no key, each request asks for another lease.

### Ramping a lease
A renewal with a body such as `{"rate": 250}` gives the lease that rate from then on, under the same id. With no body, `{}`, a null `rate` or the rate that it already has, it's a plain renewal. Any other body gets 400, unless it only adds a `sequence`, and a lease that has ended gets its usual 409.
- **Slow down before you ask for less.** What you give up is free at once, even if you never get the answer.
- **Speed up only once you have the answer,** and go by its `rate`. A higher rate has to fit beside the reservation's other live and draining leases, as a new lease does, or it gets 409 `reservation_full`. If the clock has been set back, it may get `over_ceiling`.
- **A refused ramp doesn't renew.** After either of those, the lease still has its old rate and expiry, so renew it without a rate to keep it, and with a number if you use them.
- **Send a lease's renewals one at a time, and number them.** One that you've given up on may still be saved. So stay at or below its rate until one with a higher number has got 200.

### Numbering renewals
A renewal's body may have a `sequence`, with or without a `rate`. It's a whole number from 0 to 9,007,199,254,740,991. Left out or null, it counts as 0, and anything else gets 400. A lease shows the `sequence` of its last saved renewal, which starts at 0. A renewal with a lower one gets 409 `stale_renewal` and changes nothing. That comes after a plain renewal's other refusals, and before those for lack of room.
- **Give each new renewal a higher number.** An equal one is accepted, so that a request can be sent again. Only use a number again for the same body.
- **On `stale_renewal`,** the lease is still live, but this request hasn't renewed it. If you've since sent a higher number, ignore it and go by that one's answer. Otherwise you've lost count, as after a restart. Read the lease, send at no more than its `rate`, and renew at once with a number above its `sequence` and any that you may have sent.
- **A generator that never numbers isn't protected.** Its renewals all count as 0, and apply in the order that they arrive. A late one for less then frees a rate that it may be using, which can take the target over its ceiling. So it has to stay at or below that rate for as long as the request could arrive, which has no limit.
- **Upgrade every copy of the server first.** One from before there were numbers answers them with 400, and takes a renewal that has none.

### Changing a reservation
A change applies from now on, all or nothing, and answers with the reservation under the same id. What's left out or null stays as it is. It's allowed during a stop, and at the team's quota.
- **The start** can move either way until the reservation begins, and a past one means now. After that, one that isn't in the future is ignored.
- **The end** is never earlier than the last expiry among the live and draining leases, so look at the answer's `ends_at`. No lease's `expires_at` moves, and after an extension, leases renew past the old end.
- **A higher rate** can be leased at once. **A lower one** leaves the live leases alone if they fit. If they don't and `revoke` is true, they're revoked, highest id first, until the rest do.
- **A hold** begins if the rate is lowered below the total of the live and draining leases. Until the last draining one runs out, at `held_until`, the reservation counts as the greater of its rate and its old one, `held_rate`. A new lease has to fit within the rate itself. Raising the rate or canceling leaves a hold as it is, and both fields are null when none is in force.

After the usual 400, 401, 403 and 404, a change gets the first of these that applies:

| If | The answer is |
|-|-|
| The reservation was canceled, or else has ended | 409 `reservation_canceled` or `reservation_ended` |
| It has begun, and `starts_at` is in the future | 409 `reservation_started` |
| The end wouldn't be after both the start and now | 400 |
| An operator asks for a higher rate, or for time outside the present span | 403 |
| The rate is lower, and a hold is in force | 409 `still_draining` |
| The live leases exceed the new rate, and `revoke` isn't true | 409 `reservation_in_use` |
| The target has no room | 409 `over_ceiling` |

## What's checked
The numbers are those of the rules in NOTES.md. A lease has *lapsed* if it has run out but is still stored as live.

**Proved, of what's saved** (the claims in src/main.stet, which src/rules.stet spells out). Each of these is saved only while its target is locked, and is judged on rows that were read after the lock:
- A booking or a new ceiling leaves the reservations under the ceiling at every instant that it affects (1).
- A new lease needs a target that isn't stopped, and a reservation that has begun and isn't canceled. It fits in the reservation's rate, beside the live and draining leases. It lasts exactly 30 seconds, or until the reservation ends (2, 3, 4, 6).
- A new lease is saved with its request's idempotency key, and only if no lease was found for that account and key (10).
- Only a live lease is renewed or released. A renewal needs a running reservation and no stop. It gives 30 seconds from now, or until the reservation ends, and never shortens the lease (3, 4, 5).
- Only a lease's holder renews it. The lease gets the rate that was asked for, or else keeps its own, and its original rate is remembered for retries (15). Its number is saved with it, and is no lower than the lease's (16). A higher rate fits in the reservation's, beside the other live and draining leases (2, 6).
- A stop revokes every live lease that was found on its target, and a cancellation every one that was found on its reservation (4).
- A stop's `liftable_at` is exactly when the last live or draining lease on its target runs out, and it isn't lifted before then. A canceled reservation that has begun ends exactly when the last of its own leases runs out, or at once if it has none (6).
- A change that raises the rate or adds time fits under the ceiling, beside the other reservations, for the rest of its span (1). An operator's change does neither, as long as no lease outlasts its reservation, which the database checks (14).
- A change gives up nothing that a live or draining lease holds, at any instant from now on. After a lower rate, the leases that are still live fit in it (2, 6).
- A new or raised lease, a new ceiling, a change, a stop or a cancellation first marks the target's lapsed leases as expired, so that setting the clock back can't revive those (5).

Nothing else writes, apart from marking lapsed leases, and the routes that add a target, a team or an account, or change a token.

**Proved, of the answers:**
- A booking, change, ceiling, lease, renewal, release, cancellation, stop or lift succeeds only after it has been sent to be saved, unless there was nothing to change. Those replies show a lease as live only if it is, and its `ms_left` is the time that it has left, rounded down.
- If a lease is found for a request's key, nothing is written. The request succeeds only if that lease is live and was taken with the reservation and rate that were asked for, and its `ms_left` is what the lease has left (11).
- A renewal that one of the service's rules refuses saves no rate, expiry or number. One that succeeds is answered with those that were sent to be saved (part of 12).
- A capacity is worked out from the time of its query's snapshot, and not from a later one. Its `peak_rate` is no lower than the total of the reservations that were found, at any instant of its span (part of 18).
- The check on a renewal calls it stale just if a plain one would be allowed and its number is lower than the lease's. That comes before any refusal for lack of room.
- A change revokes a lease only if `revoke` was true, and the live leases would exceed the new rate even without all those of higher id (13).
- A change is refused for the first six reasons in its table just when that says, and in that order. If it succeeds, it has the rate, start, end and hold that are described there (src/changing.stet).
- The checks on a booking, a ceiling, a lease, a retry, a renewal, a raise, a cancellation and a lift refuse nothing that the rules allow (src/capacity.stet, src/leasing.stet, src/draining.stet). A span's peak and reservable rate are worked out exactly from the reservations that were found.

**Where the proofs stop.**
- **They don't see the traffic.** They count each lease at its stored rate, by the database's clock. So a target can still be overloaded if the clock jumps, if a generator doesn't keep its side, or if a renewal for less arrives after a later one for more that has no higher number.
- **They don't see inside a read or a write,** only which are made, in what order and with what. So it's only tested that a read finds the right rows, counts their holds and adds up their leases' rates, that a write stores what it's given and nothing else, and that the lock keeps others out.
- **They don't cover all of a route.** It's only tested that a route knows who is calling and in what role, that it accepts every request that its checks do, such as a renewal for the same rate or less, that a write which finds its target locked is rolled back and run again (src/queues.stet), and that a refusal gets the right status and `code`.

**Checked by the database at each commit,** whichever program writes (src/database/current.stet):
- A new or larger reservation, or a lower ceiling, leaves the total under the ceiling, counting holds (1).
- A lower rate covers the live leases, and the draining ones that outlast its hold. A new hold is of the old rate, and while it's in force, it isn't changed and the rate isn't lowered (2, 6).
- A reservation keeps its target and team, and its start once it has begun. One that has ended or been canceled doesn't grow.
- A new or raised lease fits within its reservation's rate, beside the live ones and the revoked ones that haven't run out (2, 6).
- A lease isn't given before its reservation begins, and a live one ends by its end (3).
- A stopped target or a canceled reservation has no live lease (4).
- A lease that's stored as ended is never updated, and one that had lapsed before the transaction began isn't extended or ramped (5). A lease keeps its reservation, its holder and its original rate, and its number never falls (16).
- A lease isn't shortened, or marked as expired or deleted before it runs out, though a released one may be deleted. A reservation's end isn't moved to before a revoked lease's (6).
- An account has at most one lease for each idempotency key, even across targets (10).

Another role that writes needs `select`, `insert` and `update` on `target_turn` and `st_rule_turns`, by which those checks take turns.

**Only tested:** who may see and do what (7), that a token which has ended does nothing (8), that a change is all or nothing (12), that a renewal is too when something fails partway (12), that no lease is lost to a backup or to another target being stuck (17), `/healthz`, when a reply shows a hold, the quota, reading a key from its header or a rate and a number from a renewal's body, and what the `GET` routes answer, including a target's status (9) and the rest of its capacity (18). The tests in src/scenes/ include races, crashes, a comparison with a plain model, every route as another team, and pairs of runs that differ only in whose a reservation is or how much is leased. src/access.tests and src/leases.tests try the reads of reservations and leases on every kind of tie. The scripts in test/ race two real copies, restart them, freeze one, cut one off from the database, flood a stuck target, hold up a read while its lease or reservation is extended, race other programs' writes at each isolation level, load a target with 50,000 overlapping reservations and 20,000 live leases, and count the rows that each write reads over a long history, and the pages during a backup. That's tried with 1 to 400 targets, and with statistics and settings that mislead Postgres's planner.

The scripts in slow/ try a backup of 30 minutes and a target that's stuck for 90 s. `stet test` doesn't run them, so run one on an empty database:

    stet build && PROGRAM=tmp/main PORT=8090 DATA=$(mktemp -d) kit/bin/with-database slow/backup.py two_targets

The backup's cases are listed below, and `quick` after one runs its stand-in. For `upgraded`, set `OLD_PROGRAM` to an earlier build.

## Speed
These are from a four-core machine that also ran Postgres and the clients.

**A busy target.** Writes to one target take turns, at 150 to 350 a second, which is enough for over a thousand generators. When 1,500 ramped at the same instant, the last was answered in 7 s. While 6,000 of a team's generators asked for leases flat out, a stop of their target took 0.3 s. Other teams' requests for other targets took under 0.1 s, once the generators had connected. That team's own share a turn with its flood, and took up to 9 s.

**A stuck target.** While another session holds a target's row, writes to it get 503 in about 10 s or less, and operators' own routes wait for up to 30 s. Its generators lose their leases if that goes on. With 300 of them retrying for 90 s, every team's renewals on another target took about 0.1 s at most, and with 2,000 they took up to 1 s. A stuck target uses up to 3 of the 14 connections that a copy has for transactions, so four can be stuck at once. For more, raise `SQL_POOL` from 16.

**A backup.** The longest that was tried is 30 minutes, with 1,000 generators renewing every 10 s, and every third renewal a raise. Every renewal got 200 in each of these. A *stand-in* makes the row versions that the 30 minutes would leave, and then runs the generators for 20 s.

| Case in slow/backup.py | Targets | Busy ones | Run | Slowest renewal |
|-|-|-|-|-|
| `two_targets` | 2 | 1 | 30 minutes | 0.13 s |
| `in_use`, with 2,000 reservations, 5,000 ended leases and an earlier backup's stand-in | 400 | 1 | 30 minutes | 0.12 s |
| `added_targets` | 1, and 10 from minute 10 | 1 | 30 minutes | 0.12 s |
| `one_target` | 1 | 1 | Stand-in | 0.05 s |
| `two_busy` | 20 | 2 | Stand-in | 0.07 s |
| `upgraded`, on a database that the build before had left | 20 | 1 | Stand-in | 0.07 s |
| `many_busy` | 400 | 200 | Stand-in | 0.12 s |

In `in_use`, five more leases were taken and released each second, and those requests took up to 0.1 s. A stop at the end took up to 0.4 s. Postgres keeps every version of a row while a backup runs, so writes still get slower as it goes on. That's most so for a stop, a cancellation, a change or a new ceiling. Taking or releasing a lease also slows with the number that have been taken on its target during the backup. The most that was tried is 20 a second, in a stand-in, where they took under 0.1 s.

**A large target.** A stop took about 2 s with 20,000 live leases, and 6 to 9 s when a busy copy of the server had just frozen. A change took 0.3 s beside 50,000 reservations, and 1 s to revoke 20,000 leases. Raising a lease took about 0.02 s beside 20,000 others.
