# Load Window Coordinator

Load tests flood a system with requests, and teams that share a test environment can overwhelm it together. This HTTP service keeps them from doing that. It keeps its data in Postgres.

- An operator adds each shared environment as a *target*, and gives it a *ceiling* in requests per second.
- An engineer makes a *reservation* of a rate on a target for a span of time. A target's reservations always total less than its ceiling.
- The team's traffic generators take out *leases* on that rate. A lease lasts 30 seconds, and can be renewed.
- In an emergency, an operator orders a *stop*, which revokes every lease on the target. A revoked lease is *draining* until it would have run out, since its generator may not have heard yet. Until then, nobody else is given its rate.

## Trying it
You need Stet, Postgres 14 or later, openssl, and curl 7.82 or later. Paste this into a shell in the project's folder, with `DATABASE_URL` unset. It builds the server, starts it on a new development database, and takes one load test from its booking to an emergency stop.

```sh
stet build
export ADMIN_TOKEN=$(openssl rand -hex 16)
DATA=$(mktemp -d) kit/bin/with-database tmp/main 2> server.log &
SERVER=$!
curl -s -o /dev/null --retry 60 --retry-delay 1 --retry-connrefused 127.0.0.1:8080/healthz

api() { curl -s -w '\n' -H "Authorization: Bearer $1" "127.0.0.1:8080$2" "${@:3}"; }

api $ADMIN_TOKEN /targets --json '{"name": "staging", "ceiling": 1000}'
api $ADMIN_TOKEN /teams --json '{"name": "search"}'
api $ADMIN_TOKEN /accounts --json '{"name": "ann", "role": "engineer", "team_id": 1}'
ANN=$(api $ADMIN_TOKEN /accounts/2/token -X POST | cut -d '"' -f 4)

api $ANN /reservations --json '{"target_id": 1, "rate": 600, "ends_at": "2099-01-01T00:00:00Z"}'
api $ANN /leases --json '{"reservation_id": 1, "rate": 250}' -H "idempotency-key: $(openssl rand -hex 16)"
api $ANN /leases/1/renew --json '{"sequence": 1, "rate": 500}'
api $ANN /reservations/1/change --json '{"rate": 500}'
api $ADMIN_TOKEN /targets/1/status

api $ADMIN_TOKEN /targets/1/stops -X POST
api $ANN /leases/1/renew --json '{"sequence": 2}'
sleep 30
api $ADMIN_TOKEN /stops/1/lift -X POST

kill $SERVER
```

Apart from their times, the main answers look like these. The booking gives the reservation:

    {"id":1,"target_id":1,"team_id":1,"rate":600,"starts_at":"2027-01-07T15:32:59.418349Z",
     "ends_at":"2099-01-01T00:00:00.000Z","canceled_at":null,"held_rate":null,"held_until":null}

The lease says how fast its generator may send, and for how many more milliseconds. A renewal's answer has the same form.

    {"id":1,"reservation_id":1,"target_id":1,"team_id":1,"holder_id":2,"rate":250,"status":"live",
     "expires_at":"2027-01-07T15:33:29.461432Z","ms_left":30000,"sequence":0}

The status says who is loading the target, and what's left. A ceiling of 1,000 leaves 999 to reserve.

    {"at":"2027-01-07T15:32:59.543771Z","ceiling":1000,"stops":[],"reserved_rate":500,
     "reservable_rate":499,"leased_rate":500,"draining_rate":0,"unleased_rate":499,
     "teams":[{"team_id":1,"name":"search","leases":1,"rate":500}],"draining_teams":[]}

The stop says when it can be lifted, and the generator hears of it at its next renewal, which gets 409:

    {"id":1,"target_id":1,"ordered_by":1,"ordered_at":"2027-01-07T15:32:59.563496Z","revoked_leases":1,
     "liftable_at":"2027-01-07T15:33:29.500537Z","lifted_by":null,"lifted_at":null}
    {"error":"The lease was revoked. Stop sending.","code":"lease_revoked"}

## Running it on your own database
Set `DATABASE_URL` and `ADMIN_TOKEN`, and run tmp/main directly. It creates its own tables, and several copies can share a database. `ADMIN_TOKEN` signs in as the first operator. `HOST` and `PORT` say where the server listens, and `HOSTS` lists the names that it answers to. It speaks plain HTTP, so put TLS in front of it.

**Keep the database's clock from jumping.** Every time comes from it, and the service doesn't notice a jump. Have it corrected gradually (slewed, not stepped), and keep any standby's clock in step with it.
- If it jumps forward, leases lapse and stops can be lifted that much early. For up to 30 seconds, two generators may then send on one rate, which can take a target over its ceiling, and the status misses the first one's traffic.
- If it's set back, leases, holds and stops last that much longer, and a lease that had expired may be live again.

**Upgrade every copy of the server before generators number their renewals.** A copy from before there were numbers answers them with 400, and takes a renewal that has none.

## What a generator has to do
The service never sees the traffic, so a target is only safe if each generator keeps its side.

1. **Ask for a lease with a new `idempotency-key`,** such as a random UUID. If there's no reply, or a 5xx, send the same request with the same key, to any copy of the server. If you're told that the lease has ended, don't send, and use a new key to ask for another.
2. **Send at no more than the `rate` in the answer.** Go by its `ms_left` too, which may be short after a retry.
3. **Renew about every 10 seconds,** and try again after a 5xx. Send a lease's renewals one at a time, and give each new one a higher `sequence`. Only use a number again for the same body.
4. **To go faster, ask first.** Speed up only once you have the answer, and go by its `rate`. If there's no room, you get `reservation_full` or `over_ceiling`, and the lease hasn't been renewed. To keep it, renew it with a new number and no rate.
5. **To go slower, slow down before you ask.** What you give up is free at once, even if you never get the answer.
6. **If you give up on a renewal, it may still be saved.** So stay at or below its rate until one with a higher number has got 200.
7. **On `stale_renewal`, the lease is still live, but that request hasn't renewed it.** If you've since sent a higher number, ignore it and go by that one's answer. Otherwise you've lost count, as after a restart. Read the lease, send at no more than its `rate`, and renew at once with a number above its `sequence` and any that you may have sent.
8. **Stop sending as soon as a renewal gets a 4xx,** unless it's one of those in steps 4 and 7. In any case, stop `ms_left` after you *sent* the last request that succeeded.
9. **When you've finished, stop sending, and then release the lease.**

**A generator that never numbers isn't protected.** Its renewals all count as 0, and apply in the order that they arrive. A late one for less then frees a rate that it may be using, which can take the target over its ceiling. So it has to stay at or below that rate for as long as the request could arrive, which has no limit.

## Routes
An account is an `operator`, or else an `engineer` or a `generator` in one team. Operators see all reservations and leases. Others see their team's, and get 404 for the rest.

| Route | Who | Input, and what it does |
|-|-|-|
| `POST`, `GET /teams` | operator | `name` |
| `POST`, `GET /accounts` | operator | `name`, `role`, and `team_id` unless it's an operator |
| `POST`, `DELETE /accounts/:id/token` | operator | Replaces the account's token, which is shown once, or revokes it. Neither is allowed for account 1, whose token is `ADMIN_TOKEN` |
| `POST /targets` | operator | `name`, `ceiling` |
| `GET /targets`, `/targets/:id` | any account | |
| `PUT /targets/:id/ceiling` | operator | `ceiling` |
| `GET /targets/:id/capacity` | any account | `?ends_at`, and optionally `starts_at`. The span's `peak_rate`, and the `reservable_rate` that a booking could have |
| `GET /targets/:id/status` | operator | The `teams` that hold live leases, the `draining_teams` that hold draining ones, the `stops` in force, and the rates that are reserved, reservable, leased, draining and unleased at this instant |
| `POST /reservations` | engineer | `target_id`, `rate`, `ends_at`, and optionally `starts_at` |
| `GET /reservations`, `/reservations/:id` | any account | Filter by `?target_id` or `ends_after` |
| `POST /reservations/:id/change` | engineer, operator | At least one of `rate`, `starts_at` and `ends_at`, and optionally `revoke`. See below |
| `POST /reservations/:id/cancel` | engineer, operator | Revokes its leases, and frees its rate once they would have run out |
| `POST /leases` | engineer, generator | `reservation_id`, `rate`, and optionally an `idempotency-key` header |
| `POST /leases/:id/renew` | its holder | Gives it 30 seconds from now, or until the reservation ends, and optionally a new `rate`. It may have a `sequence`. See below |
| `POST /leases/:id/release` | its holder | Frees its rate at once |
| `GET /leases`, `/leases/:id` | any account | Filter by `?target_id`, `reservation_id` or `only_live=true` |
| `POST /targets/:id/stops` | operator | Orders an emergency stop. It takes no body |
| `GET /targets/:id/stops` | any account | Newest first |
| `POST /stops/:id/lift` | operator | Allowed from the stop's `liftable_at`, when all of the target's revoked leases would have run out |
| `GET /healthz` | no token needed | 200 while this copy can reach the database, and otherwise 503. It follows a change within 15 s, and a stuck or busy target doesn't affect it |

A status's `unleased_rate` is the ceiling, less 1, less `leased_rate`, less `draining_rate`.

Times are RFC 3339. A list has up to 100 `items`, and a `next` to pass as `?after`. Send an `idempotency-key` header to retry a booking, a change or a request for a lease safely.

An error is `{"error": "…"}`. When one of the service's rules refuses a request, that's a 409 with a `code`: `name_taken`, `token_is_setting`, `over_ceiling`, `over_quota`, `target_stopped`, `still_draining`, `reservation_not_started`, `reservation_started`, `reservation_ended`, `reservation_canceled`, `reservation_full`, `reservation_in_use`, `lease_expired`, `lease_released`, `lease_revoked`, `stale_renewal` or `key_reused`.

### Asking for a lease again
Once an account has been given a lease for an `idempotency-key`, that key takes, renews and changes nothing:

| If | The answer is |
|-|-|
| `reservation_id` or `rate` differs from the first request's, whatever the lease has been ramped to | 409 `key_reused`, after the usual 400, 401, 403 and 404 |
| The lease is live | 201, with the lease as it stands now |
| The lease has ended | 409 `lease_expired`, `lease_released` or `lease_revoked` |

A key is remembered for at least 24 hours, across restarts. It belongs to one account, so generators that share an account need different keys. It's separate from keys that are sent to other routes, and a refused request doesn't use it up. An empty key, or the header sent twice, gets 400. With no key, each request asks for another lease.

### Renewing a lease
A renewal's body may have a `rate`, a `sequence`, both or neither, and may be left out. Any other body gets 400. A lease that has ended gets the same 409, whatever its renewal asks for. A refused renewal leaves the lease's rate, expiry and number as they were.
- **A `rate`** *ramps* the lease, which has that rate from then on, under the same id. If it's left out or null, the lease keeps its rate. A higher one has to fit in the reservation's rate, beside its other live and draining leases, as a new lease does, or it gets 409 `reservation_full`. If the clock has been set back, it may get `over_ceiling`.
- **A `sequence`** is a whole number from 0 to 9,007,199,254,740,991, and counts as 0 if it's left out or null. A lease shows the `sequence` of its last saved renewal, which starts at 0. An equal one is accepted, so that a request can be sent again, and a lower one gets 409 `stale_renewal`. That comes after a plain renewal's other refusals, and before those for lack of room.

### Changing a reservation
A change applies from now on, all or nothing, and answers with the reservation under the same id. What's left out or null stays as it is. It's allowed during a stop, and at the team's quota.
- **The start** can move either way until the reservation begins, and a past one means now. After that, one that isn't in the future is ignored.
- **The end** is never earlier than the last expiry among the live and draining leases, so look at the answer's `ends_at`. No lease's `expires_at` moves, and after an extension, leases renew past the old end.
- **A higher rate** can be leased at once. **A lower one** leaves the live leases alone if they fit. If they don't and `revoke` is true, they're revoked, highest id first, until the rest do.
- **A hold** begins if the rate is lowered below the total of the live and draining leases. Until the last draining one runs out, at `held_until`, the reservation counts as the greater of its rate and its old one, `held_rate`. A new lease has to fit within the rate itself. Raising the rate or canceling leaves a hold as it is, and both fields are null when none is in force.

After the usual 400, 401, 403 and 404, a change gets the first of these that applies:

| If | The answer is |
|-|-|
| The reservation was canceled, or else has ended | 409 `reservation_canceled` or `reservation_ended` |
| It has begun, and `starts_at` is in the future | 409 `reservation_started` |
| The end wouldn't be after both the start and now | 400 |
| An operator asks for a higher rate, or for time outside the present span | 403 |
| The rate is lower, and a hold is in force | 409 `still_draining` |
| The live leases exceed the new rate, and `revoke` isn't true | 409 `reservation_in_use` |
| The target has no room | 409 `over_ceiling` |

## What's proved and what's only tested
`stet prove` checks the proofs, which cover every input, and `stet test --scripts` runs the tests. Below, a lease has *lapsed* if it has run out but is still stored as live, and a renewal that asks for a higher rate is a *raise*.

### Proved, of what's saved
Each of these writes is made only while its target is locked, and is judged on rows that were read after the lock. The claims are in src/main.stet, and src/rules.stet spells them out.

- **Reservations stay under the ceiling.** A booking or a new ceiling leaves their total under it, at every instant that it affects. So does a change that raises the rate or adds time, for the rest of its span.
- **A new lease is one that its reservation allows.** The target isn't stopped, and the reservation has begun and isn't canceled. The lease fits in the reservation's rate, beside the live and draining leases. It lasts exactly 30 seconds, or until the reservation ends.
- **A new lease is saved with its request's idempotency key,** and only if no lease was found for that account and key.
- **Only a live lease is renewed or released.** A renewal also needs a running reservation and no stop. It gives 30 seconds from now, or until the reservation ends, and never shortens the lease.
- **A renewal saves what its holder asked for.** Nobody else can renew the lease. It gets the rate that was asked for, or else keeps its own, and the rate that it was taken with is remembered for retries. A raise fits in the reservation's rate, beside the other live and draining leases.
- **A renewal isn't saved over one with a higher number.** Its own number is saved with it.
- **A stop revokes every live lease that was found on its target.** A cancellation does the same on its reservation.
- **A stop or a cancellation waits for its leases to drain.** A stop's `liftable_at` is exactly when the last live or draining lease on its target runs out, and it isn't lifted before then. A canceled reservation that has begun ends exactly when the last of its own leases runs out, or at once if it has none.
- **A change frees nothing that's in use.** It gives up no rate that a live or draining lease has, at any instant from now on. After a lower rate, the leases that are still live fit in it.
- **An operator's change only takes capacity back.** This relies on no lease outlasting its reservation, which the database checks.
- **The target's lapsed leases are marked as expired** before a new lease, a raise, a new ceiling, a change, a stop or a cancellation is saved. That's so that setting the clock back can't revive them.

Nothing else writes, apart from marking lapsed leases, and the routes that add a target, a team or an account, or change a token.

### Proved, of the answers
- **Success means that the write was sent to be saved,** unless there was nothing to change. That's so of a booking, a change, a ceiling, a lease, a renewal, a release, a cancellation, a stop and a lift. Those replies show a lease as live only if it is, and its `ms_left` is the time that it has left, rounded down.
- **A repeated request for a lease writes nothing,** if a lease is found for its key. It succeeds only if that lease is live, and was taken with the reservation and rate that were asked for. Its `ms_left` is what the lease has left.
- **A renewal's answer is what was sent to be saved.** If one of the service's rules refuses it, it saves no rate, expiry or number.
- **The check on a renewal calls it stale** just if a plain one would be allowed and its number is lower than the lease's. That comes before any refusal for lack of room.
- **A change is refused for the first six reasons in its table above** just when that says, and in that order. If it succeeds, it has the rate, start, end and hold that are described there.
- **A change revokes no more than it has to.** It revokes a lease only if `revoke` was true, and the live leases would exceed the new rate even without all those of higher id.
- **A capacity doesn't understate the peak.** Its `peak_rate` is no lower than the total of the reservations that were found, at any instant of its span. It's worked out from the time at which those were read, and not from a later one.
- **The checks refuse nothing that the rules allow.** That's so of the checks on a booking, a ceiling, a lease, a retry, a renewal, a raise, a cancellation and a lift. A span's peak and reservable rate are worked out exactly from the reservations that were found.

### Where the proofs stop
- **They don't see the traffic.** They count each lease at its stored rate, by the database's clock. So a target can still be overloaded if the clock jumps, if a generator doesn't keep its side, or if a renewal for less arrives after a later one for more that has no higher number.
- **They don't see inside a read or a write,** only which are made, in what order and with what. So it's only tested that a read finds the right rows, counts their holds and adds up their leases' rates, that a write stores what it's given and nothing else, and that the lock keeps others out.
- **They don't cover all of a route.** It's only tested that a route knows who is calling and in what role, and that a refusal gets the right status and `code`. It's also only tested that a route accepts every request that its checks do, such as a renewal for the same rate or less, and that a write which finds its target locked is rolled back and run again.

### Checked by the database
Postgres checks these at each commit, whichever program writes. They're in src/database/current.stet.

- A new or larger reservation, or a lower ceiling, leaves the total under the ceiling, counting holds.
- A lower rate covers the live leases, and the draining ones that outlast its hold. A new hold is of the old rate, and while it's in force, it isn't changed and the rate isn't lowered.
- A reservation keeps its target and team, and its start once it has begun. One that has ended or been canceled doesn't grow.
- A new or raised lease fits within its reservation's rate, beside the live ones and the revoked ones that haven't run out.
- A lease isn't given before its reservation begins, and a live one ends by its end.
- A stopped target or a canceled reservation has no live lease.
- A lease that's stored as ended is never updated, and one that had lapsed before the transaction began isn't extended or ramped. A lease keeps its reservation, its holder and its original rate, and its number never falls.
- A lease isn't shortened, or marked as expired or deleted before it runs out, though a released one may be deleted. A reservation's end isn't moved to before a revoked lease's.
- An account has at most one lease for each idempotency key, even across targets.

Another role that writes needs `select`, `insert` and `update` on `target_turn` and `st_rule_turns`, by which those checks take turns.

### Only tested
- A team can't see or use another's reservations or leases, and each route is only for the roles that are listed for it.
- Once revoking or replacing a token has been answered, nothing more is saved with that token.
- A change is all or nothing, and so is a renewal when something fails partway.
- At the sizes under Speed, below, a generator that keeps its side doesn't lose its lease to a backup, or to another target being stuck.
- The `GET` routes answer correctly. That includes a status counting each live or draining lease once, and a capacity being true of one instant.
- `/healthz` follows the database, a reply shows a hold only while it's in force, and a team keeps to its quota of reservations.
- A key is read correctly from its header, and a rate and a number from a renewal's body.

The tests in src/scenes/ run the server beside Postgres on a simulated clock. They include races, crashes, a comparison with a plain model, every route as another team, and pairs of runs that differ only in whose a reservation is or how much is leased. src/reserved.tests and src/leases.tests try the reads of reservations and leases on every kind of tie.

The scripts in test/ run the built server. They race two copies, restart them, freeze one and cut one off from the database. They flood a stuck target, hold up a read while its lease or reservation is extended, and race other programs' writes at each isolation level. They load a target with 50,000 overlapping reservations and 20,000 live leases. They count the rows that each write reads over a long history, and the pages that it reads during a backup, with 1 to 400 targets and with statistics and settings that mislead Postgres's planner.

The scripts in slow/ try a backup of 30 minutes and a target that's stuck for 90 s. `stet test` doesn't run them, so run one on an empty database:

    stet build && PROGRAM=tmp/main PORT=8090 DATA=$(mktemp -d) kit/bin/with-database slow/backup.py two_targets

The backup's cases are listed below, and `quick` after one runs its stand-in. For `upgraded`, set `OLD_PROGRAM` to an earlier build.

## Speed
These are from a four-core machine that also ran Postgres and the clients.

**A busy target.** Writes to one target take turns, at 150 to 350 a second, which is enough for over a thousand generators. When 1,500 ramped at the same instant, the last was answered in 7 s. While 6,000 of a team's generators asked for leases flat out, a stop of their target took 0.3 s. Other teams' requests for other targets took under 0.1 s, once the generators had connected. That team's own share a turn with its flood, and took up to 9 s.

**A stuck target.** While another session holds a target's row, writes to it get 503 in about 10 s or less, and operators' own routes wait for up to 30 s. Its generators lose their leases if that goes on. With 300 of them retrying for 90 s, every team's renewals on another target took about 0.1 s at most, and with 2,000 they took up to 1 s. A stuck target uses up to 3 of the 14 connections that a copy has for transactions, so four can be stuck at once. For more, raise `SQL_POOL` from 16.

**A backup.** The longest that was tried is 30 minutes, with 1,000 generators renewing every 10 s, and every third renewal a raise. Every renewal got 200 in each of these. A *stand-in* makes the row versions that the 30 minutes would leave, and then runs the generators for 20 s.

| Case in slow/backup.py | Targets | Busy ones | Run | Slowest renewal |
|-|-|-|-|-|
| `two_targets` | 2 | 1 | 30 minutes | 0.13 s |
| `in_use`, with 2,000 reservations, 5,000 ended leases and an earlier backup's stand-in | 400 | 1 | 30 minutes | 0.12 s |
| `added_targets` | 1, and 10 from minute 10 | 1 | 30 minutes | 0.12 s |
| `one_target` | 1 | 1 | Stand-in | 0.05 s |
| `two_busy` | 20 | 2 | Stand-in | 0.07 s |
| `upgraded`, on a database that the build before had left | 20 | 1 | Stand-in | 0.07 s |
| `many_busy` | 400 | 200 | Stand-in | 0.12 s |

In `in_use`, five more leases were taken and released each second, and those requests took up to 0.1 s. A stop at the end took up to 0.4 s. Postgres keeps every version of a row while a backup runs, so writes still get slower as it goes on. That's most so for a stop, a cancellation, a change or a new ceiling. Taking or releasing a lease also slows with the number that have been taken on its target during the backup. The most that was tried is 20 a second, in a stand-in, where they took under 0.1 s.

**A large target.** A stop took about 2 s with 20,000 live leases, and 6 to 9 s when a busy copy of the server had just frozen. A change took 0.3 s beside 50,000 reservations, and 1 s to revoke 20,000 leases. Raising a lease took about 0.02 s beside 20,000 others.
