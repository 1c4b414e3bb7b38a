# Reviews

## 2027-01-07, at 16b876c
**No bug was found.**

### What was tried
All of it ran against the real server and Postgres.
- About 27,000 random bookings, changes, leases, ramps, cancellations, stops and statuses in real time, compared with a separate model. They differed once, where the model forgot that a change's end waits for its leases.
- 42 generators ramping and 6 engineers changing on two copies at once, one of which was killed five times. No total went over its limit, no refused ramp changed a rate, and nothing got a 5xx.
- A restart of the server and its database. A ramped lease, its key and a stop all survived.
- Odd renewal bodies, content types, keys, times and queries, and a ramp from every other kind of caller.
- 1,500 generators ramping at the same instant. None lost its lease, though the slowest answer took 9.6 s. A stop in the middle of a ramp took 0.3 s.
- A reservation with 2 million ended leases. Its ramps, change, stop, cancellation and lists took at most about 0.1 s each.

### For the owner to decide
README.md or NOTES.md names each of these gaps, so they aren't counted as bugs. Each was seen, and could hurt a user. The worst is first, and the ceiling is always 1,000.

1. **A late renewal can take a target over its ceiling.** G has 900 of a reservation of 999. It sends a renewal with `{"rate": 100}`, whose body is held up. It then renews with 900 four times, and each gets 200. After 40 s the old body arrives, and is saved although G hangs up. The status shows 100 leased, and H is given 899 at once. G was last told 900, so they may send 1,799 until G next renews. README.md tells G to stay low for as long as the old request could arrive, but not how long that is, and here it was longer than a lease. Should renewals be numbered, or have a deadline?
2. **A jump in the database's clock breaks the rules, with no warning.** This was tried by shifting the stored times. After a jump of 31 s forward, H was given 900 while G still had time on its own 900, and the status showed only 900. After another, a stop was lifted at once. After a jump of 20 s back, a lease that had got `lease_expired` renewed. Should a jump pause leasing?
3. **Revoking a token leaves its leases live.** The generator's renewal got 401, but its 600 stayed leased, so its team can't use that for up to 30 s. Only the holder can release a lease, so ending it sooner takes a stop, a cancellation or a change with `revoke`. Should its leases be revoked with the token?

Two other gaps were seen, and seem harmless. A lease that runs out while its renewal is being saved is missing from the status until that commits, and any team can see how much of a target is reserved.

## 2027-01-07, at 0ad8948
**One bug was found.** The last review tried the rules in short runs, so this one tried long runs, backups, upgrades and a failing database.

### The bug: a long backup makes healthy generators lose their leases
**Input.** One target and one reservation, both with plenty of room, and 2 million ended leases. 1,000 generators each renew every 10 s, one request at a time, and every third renewal raises the rate by 1. One that loses its lease takes another. Then `pg_dump` runs for 22 minutes. Its output was read slowly, at 4 MB a minute, to stand in for a large database or a slow link.

**The right answer.** Every renewal gets 200 in good time. README.md says that the service is fast enough for over a thousand generators, and names no exception. A backup only reads, and takes no lock that a renewal needs.

**What it did.** Renewals got steadily slower, until they came too late and got 409 `lease_expired`. A generator then has to stop sending, which spoils its load test.

| Minute of the backup | Median answer | Slowest | Leases lost in that minute |
|-|-|-|-|
| Before it | 0.004 s | 0.02 s | 0 |
| 6 | 2.6 s | 17 s | 0 |
| 13 | 16 s | 26 s | 53 |
| 22 | 30 s | 37 s | 914 |

- In all, 6,367 leases were lost. It recovered within a minute of the backup's end. The same load with no backup lost none in over 50 minutes, and its slowest answer took 1.4 s.
- It doesn't need ramps. Another 1,000 generators, which only renewed, ran at the same time on a second installation in that database. They began to lose leases in minute 21.
- It doesn't need a history or `pg_dump`. On new tables, leave `begin isolation level repeatable read read only; select count(*) from team;` open in psql. The ramping generators alone then began to lose leases in minute 15. A stop still took only 0.5 s.

### What else was tried
All of it ran against the real server and Postgres 15, on four cores.
- README.md's example, with the server started by `stet run`. It works.
- 400 runs of booking, leasing, ramping, changing, stopping and canceling on two copies, while 1,457 database connections were cut, 511 of them just after a commit. With retries, no booking or lease was lost or made twice.
- An upgrade from the first release, which went on serving 500 generators, with the new copy killed during two of its index builds. No lease was lost, and the indexes were rebuilt. The old copy couldn't book or lease what a hold kept.
- A dump and a restore. A ramped lease, its key, a hold and the database's check on the ceiling all survived.
- One idempotency key sent 40 times at once, by other accounts and to other routes. Odd names, ids, cursors and times, and stops with a body.
- 6,000 generators calling with a revoked token, and 50 callers at once booking or reading capacity beside 50,000 reservations. Others' renewals took at most 3.5 s.

### For the owner to decide
The last review's three questions are still open. NOTES.md says that a team's generators share one turn, so this one isn't counted as a bug.

1. **One stuck target ends a team's leases on its other targets.** Team A has 300 generators on target X, and 50 on Y. A psql session holds X's row for 90 s. A's renewals on Y then waited up to 30 s or got 503, and it lost 57 leases there. Team B lost none on Y, and a stop of a third target took under 0.4 s. Likewise, README.md's "under 0.1 s" for other targets, while 6,000 generators ask flat out, is only so for other teams. A's own took about 1 s, and up to 3.8 s. Should turns be by team and target?

Two other things were seen, and seem harmless. `/healthz` answers 200 while the database is unreachable and renewals and stops get 503. And names that look the same, such as `a` and `a` with a space after it, count as different.
