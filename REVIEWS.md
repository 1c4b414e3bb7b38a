# Reviews

## 2027-01-07, at 16b876c
**No bug was found.**

### What was tried
All of it ran against the real server and Postgres.
- About 27,000 random bookings, changes, leases, ramps, cancellations, stops and statuses in real time, compared with a separate model. They differed once, where the model forgot that a change's end waits for its leases.
- 42 generators ramping and 6 engineers changing on two copies at once, one of which was killed five times. No total went over its limit, no refused ramp changed a rate, and nothing got a 5xx.
- A restart of the server and its database. A ramped lease, its key and a stop all survived.
- Odd renewal bodies, content types, keys, times and queries, and a ramp from every other kind of caller.
- 1,500 generators ramping at the same instant. None lost its lease, though the slowest answer took 9.6 s. A stop in the middle of a ramp took 0.3 s.
- A reservation with 2 million ended leases. Its ramps, change, stop, cancellation and lists took at most about 0.1 s each.

### For the owner to decide
README.md or NOTES.md names each of these gaps, so they aren't counted as bugs. Each was seen, and could hurt a user. The worst is first, and the ceiling is always 1,000.

1. **A late renewal can take a target over its ceiling.** G has 900 of a reservation of 999. It sends a renewal with `{"rate": 100}`, whose body is held up. It then renews with 900 four times, and each gets 200. After 40 s the old body arrives, and is saved although G hangs up. The status shows 100 leased, and H is given 899 at once. G was last told 900, so they may send 1,799 until G next renews. README.md tells G to stay low for as long as the old request could arrive, but not how long that is, and here it was longer than a lease. Should renewals be numbered, or have a deadline?
2. **A jump in the database's clock breaks the rules, with no warning.** This was tried by shifting the stored times. After a jump of 31 s forward, H was given 900 while G still had time on its own 900, and the status showed only 900. After another, a stop was lifted at once. After a jump of 20 s back, a lease that had got `lease_expired` renewed. Should a jump pause leasing?
3. **Revoking a token leaves its leases live.** The generator's renewal got 401, but its 600 stayed leased, so its team can't use that for up to 30 s. Only the holder can release a lease, so ending it sooner takes a stop, a cancellation or a change with `revoke`. Should its leases be revoked with the token?

Two other gaps were seen, and seem harmless. A lease that runs out while its renewal is being saved is missing from the status until that commits, and any team can see how much of a target is reserved.
