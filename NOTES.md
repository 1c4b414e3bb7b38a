# Notes

## Rules that must always hold
1. At every instant, the reservations on a target total strictly less than its ceiling, even when bookings and changes arrive together or the ceiling changes. One with a hold in force counts as the greater of its rate and its held rate.
2. A reservation's live leases never add up to more than its rate.
3. A lease is live only during its reservation.
4. While a target is stopped, it has no live lease, and nobody is given one.
5. A revoked lease never renews, even after the stop is lifted. Nor does one that has expired or been released.
6. No stop, cancellation or change frees capacity that a live or draining lease may still be using. Its generator may not have heard yet, so nobody else is given that capacity until the lease would have run out.
7. A team can't see or use another team's reservations or leases, and only operators set ceilings and order or lift stops.
8. Once revoking or replacing a token has been answered, nothing more is saved with that token, even by a request that had already begun.
9. The status never counts a rate as unleased while a live or draining lease holds it, and counts each lease once.
10. While an idempotency key is remembered, it takes at most one lease for its account.
11. A retry never tells a generator that an ended lease is live, or promises more time than the lease has left.
12. A change or a renewal is all or nothing. One that's refused, for any reason, leaves the reservation and its leases as they were. Capacity that a reservation has both before and after a change is never open to anyone else.
13. A change revokes a lease only when asked to, and only while the live leases exceed the new rate.
14. An operator's change only takes capacity back.
15. A lease's rate changes only when its holder asks, and only to the rate that was asked for.
16. A renewal is never saved after one with a higher number on the same lease.
17. At the sizes in README.md, a generator that keeps its side never loses its lease to a backup, however many of 400 targets exist, or to another target being stuck.
18. A capacity answer is true of one instant during its request.

## Other rules
### Reservations
- A reservation includes its start and not its end, so one may begin at the instant that another ends.
- In a booking or a request for capacity, a start that's left out, or in the past, means now. An end in the past is refused.
- A team may have 1,000 reservations on a target that haven't ended or been canceled.
- Canceling moves a reservation's `ends_at` to when its last lease would have run out, even if a stop had already revoked that, or to now if it has none, or to its `starts_at` if it hasn't begun. One that has ended can't be canceled.
- A reservation's earlier rates aren't kept. So stored reservations may seem to have reached the ceiling at an instant that's past.
- A change's `revoke` may be null, which means false. A body with none of `rate`, `starts_at` and `ends_at` gets 400 before any 404.
- An operator who sends a past `starts_at` for a reservation that hasn't begun is asking for it to begin now, and gets 403.
- A change that asks for no higher rate and no new time is never refused as `over_ceiling`.
- A hold's end is fixed when it begins. Neither a later revocation nor a renewal moves it.

### Leases
- A lease has expired at its `expires_at`. If it runs out while its renewal is being saved, it shows as expired until then, and its generator has to have stopped.
- A renewal for the same rate or a lower one is never refused for lack of room, even during a hold.
- Only a body of no bytes counts as no body, so a renewal with `null` or just spaces gets 400. That comes after an operator's 403, and before any other 403, 404 or 409.
- A lease belongs to an account, and not to its token. It stays live when the token is revoked or replaced, and a new token can renew it.

### Stops
- Each order to stop is a stop of its own, even a retry, and a target is stopped until all have been lifted.
- Reservations last through a stop, and new ones can be booked during it.

### Repeated requests
- Canceling, releasing or lifting a second time succeeds, and changes nothing.
- A change that repeats an idempotency key gets the first answer, with the hold as it was then.
- The routes that renew or release a lease, order a stop or change a token ignore idempotency keys.
- A lease's key is remembered for as long as the lease is stored, which is for good. Keys are compared byte for byte. One that's `""` or isn't UTF-8 gets 400 `odd_key`, as an empty one does, though an operator gets 403 first.

### Waiting
- A busy server takes turns, as does each target's queue. A team's generators have one turn between them, its engineers have another, and each operator has their own.
- Once a write has waited 5 to 10 s for its target's lock, it gets a 503, and so do the writes that are queued behind it on that copy, however new. They can be sent again. A queue that's moving keeps its writes for up to 30 s.
- A status or a capacity doesn't wait for its target, so it leaves out a write that hasn't been saved yet.
- Revoking or replacing a token waits for the writes that it has under way. Those that are still queued for their target get 401.
- A copy is healthy if the database answers it within 3 s.

### If the database's clock is set back
- A lease that had lapsed is live again, unless its target has since had a new or raised lease, a new ceiling, a changed reservation, a cancellation or a stop.
- A revoked lease holds its rate that much longer, and a change treats a reservation with a live or draining lease as having begun.
- A new or raised lease is still refused if the leases would exceed the reservation or reach the ceiling.
- A write that's under way at that moment may get a 500, and can be sent again.

### Data
- Rates and ceilings are whole numbers from 1 to 1,000,000,000. Names have 1 to 100 printable characters, and are unique for teams and for targets. Times are in the years 1970 to 9999.
- Any team can tell how much of a target is reserved, and how many leases a stop revoked and when the last runs out. Ids count up across teams, so they show how many reservations and leases there have been.
- Nothing is deleted, and an account's role and team never change.
