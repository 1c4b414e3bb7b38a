# Notes

## Open questions
- **May reservations reach the ceiling?** SPEC.md says "less than the ceiling", and that's taken at its word: a ceiling of 1,000 leaves 999 to reserve. Leases, which "never add up to more than" their reservation, may use all of it.
- **What if an operator lowers a ceiling below what's reserved?** It's refused, since the spec's rule would break and the service can't know whose test should give way. The operator cancels reservations first, or orders a stop.
- **Is the capacity that "remains" what isn't reserved, or what isn't leased?** Operators are told both.

## Rules that must always hold
1. At every instant, the reservations on a target total less than its ceiling, even when bookings arrive together or the ceiling changes.
2. A reservation's live leases never add up to more than its rate.
3. A lease is live only during its reservation.
4. While a target is stopped, it has no live lease, and nobody is given one.
5. A revoked lease never renews, even after the stop is lifted. Nor does one that has expired or been released.
6. Capacity that's taken from a generator isn't given to another until the first one's lease would have run out, since it may not have heard yet.
7. A team can't see or use another team's reservations or leases, and only operators set ceilings and order or lift stops.
