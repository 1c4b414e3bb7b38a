stet 55 sha384:26ddffcae810c9e652173bd82c143449b901fbec22662ef3d37be99e9c436ea6b13803723d2f2c6d0cbd96cded67af8a

// All that this program may access. If its code needs more, stet check says what to add.
limits src/main.stet
  may listen on ($HOST or 127.0.0.1):($PORT or 8080)
  may connect to $DATABASE_URL

  // One file says which rows a statement can reach. Plain SQL can reach any (stet doc POSTGRES).
  only src/access may use server/tables
  nobody may use db.unchecked

  // These rows aren't narrowed to a caller's, so each is for one job.
  only src/locks may use src/access.targets_to_lock
  only src/reserved may use src/access.all_reservations_on
  only src/backups may use src/access.turns

  // A route takes one of that file's callers, which check the token again in its transaction.
  only src/access may use http.SignedIn.admit, http.Staff.admit

  // A write only waits for a target's lock from the front of its queue.
  only src/queues may use src/locks.wait_for_target

  // Only an operator's transaction goes without a lock timeout.
  only src/access may use src/queues.lift_lock_timeout

  // Only a stop, a cancellation or a change revokes leases.
  only src/stops, src/reservations may use src/ending.revoke
