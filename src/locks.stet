// A target's writes take turns, by a lock on its row.
import error
import sql { Row }
import server/db { Tx }
import ./access
import ./clock
import ./fields { Rate }
import ./stops

// A target that no other transaction can write to until this one ends. It takes one of these to
// change what's on a target, so whatever is read after the lock is still true at the commit.
pub check LockedTarget {
  pub readonly id: Int,
  pub readonly ceiling: Rate,
  pub readonly is_stopped: Bool,
  pub readonly now: Moment,
}

data Ceiling is Row { id: Int, ceiling: Rate }

pub data Busy { target_id: Int }

// Fails with Busy if someone else has the lock. src/queues.stet does the waiting.
pub fn lock_target(edit tx: Tx, id: Int) -> LockedTarget {
  // All that it says of the target was read once the lock was held.
  claim before stops.in_force(_, _) { lock_row(_, id) returned _ }
  claim before clock.now(_) { lock_row(_, id) returned _ }
  claim if succeeds {
    result.id == id
      and last lock_row(_, id) returned target
      and result.ceiling == target.ceiling
      and last stops.in_force(_, id) returned in_force
      and result.is_stopped == (in_force.size > 0)
      and clock.now returned result.now
  }

  target = lock_row(edit tx, id)

  // These need statements of their own, since the one that took the lock sees the other tables, and
  // the time, as they were before that.
  is_stopped = not stops.in_force(edit tx, id).is_empty()
  LockedTarget { id, ceiling: target.ceiling, is_stopped, now: clock.now(edit tx) }
}

fn lock_row(edit tx: Tx, id: Int) -> Ceiling {
  tx.one<Ceiling>(
    "select * from {access.targets_to_lock()} where id = {id} for no key update skip locked"
  ) else {
    _ = error.found(tx.find<Ceiling>(access.targets(), id))
    fail Busy { target_id: id }
  }
}

// Waits for the lock and takes it, so that `lock_target` will find it free.
pub fn wait_for_target(edit tx: Tx, id: Int) {
  _ = tx.find_for_update<Ceiling>(access.targets_to_lock(), id)
}
