// How much of a target's ceiling is reserved. Nothing here reads the clock or the database.
import sql { Row }
import ./fields { Rate, end_of_time }

// A rate that's reserved from `starts_at` up to, but not including, `ends_at`.
pub data Load is Row { rate: Rate, starts_at: Moment, ends_at: Moment } where starts_at <= ends_at

// The total that's reserved at one instant.
pub spec fn total_at(loads: [Load], instant: Moment) -> Int {
  loads.sum(load => if load.starts_at <= instant < load.ends_at { load.rate } else { 0 })
}

pub data Peak { rate: Int, at: Moment }

// Returns the highest total at any instant from `from` up to `until`, and when it's reached.
pub fn peak(loads: [Load], from: Moment, until: Moment) -> Peak {
  require from < until
  claim every instant: Moment {
    if from <= instant < until { total_at(loads, instant) <= result.rate }
  }

  claim from <= result.at < until and total_at(loads, result.at) == result.rate

  changes = changes_in_order(loads)
  var highest = Peak { rate: 0, at: from }

  // Once every change up to `since` has been applied, the total is `level` until the next one.
  var level = 0, applied: Size = 0, since = from
  while since < until {
    invariant level == changes[..applied].sum(change => change.by)
    invariant every i in 0..applied { changes[i].at <= since }

    // No instant that the sweep has passed is above the highest so far.
    invariant every instant: Moment {
      if from <= instant < since and instant < until { total_at(loads, instant) <= highest.rate }
    }

    if changes.get(applied) is some(change) and change.at <= since {
      level += change.by
      applied += 1
      continue
    }

    next = changes.get(applied)?.at else until
    prove every instant: Moment {
      if since <= instant < next { level_at(changes, instant) == level }
    } by {
      level_between(changes, applied, instant)
    }

    if level > highest.rate { highest = Peak { rate: level, at: since } }
    since = next
  }

  highest
}

// Returns the largest rate that can still be reserved for all of a span.
pub fn headroom(ceiling: Rate, loads: [Load], from: Moment, until: Moment) -> Int {
  require from < until

  // With that rate, the total stays under the ceiling. With one more, it doesn't.
  claim every instant: Moment {
    if from <= instant < until { total_at(loads, instant) + result < ceiling }
  }

  claim any instant: Moment {
    from <= instant < until and total_at(loads, instant) + result + 1 == ceiling
  }

  ceiling - 1 - peak(loads, from, until).rate
}

pub fn fits(ceiling: Rate, loads: [Load], new: Load) -> Bool {
  require new.starts_at < new.ends_at

  // A target that was under its ceiling at every instant still is, exactly when this is true.
  claim if stays_under(ceiling, loads) { result == stays_under(ceiling, loads + [new]) }

  // Only the new one's own span matters, so `loads` needs just those that overlap it.
  claim result == every instant: Moment {
    if new.starts_at <= instant < new.ends_at { total_at(loads, instant) + new.rate < ceiling }
  }

  new.rate <= headroom(ceiling, loads, new.starts_at, new.ends_at)
}

// Says whether a target with these loads may be given this ceiling now.
pub fn allows_ceiling(ceiling: Rate, loads: [Load], now: Moment) -> Bool {
  require now < end_of_time
  claim result == every instant: Moment {
    if now <= instant < end_of_time { total_at(loads, instant) < ceiling }
  }

  peak(loads, now, end_of_time).rate < ceiling
}

spec fn stays_under(ceiling: Rate, loads: [Load]) -> Bool {
  every instant: Moment { total_at(loads, instant) < ceiling }
}

// A step up or down in the total.
data Change { at: Moment, by: Int }

spec fn level_at(changes: [Change], instant: Moment) -> Int {
  changes.sum(change => if change.at <= instant { change.by } else { 0 })
}

fn changes_in_order(loads: [Load]) -> List<Change> {
  claim every instant: Moment { level_at(result, instant) == total_at(loads, instant) }
  claim every i in 0..result.size {
    every j in i..result.size { result[i].at <= result[j].at }
  }

  var changes = List<Change>()
  for load in loads {
    changes.push(Change { at: load.starts_at, by: load.rate })
    changes.push(Change { at: load.ends_at, by: -load.rate })
  }

  changes.sort_by(change => change.at)
  changes
}

// Between two changes, the level is the sum of those that came before.
proof fn level_between(changes: [Change], applied: Int, instant: Moment) {
  require 0 <= applied <= changes.size
  require every i in 0..applied { changes[i].at <= instant }
  require every i in applied..changes.size { instant < changes[i].at }
  claim level_at(changes, instant) == changes[..applied].sum(change => change.by)
}
