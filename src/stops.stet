// Operators order emergency stops, and lift them. Each order is a stop of its own, and a target is
// stopped until all have been lifted, so that lifting one emergency doesn't end another.
import error
import json { Json }
import sql { Row }
import server/db { Page, Tx }
import server/http { Created }
import server/row
import server/verbs { Verbs }
import ./access { Bearer, Operator, Viewer }
import ./draining
import ./ending
import ./fields { Paging }
import ./locks { LockedTarget }
import ./queues

pub fn add_routes(edit router: http.Router<Bearer>) {
  // An order has to stop the target, even if its key was used for a stop that has been lifted.
  queues.change(edit router, "POST /targets/:id/stops", order_stop, key: :ignored)

  router.query("GET /targets/:id/stops", list_stops)
  queues.change(edit router, "POST /stops/:id/lift", lift_stop)
}

pub data Stop {
  id: Int,
  target_id: Int,
  ordered_by: Int,
  ordered_at: Moment,
  revoked_leases: Int,
  liftable_at: Moment,
  lifted_by: Int?,
  lifted_at: Moment?,
}

pub Stop is Json { writes_null = true }
pub Stop is Row

// The leases are revoked and the stop is saved together, under the lock that a new lease waits for.
fn order_stop(operator: Operator, edit tx: Tx, id: Int) -> Created<Stop> {
  // An order that's answered has been saved.
  claim if succeeds {
    last insert_stop(_, _, target, _, _) returned saved
      and target.id == id
      and result.value == saved
  }

  target = locks.lock_target(edit tx, id)
  outstanding = ending.outstanding_on_target(edit tx, target)
  ending.mark_expired(edit tx, target, among: :all_leases)
  revoked = ending.revoke(edit tx, target, outstanding)
  liftable_at = draining.quiet_at(outstanding, target.now)
  Created(insert_stop(edit tx, operator, target, revoked, liftable_at))
}

fn insert_stop(
  edit tx: Tx,
  operator: Operator,
  target: LockedTarget,
  revoked: Int,
  liftable_at: Moment,
) -> Stop {
  row.required(tx.execute_one<Stop>("""
    insert into {access.stops_on(operator, target)}
      (target_id, ordered_by, ordered_at, revoked_leases, liftable_at)
    values ({target.id}, {operator.id}, {target.now}, {revoked}, {liftable_at})
    returning *
    """))
}

// Returns the ids of a target's stops that haven't been lifted.
pub fn in_force(edit tx: Tx, target_id: Int) -> List<Int> {
  tx.all<Int>("""
    select id from {access.stops()} where target_id = {target_id} and lifted_at is null order by id
    """)
}

fn list_stops(_: Viewer, edit tx: Tx, id: Int, paging: Paging) -> Page<Stop> {
  _ = error.found(tx.one<Int>("select id from {access.targets()} where id = {id}"))
  tx.page<Stop>(access.stops().where("target_id = {id}"), "id desc", paging.page())
}

// A stop that has already been lifted stays as it is.
fn lift_stop(operator: Operator, edit tx: Tx, id: Int) -> Stop {
  // It's the stop that was named, and a lift that's answered has been saved.
  claim if succeeds {
    last read_stop(_, _, target, id) returned found
      and if found.lifted_at is none {
        save_lift(_, _, target, found) returned result
      } else {
        result == found
      }
  }

  target_id = error.found(tx.find<Stop>(access.stops(), id)).target_id
  target = locks.lock_target(edit tx, target_id)
  stop = read_stop(edit tx, operator, target, id)
  if stop.lifted_at is not none { return stop }

  outstanding = ending.outstanding_on_target(edit tx, target)
  draining.check_lift(stop.liftable_at, outstanding, target.now) catch e {
    fail error.conflict(
      "Generators may still be sending on revoked leases until {e.until}.",
      code: "still_draining",
    )
  }

  save_lift(edit tx, operator, target, stop)
}

fn read_stop(edit tx: Tx, operator: Operator, target: LockedTarget, id: Int) -> Stop {
  row.required(tx.find<Stop>(access.stops_on(operator, target), id))
}

fn save_lift(edit tx: Tx, operator: Operator, target: LockedTarget, stop: Stop) -> Stop {
  lifted = Stop { ..stop, lifted_by: operator.id, lifted_at: target.now }
  tx.save(access.stops_on(operator, target), stop, lifted)
  lifted
}
