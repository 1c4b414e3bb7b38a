// Targets are the shared environments that teams test. Operators add them, and set their
// ceilings.
import error
import json { Json }
import sql { Row }
import server/db { Page, Tx }
import server/http { Created }
import server/row
import server/row_ids { Id }
import server/verbs { Verbs }
import ./access { Bearer, Operator, Targets, Viewer }
import ./capacity
import ./clock
import ./ending
import ./fields { Name, Paging, Rate, Time, end_of_time }
import ./locks { LockedTarget }
import ./queues
import ./reserved

pub fn add_routes(edit router: http.Router<Bearer>) {
  router.change("POST /targets", add_target)
  router.read("GET /targets", list_targets)
  router.read("GET /targets/:id", show_target)
  queues.change(edit router, "PUT /targets/:id/ceiling", set_ceiling)
  router.query("GET /targets/:id/capacity", show_capacity)
}

data Target is Json, Row { id: Id<Targets>, name: Text, ceiling: Rate }
data NewTarget is Json { name: Name, ceiling: Rate }

fn add_target(operator: Operator, edit tx: Tx, new: NewTarget) -> Created<Target> {
  added = tx.execute_one<Target>("""
    insert into {access.targets_to_change(operator)} (name, ceiling)
    values ({new.name}, {new.ceiling}) on conflict (name) do nothing returning *
    """)
  Created(added else fail error.conflict("A target has that name.", code: "name_taken"))
}

fn list_targets(_: Viewer, paging: Paging) -> Page<Target> {
  db.page<Target>(access.targets(), "id", paging.page())
}

fn show_target(_: Viewer, id: Int) -> Target { error.found(db.find<Target>(access.targets(), id)) }

data NewCeiling is Json { ceiling: Rate }

fn set_ceiling(operator: Operator, edit tx: Tx, id: Int, new: NewCeiling) -> Target {
  claim if succeeds {
    last save_ceiling(_, _, target, new.ceiling) returned saved
      and target.id == id
      and result == saved
  }

  target = locks.lock_target(edit tx, id)
  loads = reserved.all_loads_under_lock(edit tx, target, target.now, end_of_time)
  if not capacity.allows_ceiling(new.ceiling, loads, target.now) {
    fail error.conflict("The target's reservations would reach that ceiling.", code: "over_ceiling")
  }

  // The new ceiling may leave no room for a lapsed lease's rate.
  ending.mark_expired(edit tx, target, among: :all_leases)
  save_ceiling(edit tx, operator, target, new.ceiling)
}

fn save_ceiling(edit tx: Tx, operator: Operator, target: LockedTarget, ceiling: Rate) -> Target {
  row.required(tx.execute_one<Target>("""
    update {access.targets_to_change(operator)} set ceiling = {ceiling} where id = {target.id}
    returning *
    """))
}

data Span is http.Query { starts_at: Time? = none, ends_at: Time }

data Capacity is Json { ceiling: Rate, peak_rate: Int, peak_at: Moment, reservable_rate: Int }

// Says how much a booking for this span could have.
fn show_capacity(_: Viewer, edit tx: Tx, id: Int, span: Span) -> Capacity {
  // The span begins at the instant that the reservations are from, or at a later `starts_at`.
  claim if succeeds {
    last clock.snapshot_time returned at
      and last reserved.all_loads(
        _,
        id,
        max(span.starts_at else at, at),
        span.ends_at,
      ) returned loads
      and every instant: Moment {
        if max(span.starts_at else at, at) <= instant < span.ends_at {
          capacity.total_at(loads, instant) <= result.peak_rate
        }
      }
  }

  target = error.found(tx.find<Target>(access.targets(), id))
  starts_at = fields.start_of_span(span.starts_at, span.ends_at, clock.snapshot_time(edit tx))
  loads = reserved.all_loads(edit tx, id, starts_at, span.ends_at)
  peak = capacity.peak(loads, starts_at, span.ends_at)
  Capacity {
    ceiling: target.ceiling,
    peak_rate: peak.rate,
    peak_at: peak.at,
    reservable_rate: capacity.headroom(target.ceiling, loads, starts_at, span.ends_at),
  }
}
