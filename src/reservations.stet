// Engineers reserve a rate on a target for a span of time, which can be changed or canceled.
import error
import json { Json }
import sql { Row }
import server/db { Page, Tx }
import server/http { Created }
import server/row
import server/verbs { Verbs }
import ./access { Bearer, Engineer, Planner, Viewer }
import ./capacity { Load }
import ./changing { Refusal, Wanted }
import ./clock
import ./draining
import ./ending
import ./fields { Paging, Rate, Time }
import ./leasing { Terms }
import ./locks { LockedTarget }
import ./queues
import ./reserved

pub fn add_routes(edit router: http.Router<Bearer>) {
  queues.change(edit router, "POST /reservations", book)
  router.query("GET /reservations", list_reservations)
  router.query("GET /reservations/:id", show_reservation)
  queues.change(edit router, "POST /reservations/:id/change", change)
  queues.change(edit router, "POST /reservations/:id/cancel", cancel)
}

// For each team on each target. A booking reads all that it overlaps while the target is locked,
// so without a limit, one team could slow everyone's renewals.
const max_unfinished = 1000

pub data Reservation {
  id: Int,
  target_id: Int,
  team_id: Int,
  rate: Rate,
  starts_at: Moment,
  ends_at: Moment,
  canceled_at: Moment?,

  // A *hold* keeps an earlier, higher rate for leases that are draining. It stays stored once it
  // has run out, so a reply has to go through `shown_at`.
  held_rate: Rate?,
  held_until: Moment?,
}

pub Reservation is Json { writes_null = true }
pub Reservation is Row

pub fn Reservation.has_hold_at(self, now: Moment) -> Bool {
  @held_until is some(until) and now < until
}

fn Reservation.shown_at(self, now: Moment) -> Reservation {
  if @has_hold_at(now) { self } else { Reservation { ..self, held_rate: none, held_until: none } }
}

pub fn Reservation.terms(self, target: LockedTarget) -> Terms {
  Terms {
    rate: @rate,
    starts_at: @starts_at,
    ends_at: @ends_at,
    is_canceled: @canceled_at is not none,
    is_stopped: target.is_stopped,
  }
}

// Locks a reservation's target, and returns the reservation as it is after that wait. One that the
// caller can't see gets 404, and nothing is locked.
pub fn lock(edit tx: Tx, viewer: Viewer, id: Int) -> (LockedTarget, Reservation) {
  rows = access.visible_reservations(viewer)
  target_id = error.found(tx.find<Reservation>(rows, id)).target_id
  target = locks.lock_target(edit tx, target_id)
  (target, read_reservation(edit tx, viewer, target, id))
}

pub fn read_reservation(edit tx: Tx, viewer: Viewer, target: LockedTarget, id: Int) -> Reservation {
  rows = access.visible_reservations(viewer).where("target_id = {target.id}")
  row.required(tx.find<Reservation>(rows, id))
}

data NewReservation is Json { target_id: Int, rate: Rate, starts_at: Time? = none, ends_at: Time }

fn book(engineer: Engineer, edit tx: Tx, new: NewReservation) -> Created<Reservation> {
  // The reply is the reservation that was saved, which is the one that was asked for.
  claim if succeeds {
    last insert_reservation(_, _, target, load) returned saved
      and result.value == saved
      and target.id == new.target_id
      and load.rate == new.rate
      and load.starts_at == max(new.starts_at else target.now, target.now)
      and load.ends_at == new.ends_at
  }

  target = locks.lock_target(edit tx, new.target_id)
  starts_at = fields.start_of_span(new.starts_at, new.ends_at, target.now)
  check_quota(edit tx, engineer, target)

  others = reserved.all_loads_under_lock(edit tx, target, starts_at, new.ends_at)
  wanted = Load { rate: new.rate, starts_at, ends_at: new.ends_at }
  if not capacity.fits(target.ceiling, others, wanted) { fail over_ceiling() }

  Created(insert_reservation(edit tx, engineer, target, wanted))
}

fn over_ceiling() -> error.Error {
  error.conflict("The target's reservations would reach its ceiling.", code: "over_ceiling")
}

fn insert_reservation(
  edit tx: Tx,
  engineer: Engineer,
  target: LockedTarget,
  load: Load,
) -> Reservation {
  row.required(tx.execute_one<Reservation>("""
    insert into {access.own_reservations(engineer, target)}
      (target_id, team_id, rate, starts_at, ends_at)
    values ({target.id}, {engineer.team_id}, {load.rate}, {load.starts_at}, {load.ends_at})
    returning *
    """))
}

fn check_quota(edit tx: Tx, engineer: Engineer, target: LockedTarget) {
  unfinished = row.required(tx.one<Int>("""
    select count(*) from {access.own_reservations(engineer, target)}
    where ends_at > {target.now} and canceled_at is null
    """))
  if unfinished >= max_unfinished {
    fail error.conflict("Your team has too many reservations on this target.", code: "over_quota")
  }
}

// The row is changed where it is, so capacity that it keeps is never open to anyone else.
fn change(planner: Planner, edit tx: Tx, id: Int, wanted: Wanted) -> Reservation {
  // The reply is what was planned for this request. That has been saved, with just the plan's
  // leases revoked, unless there was nothing to change.
  claim if succeeds {
    last read_reservation(_, _, target, id) returned found
      and last ending.outstanding_on_reservation(_, target, found.id) returned leases
      and last changing.plan(found, leases, wanted, planner.may_grow, target.now) returned planned
      and result == planned.changed.shown_at(target.now)
      and if planned.changed == found {
        not ending.mark_expired called and not ending.revoke called and not save_change called
      } else {
        save_change(_, _, target, found, planned.changed) returned _
          and if planned.revoked.is_empty() {
            not ending.revoke called
          } else {
            ending.revoke(_, target, planned.revoked) returned _
          }
      }
  }

  if wanted.rate is none and wanted.starts_at is none and wanted.ends_at is none {
    fail error.bad_request("Send at least one of rate, starts_at and ends_at.")
  }

  (target, current) = lock(edit tx, planner.viewer, id)
  outstanding = ending.outstanding_on_reservation(edit tx, target, current.id)
  plan = changing.plan(current, outstanding, wanted, planner.may_grow, target.now) catch refusal {
    fail error_for(refusal)
  }

  changed = plan.changed
  if changed == current { return current.shown_at(target.now) }

  // A hold only keeps what the reservation already has, so it needs no room.
  if changing.grows(current, changed) {
    starts_at = max(changed.starts_at, target.now)
    others =
      reserved.other_loads_under_lock(edit tx, target, current.id, starts_at, changed.ends_at)
    load = Load { rate: changed.rate, starts_at, ends_at: changed.ends_at }
    if not capacity.fits(target.ceiling, others, load) { fail over_ceiling() }
  }

  // The change may be giving up a lapsed lease's rate.
  ending.mark_expired(edit tx, target, among: :all_leases)
  if not plan.revoked.is_empty() { _ = ending.revoke(edit tx, target, plan.revoked) }
  save_change(edit tx, planner, target, current, changed)
  changed.shown_at(target.now)
}

fn error_for(refusal: Refusal) -> error.Error {
  match refusal {
    :empty_span => error.bad_request("{refusal.message}")
    :may_not_grow => error.forbidden("{refusal.message}")
    else => error.conflict("{refusal.message}", code: "{refusal}")
  }
}

fn save_change(
  edit tx: Tx,
  planner: Planner,
  target: LockedTarget,
  current: Reservation,
  changed: Reservation,
) {
  tx.save(access.changeable_reservations(planner, target), current, changed)
}

// Revokes the reservation's leases, and brings its end forward to when the last of them would have
// run out, even if a stop had already revoked that. One that hasn't begun is left with no time.
fn cancel(planner: Planner, edit tx: Tx, id: Int) -> Reservation {
  // A cancellation that's answered has been saved, unless it already was, and then nothing's
  // revoked.
  claim if succeeds {
    last read_reservation(_, _, target, id) returned found
      and if found.canceled_at is none {
        last save_cancellation(_, _, target, found, _) returned saved
          and result == saved.shown_at(target.now)
      } else {
        result == found.shown_at(target.now)
          and not ending.mark_expired called
          and not ending.mark_revoked called
      }
  }

  (target, reservation) = lock(edit tx, planner.viewer, id)
  if reservation.canceled_at is not none { return reservation.shown_at(target.now) }

  outstanding = ending.outstanding_on_reservation(edit tx, target, reservation.id)
  ends_at = draining.canceled_end(
    reservation.starts_at, reservation.ends_at, outstanding, target.now,
  ) else fail error.conflict("The reservation has ended.", code: "reservation_ended")

  ending.mark_expired(edit tx, target, among: :all_leases)
  _ = ending.revoke(edit tx, target, outstanding)
  save_cancellation(edit tx, planner, target, reservation, ends_at).shown_at(target.now)
}

fn save_cancellation(
  edit tx: Tx,
  planner: Planner,
  target: LockedTarget,
  reservation: Reservation,
  ends_at: Moment,
) -> Reservation {
  canceled = Reservation { ..reservation, ends_at, canceled_at: target.now }
  tx.save(access.changeable_reservations(planner, target), reservation, canceled)
  canceled
}

data Filter is http.Query { target_id: Int? = none, ends_after: Time? = none }

fn list_reservations(
  viewer: Viewer,
  edit tx: Tx,
  filter: Filter,
  paging: Paging,
) -> Page<Reservation> {
  now = clock.snapshot_time(edit tx)
  var rows = access.visible_reservations(viewer)
  if filter.target_id is some(id) { rows = rows.where("target_id = {id}") }
  if filter.ends_after is some(moment) { rows = rows.where("ends_at > {moment}") }

  page = tx.page<Reservation>(rows, "id", paging.page())
  Page { items: page.items.map(reservation => reservation.shown_at(now)), next: page.next }
}

fn show_reservation(viewer: Viewer, edit tx: Tx, id: Int) -> Reservation {
  reservation = error.found(tx.find<Reservation>(access.visible_reservations(viewer), id))
  reservation.shown_at(clock.snapshot_time(edit tx))
}
