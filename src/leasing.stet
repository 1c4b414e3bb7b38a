// When a lease may be given, renewed or ramped, and until when. Nothing here reads the clock or the
// database.
import json { Json }
import sql { Row }
import ./fields { Rate, Sequence }

// A generator hears of a stop when it next renews, so this is also the longest that a stop takes
// to end its traffic.
const lease_length = 30s

pub type Status = live | expired | released | revoked
pub Status is Json
pub Status is Row

// A stored status may still say `live` after `expires_at`, so ask `status_at`.
pub data Lease is Row {
  id: Int,
  reservation_id: Int,
  target_id: Int,
  team_id: Int,
  holder_id: Int,
  rate: Rate,
  status: Status,
  expires_at: Moment,
  sequence: Sequence,  // that of its last saved renewal

  // This is none until the lease is ramped, so ask `rate_when_taken`.
  original_rate: Rate?,
}

pub fn Lease.status_at(self, now: Moment) -> Status {
  claim (result is :live) == (@status is :live and now < @expires_at)
  claim result == @status or (@status is :live and result is :expired)

  if @status is :live and now >= @expires_at { :expired } else { @status }
}

// A retry repeats this rate, whatever the lease has been ramped to.
fn Lease.rate_when_taken(self) -> Rate { @original_rate else @rate }

pub fn Lease.ramped_to(self, rate: Rate) -> Lease {
  if rate == @rate { self } else { Lease { ..self, rate, original_rate: @rate_when_taken() } }
}

// What a reservation allows, and whether its target is stopped.
pub data Terms {
  rate: Rate,
  starts_at: Moment,
  ends_at: Moment,
  is_canceled: Bool,
  is_stopped: Bool,
}

// The rates of the leases that are live or draining, and the ceiling of the target that they're on.
pub data Usage is Row { on_reservation: Size, on_target: Size, ceiling: Rate }

pub table Refusal         | message: Literal {
  target_stopped          | "The target is under an emergency stop."
  reservation_canceled    | "The reservation was canceled."
  reservation_not_started | "The reservation hasn't begun."
  reservation_ended       | "The reservation has ended."
  reservation_full        | "The reservation's leases would add up to more than its rate."
  over_ceiling            | "The target's leases would reach its ceiling."
  lease_expired           | "The lease has expired."
  lease_released          | "The lease was released."
  lease_revoked           | "The lease was revoked. Stop sending."
  stale_renewal           | "The lease has had a renewal with a higher number."
  key_reused              | "That idempotency key was used for a lease with another reservation or rate."
}

spec fn is_open(terms: Terms, now: Moment) -> Bool {
  not terms.is_stopped and not terms.is_canceled and terms.starts_at <= now < terms.ends_at
}

// A lease's full term is 30 seconds, or all that's left of its reservation.
spec fn has_full_term(expires_at: Moment, terms: Terms, now: Moment) -> Bool {
  expires_at >= now + 30s or expires_at >= terms.ends_at
}

// Returns when a new lease of this rate expires.
pub fn grant(terms: Terms, usage: Usage, rate: Rate, now: Moment) -> Moment {
  claim succeeds
    == (is_open(terms, now)
      and usage.on_reservation + rate <= terms.rate
      and usage.on_target + rate < usage.ceiling)

  // It's of some use, it's short, and it doesn't run on into someone else's time.
  claim if succeeds { now < result <= now + 30s and result <= terms.ends_at }
  claim if succeeds { has_full_term(result, terms, now) }

  expires_at = next_expiry(terms, now)
  check_room(terms, usage, rate)
  expires_at
}

// Fails unless this much more may be leased, by a new lease or by raising one.
pub fn check_room(terms: Terms, usage: Usage, extra: Rate) {
  claim if usage.on_reservation + extra > terms.rate {
    fails Refusal.reservation_full
  } else if usage.on_target + extra >= usage.ceiling {
    fails Refusal.over_ceiling
  } else {
    succeeds
  }

  if usage.on_reservation + extra > terms.rate { fail Refusal.reservation_full }

  // The reservations already see to this, unless the clock has been set back into one that ended.
  if usage.on_target + extra >= usage.ceiling { fail Refusal.over_ceiling }
}

// Returns when the lease expires once it's renewed.
pub fn renew(lease: Lease, terms: Terms, sequence: Sequence, now: Moment) -> Moment {
  spec is_running = lease.status is :live and now < lease.expires_at and is_open(terms, now)
  claim succeeds == (is_running and sequence >= lease.sequence)
  claim (fails Refusal.stale_renewal) == (is_running and sequence < lease.sequence)
  claim if lease.status is :revoked { fails Refusal.lease_revoked }
  claim if succeeds { has_full_term(result, terms, now) }

  // The generator may never get this reply, so the time that it was promised before still counts.
  claim if succeeds { result >= lease.expires_at }
  claim if succeeds and result > lease.expires_at {
    result <= now + 30s and result <= terms.ends_at
  }

  check_live(lease, now)
  expires_at = max(lease.expires_at, next_expiry(terms, now))
  if sequence < lease.sequence { fail Refusal.stale_renewal }
  expires_at
}

// Fails unless a request may be answered with the lease that its key was already given.
pub fn check_retry(given: Lease, reservation_id: Int, rate: Rate, now: Moment) {
  spec is_same =
    given.reservation_id == reservation_id and (given.original_rate else given.rate) == rate
  claim succeeds == (is_same and given.status is :live and now < given.expires_at)
  claim if not is_same { fails Refusal.key_reused }
  claim if is_same and given.status is :released { fails Refusal.lease_released }
  claim if is_same and given.status is :revoked { fails Refusal.lease_revoked }
  claim if is_same and given.status_at(now) is :expired { fails Refusal.lease_expired }

  if given.reservation_id != reservation_id or given.rate_when_taken() != rate {
    fail Refusal.key_reused
  }

  check_live(given, now)
}

fn check_live(lease: Lease, now: Moment) {
  match lease.status_at(now) {
    :live => {}
    :expired => fail Refusal.lease_expired
    :released => fail Refusal.lease_released
    :revoked => fail Refusal.lease_revoked
  }
}

fn next_expiry(terms: Terms, now: Moment) -> Moment {
  if terms.is_stopped { fail Refusal.target_stopped }
  if terms.is_canceled { fail Refusal.reservation_canceled }
  if now < terms.starts_at { fail Refusal.reservation_not_started }
  if now >= terms.ends_at { fail Refusal.reservation_ended }
  min(now + lease_length, terms.ends_at)
}
