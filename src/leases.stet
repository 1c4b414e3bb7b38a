// Traffic generators take out leases on their team's reservations, and renew and release them.
import error
import json { Json }
import sha256
import server/db { Page, Tx }
import server/http { Created }
import server/row
import server/verbs { Verbs }
import ./access { Bearer, Member, Viewer }
import ./clock
import ./ending
import ./fields { Paging, Rate, Sequence }
import ./leasing { Lease, Refusal, Status, Terms, Usage }
import ./locks { LockedTarget }
import ./queues
import ./reservations

pub fn add_routes(edit router: http.Router<Bearer>) {
  // A repeated reply could tell a generator that a lease is live after it has ended. So the
  // library keeps none, and `take_lease` reads its own key. These are the writes that generators
  // send all the time, so they have to stay fast during a backup.
  queues.change(edit router, "POST /leases", take_lease, key: :ignored, plans: :indexes_only)
  queues.change(
    edit router,
    "POST /leases/:id/renew",
    renew_lease,
    key: :ignored,
    plans: :indexes_only,
  )
  queues.change(
    edit router,
    "POST /leases/:id/release",
    release_lease,
    key: :ignored,
    plans: :indexes_only,
  )

  router.query("GET /leases", list_leases)
  router.query("GET /leases/:id", show_lease)
}

data LeaseView is Json {
  id: Int,
  reservation_id: Int,
  target_id: Int,
  team_id: Int,
  holder_id: Int,
  rate: Rate,
  status: Status,
  expires_at: Moment,
  ms_left: Int,  // for a generator whose clock doesn't agree with the database's
  sequence: Sequence,
}

fn view_of(lease: Lease, now: Moment) -> LeaseView {
  // A generator that goes by either of these stops by the time that its rate may be given away.
  claim result.expires_at == lease.expires_at and result.rate == lease.rate
  claim result.ms_left == 0
    or (lease.status is :live and 0 < result.ms_left * 1000 <= (lease.expires_at - now).micros())

  claim result.sequence == lease.sequence

  // It's told of all the time that it has, to the millisecond.
  claim if lease.status is :live {
    (result.ms_left + 1) * 1000 > (lease.expires_at - now).micros()
  }

  // It's never told that a lease which has ended is live.
  claim (result.status is :live) == (lease.status is :live and now < lease.expires_at)

  status = lease.status_at(now)
  LeaseView {
    id: lease.id,
    reservation_id: lease.reservation_id,
    target_id: lease.target_id,
    team_id: lease.team_id,
    holder_id: lease.holder_id,
    rate: lease.rate,
    status,
    expires_at: lease.expires_at,
    ms_left: if status is :live { (lease.expires_at - now).ms() } else { 0 },
    sequence: lease.sequence,
  }
}

fn conflict(refusal: Refusal) -> error.Error {
  error.conflict("{refusal.message}", code: "{refusal}")
}

data NewLease is Json { reservation_id: Int, rate: Rate }

fn take_lease(
  member: Member,
  edit tx: Tx,
  request: http.Request,
  new: NewLease,
) -> Created<LeaseView> {
  // The generator is told of the lease that was saved, now or for its key, which is the one that it
  // asked for. A retry is only shown one that's live.
  claim if succeeds {
    if insert_lease called {
      last insert_lease(_, target, member, _, new.reservation_id, new.rate, _) returned lease
        and result.value == view_of(lease, target.now)
    } else {
      last key_of returned some(sent)
        and last lease_with_key(_, target, member, sent) returned some(given)
        and reservations.read_reservation(_, _, target, new.reservation_id) returned _
        and given.reservation_id == new.reservation_id
        and (given.original_rate else given.rate) == new.rate
        and given.status is :live
        and target.now < given.expires_at
        and result.value == view_of(given, target.now)
    }
  }

  // A key that has a lease changes nothing.
  claim never uses db.Db.write except [ending.mark_expired, insert_lease]
  claim if last lease_with_key returned some(_) {
    not ending.mark_expired called and not insert_lease called
  }

  key = key_of(request)
  (target, reservation) = reservations.lock(edit tx, member.viewer(), new.reservation_id)
  if key is some(sent) and lease_with_key(edit tx, target, member, sent) is some(given) {
    leasing.check_retry(given, new.reservation_id, new.rate, target.now) catch refusal {
      fail conflict(refusal)
    }

    return Created(view_of(given, target.now))
  }

  usage = usage_of(edit tx, target, new.reservation_id)
  expires_at = leasing.grant(reservation.terms(target), usage, new.rate, target.now) catch refusal {
    fail conflict(refusal)
  }

  // The new lease may be taking a lapsed one's rate.
  ending.mark_expired(edit tx, target, among: :recent_leases)
  lease = insert_lease(edit tx, target, member, key, new.reservation_id, new.rate, expires_at)
  Created(view_of(lease, target.now))
}

// An idempotency key is stored as its hash, since it may be too long for an index.
pub type KeyHash = [u8; 32]

// This refuses the keys that the library does for a booking, in the same words.
fn key_of(request: http.Request) -> KeyHash? {
  odd_key = error.with_field(
    error.bad_request("must be sent once, and can't be empty", code: "odd_key"),
    "idempotency-key",
  )
  sent = request.header("idempotency-key") catch error.Error { status: 400, .. } { fail odd_key }
  key = try sent
  if key == "" or key == `""` { fail odd_key }
  sha256.sha256(key)
}

// Returns the lease that this account was given for a key, on any target. It's read under the lock,
// so that it sees what a twin of this request, or a stop, has just saved.
fn lease_with_key(edit tx: Tx, _: LockedTarget, holder: Member, key: KeyHash) -> Lease? {
  tx.one<Lease>("select * from {access.own_leases(holder)} where key_hash = {key}")
}

// Fails if the key has just been used on another target, whose lock this doesn't hold.
fn insert_lease(
  edit tx: Tx,
  target: LockedTarget,
  holder: Member,
  key: KeyHash?,
  reservation_id: Int,
  rate: Rate,
  expires_at: Moment,
) -> Lease {
  tx.execute_one<Lease>("""
    insert into {access.leases_on(target)}
      (reservation_id, target_id, team_id, holder_id, key_hash, rate, expires_at)
    values ({reservation_id}, {target.id}, {holder.team_id}, {holder.id}, {key}, {rate}, {expires_at})
    on conflict (holder_id, key_hash) where key_hash is not null do nothing returning *
    """)
    else fail conflict(:key_reused)
}

fn usage_of(edit tx: Tx, target: LockedTarget, reservation_id: Int) -> Usage {
  row.required(tx.one<Usage>("""
    select coalesce(sum(rate) filter (where reservation_id = {reservation_id}), 0) as on_reservation,
      coalesce(sum(rate), 0) as on_target, {target.ceiling}::bigint as ceiling
    from {access.outstanding_leases(target)}
    """))
}

pub data Renewal is Json { rate: Rate? = none, sequence: Sequence? = none }

// A renewal may *ramp* its lease to another rate. The holder has already slowed down if it asks for
// less, so what it gives up is free at once.
fn renew_lease(
  member: Member,
  edit tx: Tx,
  id: Int,
  body: http.Body,
  renewal: http.Later<Renewal>,
) -> LeaseView {
  // The generator is only promised time and a rate that were saved.
  claim if succeeds {
    last save_renewal(_, target, lease, renewed) returned _
      and read_lease(_, target, id) returned lease
      and result == view_of(renewed, target.now)
  }

  // Only the lease's holder saves anything, and a refusal saves no rate, expiry or number.
  claim before save_renewal(_, _, _, _) {
    last find_lease(_, member, id) returned seen and seen.holder_id == member.id
  }

  claim if fails { save_renewal never called }

  // A stale renewal is refused before room is looked for.
  claim before leasing.check_room(_, _, _) { leasing.renew returned _ }

  // A generator that holds steady or slows down is never refused for lack of room.
  claim before leasing.check_room(_, _, _) {
    last read_renewal returned sent
      and last read_lease returned lease
      and (sent.rate else lease.rate) > lease.rate
  }

  asked = read_renewal(body, renewal)
  sequence = asked.sequence else 0
  (target, terms, lease) = lock_own_lease(edit tx, member, id)
  expires_at = leasing.renew(lease, terms, sequence, target.now) catch refusal {
    fail conflict(refusal)
  }

  rate = asked.rate else lease.rate
  if rate > lease.rate {
    usage = usage_of(edit tx, target, lease.reservation_id)
    leasing.check_room(terms, usage, rate - lease.rate) catch refusal { fail conflict(refusal) }

    // It may be taking a lapsed lease's rate.
    ending.mark_expired(edit tx, target, among: :recent_leases)
  }

  renewed = Lease { ..lease.ramped_to(rate), expires_at, sequence }
  save_renewal(edit tx, target, lease, renewed)
  view_of(renewed, target.now)
}

fn read_renewal(body: http.Body, renewal: http.Later<Renewal>) -> Renewal {
  if body.bytes.is_empty() { Renewal {} } else { renewal.read() }
}

fn save_renewal(edit tx: Tx, target: LockedTarget, lease: Lease, renewed: Lease) {
  tx.save(access.leases_on(target), lease, renewed)
}

// The holder says that it has stopped sending. A lease that has already ended stays as it is.
fn release_lease(member: Member, edit tx: Tx, id: Int) -> LeaseView {
  // It's the lease that was named, and a release that's answered has been saved.
  claim if succeeds {
    last read_lease(_, target, id) returned lease
      and if lease.status_at(target.now) is :live {
        save_release(_, target, lease) returned _
          and result == view_of(Lease { ..lease, status: :released }, target.now)
      } else {
        result == view_of(lease, target.now)
      }
  }

  (target, _, lease) = lock_own_lease(edit tx, member, id)
  if lease.status_at(target.now) is not :live { return view_of(lease, target.now) }

  save_release(edit tx, target, lease)
  view_of(Lease { ..lease, status: :released }, target.now)
}

fn save_release(edit tx: Tx, target: LockedTarget, lease: Lease) {
  tx.save(access.leases_on(target), lease, Lease { ..lease, status: :released })
}

// Locks a lease's target, and returns the lease as it is after that wait. Only its holder knows
// whether it's still sending, so nobody else may renew or release it.
fn lock_own_lease(edit tx: Tx, member: Member, id: Int) -> (LockedTarget, Terms, Lease) {
  seen = find_lease(edit tx, member, id)
  if seen.holder_id != member.id { fail error.forbidden("Only the lease's holder may do that.") }

  target = locks.lock_target(edit tx, seen.target_id)
  lease = read_lease(edit tx, target, id)
  reservation =
    reservations.read_reservation(edit tx, member.viewer(), target, lease.reservation_id)
  (target, reservation.terms(target), lease)
}

fn find_lease(edit tx: Tx, member: Member, id: Int) -> Lease {
  error.found(tx.find<Lease>(access.visible_leases(member.viewer()), id))
}

fn read_lease(edit tx: Tx, target: LockedTarget, id: Int) -> Lease {
  row.required(tx.find<Lease>(access.leases_on(target), id))
}

data Filter is http.Query {
  target_id: Int? = none,
  reservation_id: Int? = none,
  only_live: Bool = false,
}

fn list_leases(viewer: Viewer, edit tx: Tx, filter: Filter, paging: Paging) -> Page<LeaseView> {
  now = clock.snapshot_time(edit tx)
  var rows = access.visible_leases(viewer)
  if filter.target_id is some(id) { rows = rows.where("target_id = {id}") }
  if filter.reservation_id is some(id) { rows = rows.where("reservation_id = {id}") }
  if filter.only_live { rows = rows.where("status = 'live' and expires_at > {now}") }

  page = tx.page<Lease>(rows, "id", paging.page())
  Page { items: page.items.map(lease => view_of(lease, now)), next: page.next }
}

fn show_lease(viewer: Viewer, edit tx: Tx, id: Int) -> LeaseView {
  view_of(
    error.found(tx.find<Lease>(access.visible_leases(viewer), id)),
    clock.snapshot_time(edit tx),
  )
}
