// Runs generated actions on the server and on a plain model of one target, which adds up its
// reservations second by second.
import keys
import server/scenarios { kill, start }
import ./helpers {
  Team, add_target, admin, at, book, cancel, change, lift, order_stop, release, renew, set_ceiling,
  set_clock, staffed_team, take_lease, with_key, with_server,
}

with scenarios
with Keys, keys.KeyChecks = helpers.server_keys()

type Few = Int where 0 <= it <= 2
type Amount = Int where 1 <= it <= 4

// Its times are in ticks from the last one.
data Change { rate: Amount?, from: Few?, until: Amount?, revoke: Bool, is_by_operator: Bool }

// Actions pick a reservation, a lease or a stop by counting back from the newest.
type Action =
  | book(ticks_ahead: Few, ticks: Amount, rate: Amount)
  | change(Few, Change)
  | cancel(Few)
  | take_lease(Few, rate: Amount, key: Few?)
  | ask_again(Few)
  | renew(Few, sequence: Few?)
  | ramp(Few, rate: Amount, sequence: Few?)
  | release(Few)
  | set_ceiling(Amount)
  | stop
  | lift(Few)
  | tick
  | crash

type Actions = List<Action> where it.size <= 30

// Times are in seconds. Reservations begin and end on a tick, and actions come 5 seconds after one,
// so that the moments which the requests themselves take decide nothing.
const tick = 20
const horizon = 40 * tick

data Booking {
  rate: Int,
  from: Int,
  until: Int,
  is_canceled: Bool = false,
  held_rate: Int = 0,
  held_until: Int = 0,
}

data Lease {
  booking: Int,
  rate: Int,
  first_rate: Int,
  key: Few?,
  until: Int,
  is_revoked: Bool = false,
  sequence: Int = 0,
}

data Stop { liftable_at: Int, is_lifted: Bool = false }

data Model {
  now: Int = 5,
  ceiling: Int = 7,
  bookings: List<Booking> = [],
  leases: List<Lease> = [],
  stops: List<Stop> = [],
}

fn Booking.rate_at(self, second: Int) -> Int {
  if second < @from or second >= @until { return 0 }
  if second < @held_until { max(@rate, @held_rate) } else { @rate }
}

fn Model.reserved(self, second: Int) -> Int { @bookings.sum(booking => booking.rate_at(second)) }

// Returns a booking's live and draining leases.
fn Model.sending(self, booking: Int) -> List<Lease> {
  @leases.filter(lease => lease.booking == booking and lease.until > @now)
}

fn Model.live(self) -> List<Lease> {
  @leases.filter(lease => lease.until > @now and not lease.is_revoked)
}

fn Model.is_lawful(self) -> Bool {
  for second in @now..horizon {
    if @reserved(second) >= @ceiling { return false }
  }

  for index, booking in @bookings {
    leased = @live().filter(lease => lease.booking == index).sum(lease => lease.rate)
    is_open = booking.from <= @now < booking.until and not booking.is_canceled
    if leased > if is_open { booking.rate } else { 0 } { return false }

    // Even if no generator hears that it was revoked, all that they send is reserved for them.
    for second in @now..@now + 30 {
      sent = @leases
        .filter(lease => lease.booking == index and second < lease.until)
        .sum(lease => lease.rate)
      if sent > booking.rate_at(second) { return false }
    }
  }

  @live().is_empty() or @stops.all(stop => stop.is_lifted)
}

// Takes the change if it keeps the rules, and says whether it did.
fn Model.attempt(edit self, apply: fn(edit Model)) -> Bool {
  var changed = copy self
  apply(edit changed)
  if not changed.is_lawful() { return false }
  self = changed
  true
}

// Returns when the last of the revoked leases would have run out.
fn Model.revoke(edit self, is_revoked: fn(Lease) -> Bool) -> Int {
  var last = @now
  for edit lease in @leases {
    if not is_revoked(lease) { continue }
    last = max(last, lease.until)
    lease.is_revoked = true
  }

  last
}

// Returns the status that a change gets.
fn Model.change(edit self, index: Int, wanted: Change, from: Int?, until: Int?) -> Int {
  if wanted.rate is none and from is none and until is none { return 400 }

  was = copy @bookings[index]
  if was.is_canceled or was.until <= @now { return 409 }
  if was.from <= @now and (from else @now) > @now { return 409 }

  var booking = Booking { ..was, rate: wanted.rate else was.rate, until: until else was.until }
  if was.from > @now and from is some(second) { booking.from = max(second, @now) }
  if booking.until <= booking.from or booking.until <= @now { return 400 }

  takes_more = booking.rate > was.rate or booking.from < was.from or booking.until > was.until
  if wanted.is_by_operator and takes_more { return 403 }
  if booking.rate < was.rate and @now < was.held_until { return 409 }

  var next = copy self
  while next.sending(index).filter(lease => not lease.is_revoked).sum(lease => lease.rate)
      > booking.rate {
    if not wanted.revoke { return 409 }
    newest = next.leases.find_last_where(lease => lease.booking == index and next.live().has(lease))
    next.leases[newest else panic("one is live")].is_revoked = true
  }

  sending = next.sending(index)
  needs_hold = booking.rate < was.rate and booking.rate < sending.sum(lease => lease.rate)
  for lease in sending {
    booking.until = max(booking.until, lease.until)
    if needs_hold and lease.is_revoked {
      booking.held_rate = was.rate
      booking.held_until = max(booking.held_until, lease.until)
    }
  }

  next.bookings[index] = booking
  for second in @now..horizon {
    if next.reserved(second) >= @ceiling { return 409 }
  }

  self = next
  200
}

// Returns the status that a renewal with this rate gets.
fn Model.renew(edit self, index: Int, rate: Int, sequence: Int) -> Int {
  was = copy @leases[index]
  if was.until <= @now or was.is_revoked or sequence < was.sequence { return 409 }

  booking = copy @bookings[was.booking]
  var next = copy self
  next.leases[index] = Lease { ..was, rate, sequence, until: min(@now + 30, booking.until) }
  sent = next.sending(was.booking).sum(lease => lease.rate)
  if rate > was.rate and sent > booking.rate { return 409 }

  self = next
  200
}

fn pick(back: Few, count: Int) -> Int? {
  if count == 0 { none } else { count - 1 - back % count }
}

// Takes the action in both, and returns the server's status and the one that the model expects.
fn act(edit model: Model, team: Team, action: Action) -> (Int, Int)? {
  match action {
    :book(ticks_ahead, ticks, rate) => {
      from = (model.now / tick + ticks_ahead) * tick
      until = from + ticks * tick
      fits = model.attempt(next => next.bookings.push(Booking { rate, from, until }))
      reply = book(team, 1, rate, at(1s * from), at(1s * until))
      (reply.status(), if fits { 201 } else { 409 })
    }
    :change(back, wanted) => {
      index = try pick(back, model.bookings.size)
      from = wanted.from.map(ticks => (model.now / tick + ticks) * tick)
      until = wanted.until.map(ticks => (model.now / tick + ticks) * tick)
      reply = change(
        if wanted.is_by_operator { admin() } else { team.engineer },
        index + 1,
        wanted.rate,
        from.map(second => at(1s * second)),
        until.map(second => at(1s * second)),
        wanted.revoke,
      )
      (reply.status(), model.change(index, wanted, from, until))
    }
    :cancel(back) => {
      index = try pick(back, model.bookings.size)
      booking = copy model.bookings[index]
      has_ended = booking.until <= model.now and not booking.is_canceled
      if not has_ended and not booking.is_canceled {
        until = model.revoke(lease => lease.booking == index)
        model.bookings[index] = Booking { ..booking, until, is_canceled: true }
      }

      (cancel(team.engineer, index + 1).status(), if has_ended { 409 } else { 200 })
    }
    :take_lease(back, rate, key) =>
      ask(edit model, team, try pick(back, model.bookings.size), rate, key)
    :ask_again(back) => {
      lease = copy model.leases[try pick(back, model.leases.size)]
      ask(edit model, team, lease.booking, lease.first_rate, lease.key)
    }
    :renew(back, sequence) =>
      renew_both(edit model, team, try pick(back, model.leases.size), none, sequence)
    :ramp(back, rate, sequence) =>
      renew_both(edit model, team, try pick(back, model.leases.size), rate, sequence)
    :release(back) => {
      index = try pick(back, model.leases.size)
      if not model.leases[index].is_revoked { model.leases[index].until = 0 }
      (release(team.generator, index + 1).status(), 200)
    }
    :set_ceiling(amount) => {
      is_set = model.attempt(next => next.ceiling = 2 * amount)
      (set_ceiling(1, 2 * amount).status(), if is_set { 200 } else { 409 })
    }
    :stop => {
      liftable_at = model.revoke(_ => true)
      model.stops.push(Stop { liftable_at })
      (order_stop(1).status(), 201)
    }
    :lift(back) => {
      index = try pick(back, model.stops.size)
      is_lifted = model.stops[index].liftable_at <= model.now
      model.stops[index].is_lifted = is_lifted
      (lift(index + 1).status(), if is_lifted { 200 } else { 409 })
    }
    :tick => {
      model.now += tick
      set_clock(1s * model.now)
      none
    }
    :crash => {
      kill()
      start([])
      none
    }
  }
}

fn renew_both(edit model: Model, team: Team, index: Int, rate: Int?, sequence: Int?) -> (Int, Int) {
  reply = renew(team.generator, index + 1, rate, sequence)
  (reply.status(), model.renew(index, rate else model.leases[index].rate, sequence else 0))
}

// Asks both for a lease. A key that has been given one gets that one, or nothing.
fn ask(edit model: Model, team: Team, booking: Int, rate: Int, key: Few?) -> (Int, Int) {
  client = if key is some(number) { with_key(team.generator, "{number}") } else { team.generator }
  reply = take_lease(client, booking + 1, rate)

  if key is not none and model.leases.find_where(lease => lease.key == key) is some(index) {
    given = model.leases[index]
    is_shown = given.booking == booking and given.first_rate == rate and model.live().has(given)
    if is_shown {
      expect reply.int_at("id") == index + 1 and reply.int_at("rate") == given.rate
    }

    return (reply.status(), if is_shown { 201 } else { 409 })
  }

  until = min(model.now + 30, model.bookings[booking].until)
  is_given = until > model.now
    and model.sending(booking).sum(lease => lease.rate) + rate <= model.bookings[booking].rate
    and model.attempt(next => next.leases.push(Lease {
      booking,
      rate,
      first_rate: rate,
      key,
      until,
    }))

  (reply.status(), if is_given { 201 } else { 409 })
}

test "the server agrees with a plain model" (
  opens_with_hold: Bool,
  opens_with_stop: Bool,
  actions: Actions,
) {
  set_time_limit(5m)
  with_server(() => {
    var model = Model {}
    team = staffed_team("search")
    _ = add_target("staging", model.ceiling)
    set_clock(1s * model.now)

    // Most actions need a reservation and a lease to act on.
    var opening: List<Action> = [:book(0, 4, 4), :take_lease(0, 2, 0)]
    if opens_with_hold {
      lower = Change { rate: 2, from: none, until: none, revoke: true, is_by_operator: false }
      opening += [:take_lease(0, 1, none), :change(0, lower)]
    }

    if opens_with_stop { opening.push(:stop) }
    for action in opening + actions {
      if act(edit model, team, action) is some((status, expected)) { expect status == expected }
      expect model.is_lawful()

      now = admin().get("/targets/1/status")
      expect now.int_at("reserved_rate") == model.reserved(model.now)
      expect now.int_at("leased_rate") == model.live().sum(lease => lease.rate)
      expect now.int_at("stops.size") == model.stops.count(stop => not stop.is_lifted)

      // A rate is unleased only if no generator may be sending on it, whatever ended its lease.
      sending = model.leases.filter(lease => lease.until > model.now).sum(lease => lease.rate)
      expect now.int_at("unleased_rate") == model.ceiling - 1 - sending
      expect now.int_at("leased_rate") + now.int_at("draining_rate") == sending

      leases = admin().get("/leases")
      for index, lease in model.leases {
        expect leases.int_at("items.{index}.rate") == lease.rate
        expect leases.int_at("items.{index}.sequence") == lease.sequence
        expect (leases.text_at("items.{index}.status") == "live") == model.live().has(lease)
      }

      listed = admin().get("/reservations")
      for index, booking in model.bookings {
        expect listed.int_at("items.{index}.rate") == booking.rate
        expect listed.json_at("items.{index}.held_rate")
          == if model.now < booking.held_until { "{booking.held_rate}" } else { "null" }
      }
    }
  })
}
