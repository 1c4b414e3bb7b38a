// How a write waits for a target that's locked, and for how long. It waits here and not in the
// database, so that a stuck target can't use up the connections that the other targets need.
//
// 1. `change` runs the handler. If its target is locked, it fails with Busy and is rolled back.
// 2. The write joins one of the target's two queues, and holds no connection while it's there.
// 3. At the front, it waits for the lock in the database, and the handler is run again.
// 4. It gets the handler's answer, or 503 if it's still waiting when one of these limits is up.
import error
import json
import type_parts
import server/db { Tx }
import server/http { Input }
import server/marks
import server/repeats
import server/row_ids
import server/slots
import server/verbs { Caller, Outcome }
import ./access { Bearer }
import ./backups { QueryPlans }
import ./locks { Busy }

type Router = http.Router<Bearer>

// ## How long a write waits

// For the whole request, including its time in a queue.
const time_limit = 30s

// For any one lock in the database. A target is taken to be stuck once a write has waited this long
// for it. main gives this to every transaction.
pub const lock_timeout = 5s

// Takes `lock_timeout` off this transaction, which leaves only the request's time limit. Each route
// that's only for operators does this, since a stop has to outlast the writes that give up.
pub fn lift_lock_timeout(edit tx: Tx) {
  _ = tx.one<Text>("select set_config('lock_timeout', '0', true)")
}

// ## Routes

// A method and a path, which are checked against the handler as a `verbs.Route` is.
pub type Route<W: Caller<Bearer>, A> { planned: read http.Planned<http.Writes, W.By> }

pub Route<W: Caller<Bearer>, A: record of Input> is FromLiteral<()> {
  fn plan(pieces: [Str], _: [type_parts.Nothing?]) -> http.Planned<http.Writes, W.By>
      fails type_parts.Refused {
    http.plan<http.Writes, Bearer, W.By>(pieces[0], W.checks, http.taken_by<A>, role: W.role)
  }

  fn fill(plan: http.Planned<http.Writes, W.By>, .._holes: ()) -> Route<W, A> {
    Route { planned: plan }
  }
}

// Like `router.change`, which doesn't take a handler that locks a target.
pub fn change<W: Caller<Bearer>, A: record of Input, O: row_ids.Searchable + Outcome of db.Recorded>(
  edit router: Router,
  route: Route<W, A>,
  handler: pure fn(W, edit Tx, ..A) -> O fails error.Error | json.Error | Busy allowing marks.InTx,
  key: repeats.Use = :optional,
  plans: QueryPlans = :any_plan,
) {
  from handler

  // With a time limit of its own, a request that waits doesn't take one of the usual 512 places.
  router.with(
    http.Options { time_limit },
    group => group.writes(
      route.planned,
      call => answer<W, A, O>(call, handler, plans, key),
      before_body: call => check_caller<W>(call),
    ),
  )
}

// A caller is refused for their role before a body is for its size.
fn check_caller<W: Caller<Bearer>>(call: http.Call<W.By>) {
  W.Tx.by_itself(tx => {
    _ = W.admit(call.verified(), call.inputs<W.Given>(), edit tx)
  })
}

// Tries the write at once, and if its target is busy, again from the front of the queue.
fn answer<W: Caller<Bearer>, A: record of Input, O: row_ids.Searchable + Outcome of db.Recorded>(
  call: http.Call<W.By>,
  handler: pure fn(W, edit Tx, ..A) -> O fails error.Error | json.Error | Busy allowing marks.InTx,
  plans: QueryPlans,
  key: repeats.Use,
) -> http.Response {
  sent = repeats.key_sent(call, key)
  attempt<W, A, O>(call, handler, plans, key, sent, wait_for: none) catch Busy(busy) {
    in_queue<W>(busy.target_id, () => {
      attempt<W, A, O>(call, handler, plans, key, sent, wait_for: busy.target_id) catch Busy(_) {
        panic("a handler locks only one target")
      }
    })
  }
}

// Runs the handler in one transaction, which first takes the lock of the target `wait_for`.
fn attempt<W: Caller<Bearer>, A: record of Input, O: row_ids.Searchable + Outcome of db.Recorded>(
  call: http.Call<W.By>,
  handler: pure fn(W, edit Tx, ..A) -> O fails error.Error | json.Error | Busy allowing marks.InTx,
  plans: QueryPlans,
  key: repeats.Use,
  sent: repeats.Key?,
  wait_for: Int?,
) -> http.Response {
  verbs.change_once<Router, W, A, O>(call, sent, key, (caller, tx) => {
    // This comes first, so that it adds nothing to the time for which the lock is held.
    backups.limit_plans(edit tx, plans)
    if wait_for is some(target_id) { locks.wait_for_target(edit tx, target_id) }
    handler(caller, edit tx, ..call.inputs<A>())
  })
}

// ## A target's two queues

// Runs `write` once it's at the front of its queue.
fn in_queue<W: Caller<Bearer>, E>(
  target_id: Int,
  write: fn() -> http.Response fails error.Error | E,
) -> http.Response {
  // The library's "staff" are our operators, so this is true of the routes that take an
  // `access.Operator`, which have lifted their lock timeout. It goes by the route and not the
  // caller, so an operator who cancels or changes a reservation is in the ordinary queue.
  is_only_for_operators = W.By.entry is :staff

  response = if is_only_for_operators {
    in_operators_queue(target_id, write)
  } else {
    in_ordinary_queue(target_id, write)
  }

  response else fail error.unavailable("The target is locked.")
}

// Operators have their own queue, so that a stop doesn't wait for a fleet, or give up with it. One
// goes at a time. Returns none if the time limit is up first.
fn in_operators_queue<E>(
  target_id: Int,
  write: fn() -> http.Response fails error.Error | E,
) -> http.Response? {
  slots.run_when_free("operators {target_id}", () => 1, time_limit, write)
}

// Two go at a time, so that one is ready as the other ends. If one of those gives up on the lock,
// the target is stuck, and all that are behind it are turned away. A queue that's only long keeps
// them. Returns none if this write is turned away, or the time limit is up first.
fn in_ordinary_queue<E>(
  target_id: Int,
  write: fn() -> http.Response fails error.Error | E,
) -> http.Response? {
  ticket = Tickets.issue(target_id)
  try slots.run_when_free(
    "writes {target_id}",
    () => if Tickets.is_valid(ticket) { 2 } else { none },
    time_limit,
    () => {
      if not Tickets.is_valid(ticket) { return none }
      some(write() catch error.Error(e) {
        if e.code == lock_timed_out { Tickets.cancel_all(target_id) }
        fail e
      })
    },
  )
}

// Postgres's code for a wait that reached `lock_timeout`.
const lock_timed_out: Str = "55P03"

// A write gets one of these as it joins an ordinary queue, and is turned away if it's canceled.
pub type Ticket { target_id: Int, series: Int }

// Canceling a target's tickets begins a new series, so later writes still get their try.
pub locked type TicketOffice { series_by_target: Map<Int, Int> = Map() }

pub locked port Tickets = TicketOffice { issue, is_valid, cancel_all }

pub fn TicketOffice.new() -> TicketOffice { TicketOffice {} }

pub fn TicketOffice.issue(self, target_id: Int) -> Ticket {
  Ticket { target_id, series: @series_by_target.get(target_id) else 0 }
}

pub fn TicketOffice.is_valid(self, ticket: Ticket) -> Bool { ticket == @issue(ticket.target_id) }

pub fn TicketOffice.cancel_all(edit self, target_id: Int) { @series_by_target.increment(target_id) }

test "canceling a target's tickets spares later ones, and other targets'" {
  var office = TicketOffice.new()
  (earlier, elsewhere) = (office.issue(1), office.issue(2))
  office.cancel_all(1)
  expect not office.is_valid(earlier)
  expect office.is_valid(office.issue(1)) and office.is_valid(elsewhere)
}
