// Where writes wait for a target that's locked. They wait here and not in the database, so that a
// stuck target can't use up the connections that the other targets need.
import error
import json
import type_parts
import server/db { Tx }
import server/http { Input }
import server/marks
import server/repeats
import server/row_ids
import server/slots
import server/verbs { Caller, Outcome }
import ./access { Bearer, Busy }

type Router = http.Router<Bearer>

const time_limit = 30s

// Like `router.change`, which doesn't take a handler that locks a target. If the target is busy,
// the handler is rolled back, and run again once it has the lock.
pub fn change<W: Caller<Bearer>, A: record of Input, O: row_ids.Searchable + Outcome of db.Recorded>(
  edit router: Router,
  route: Route<W, A>,
  handler: pure fn(W, edit Tx, ..A) -> O fails error.Error | json.Error | Busy allowing marks.InTx,
  key: repeats.Use = :optional,
) {
  from handler

  // With a time limit of its own, a request that waits doesn't take one of the usual 512 places.
  router.with(
    http.Options { time_limit },
    group => group.writes(
      route.planned,
      call => {
        sent = repeats.key_sent(call, key)
        verbs.change_once<Router, W, A, O>(call, sent, key, (caller, tx) => {
          handler(caller, edit tx, ..call.inputs<A>())
        }) catch Busy(busy) {
          in_queue(busy.target_id, W.By.entry is :staff, () => {
            verbs.change_once<Router, W, A, O>(call, sent, key, (caller, tx) => {
              access.wait_for_target(edit tx, busy.target_id)
              handler(caller, edit tx, ..call.inputs<A>()) catch Busy(_) {
                panic("a handler locks only one target")
              }
            })
          })
        }
      },
      // A caller is refused for their role before a body is for its size.
      before_body: call => W.Tx.by_itself(tx => {
        _ = W.admit(call.verified(), call.inputs<W.Given>(), edit tx)
      }),
    ),
  )
}

// Runs `write` at the front of a target's queue, from where it waits in the database.
fn in_queue<E>(
  target_id: Int,
  is_for_operators: Bool,
  write: fn() -> http.Response fails error.Error | E,
) -> http.Response {
  stuck = error.unavailable("The target is locked.")

  // Operators have their own queue, so that a stop doesn't wait for a fleet, or give up with it.
  if is_for_operators {
    return slots.run_when_free("operators {target_id}", () => 1, time_limit, write) else fail stuck
  }

  // Two go at a time, so that one is ready as the other ends. If one of those gives up on the lock,
  // so do all that are behind it. A queue that's only long keeps them.
  seen = Timeouts.count(target_id)
  slots.run_when_free(
    "writes {target_id}",
    () => if Timeouts.count(target_id) == seen { 2 } else { none },
    time_limit,
    () => {
      if Timeouts.count(target_id) != seen { fail stuck }
      write() catch error.Error(e) {
        if e.code == lock_not_available { Timeouts.add(target_id) }
        fail e
      }
    },
  ) else fail stuck
}

const lock_not_available: Str = "55P03"

// How many writes have given up on each target's lock.
pub locked type TimeoutCounts { by_target: Map<Int, Int> = Map() }

pub locked port Timeouts = TimeoutCounts { count, add }

pub fn TimeoutCounts.new() -> TimeoutCounts { TimeoutCounts {} }
pub fn TimeoutCounts.count(self, target_id: Int) -> Int { @by_target.get(target_id) else 0 }
pub fn TimeoutCounts.add(edit self, target_id: Int) { @by_target.increment(target_id) }

// A method and a path, which are checked against the handler as a `verbs.Route` is.
pub type Route<W: Caller<Bearer>, A> { planned: read http.Planned<http.Writes, W.By> }

pub Route<W: Caller<Bearer>, A: record of Input> is FromLiteral<()> {
  fn plan(pieces: [Str], _: [type_parts.Nothing?]) -> http.Planned<http.Writes, W.By>
      fails type_parts.Refused {
    http.plan<http.Writes, Bearer, W.By>(pieces[0], W.checks, http.taken_by<A>, role: W.role)
  }

  fn fill(plan: http.Planned<http.Writes, W.By>, .._holes: ()) -> Route<W, A> {
    Route { planned: plan }
  }
}
