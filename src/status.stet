// Tells an operator who is loading a target now, and how much room it has left.
import error
import json { Json }
import sql { Row }
import server/db { Tx }
import server/http
import server/verbs { Verbs }
import ./access { Bearer, Operator }
import ./capacity
import ./clock
import ./fields { Rate }
import ./leasing { Status }
import ./reserved
import ./stops

pub fn add_routes(edit router: http.Router<Bearer>) {
  router.query("GET /targets/:id/status", show_status)
}

data TeamTotal is Json, Row { team_id: Int, name: Text, leases: Int, rate: Size }

data TargetStatus is Json {
  at: Moment,
  ceiling: Rate,
  stops: List<Int>,  // those in force
  reserved_rate: Int,
  reservable_rate: Int,
  leased_rate: Int,
  draining_rate: Int,
  unleased_rate: Int,
  teams: List<TeamTotal>,
  draining_teams: List<TeamTotal>,
}

fn show_status(operator: Operator, edit tx: Tx, id: Int) -> TargetStatus {
  ceiling = error.found(tx.one<Rate>("select ceiling from {access.targets()} where id = {id}"))
  now = clock.snapshot_time(edit tx)
  next_instant = now + 1us
  loads = reserved.all_loads(edit tx, id, now, next_instant)

  // A query sees the database at one moment, so a lease that's being revoked is in just one list.
  teams = team_totals(edit tx, operator, id, now, :live)
  draining_teams = team_totals(edit tx, operator, id, now, :revoked)
  leased_rate = teams.sum(team => team.rate)
  draining_rate = draining_teams.sum(team => team.rate)

  TargetStatus {
    at: now,
    ceiling,
    stops: stops.in_force(edit tx, id),
    reserved_rate: capacity.peak(loads, now, next_instant).rate,
    reservable_rate: capacity.headroom(ceiling, loads, now, next_instant),
    leased_rate,
    draining_rate,
    unleased_rate: ceiling - 1 - leased_rate - draining_rate,
    teams,
    draining_teams,
  }
}

// Totals each team's leases that have this status, and haven't run out.
fn team_totals(
  edit tx: Tx,
  operator: Operator,
  target_id: Int,
  now: Moment,
  status: Status,
) -> List<TeamTotal> {
  tx.all<TeamTotal>("""
    select team.id as team_id, team.name, count(*) as leases, sum(lease.rate) as rate
    from {access.outstanding_leases_at(operator, target_id, now)}
      join {access.teams(operator)} on team.id = lease.team_id
    where lease.status = {status}
    group by team.id, team.name order by team.id
    """)
}
