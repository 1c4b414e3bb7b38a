// Who is calling, and which rows they may reach. A statement can only take a table from one of
// these functions, so a handler can't forget the rule.

import error
import json { Json }
import keys
import sql { Row }
import server/auth
import server/db { Tx }
import server/http { SignedIn, Staff }
import server/row_ids
import server/tables
import server/verbs
import ./locks { LockedTarget }
import ./queues

// ## Callers

// In order of rank, since the library knows a role by its number.
pub type Role = generator | engineer | operator
pub Role is Json
pub Role is Row

// A migration adds this account, which is an operator's.
const admin_id = 1

// Who a request's token belonged to when its headers arrived. The admin's token is a setting, and
// every other is stored, as its hash.
pub type Bearer { account: Identity, token_hash: [u8; 32]? }

data Identity is Row { id: Int, role: Role, team_id: Int? }

pub fn sign_in(request: http.SignInRequest, admin_token: keys.Key) -> auth.SignIn<Bearer> {
  proof = auth.verify_key("ADMIN_TOKEN", request.bearer(), admin_token) catch e {
    return auth.key_unavailable(e)
  }

  if proof is not none {
    admin = Identity { id: admin_id, role: :operator, team_id: none }
    return auth.by_proof_lookup_with_id(proof, _ => found(admin, none), Bearer.id)
  }

  auth.by_hash_with_id(request.bearer(), find_bearer, Bearer.id).limit_by_tenant(Bearer.share)
}

fn find_bearer(take hash: [u8; 32]) -> auth.LookupResult<Bearer> {
  account = Accounts.whole().find_by_token<Identity>("token_hash", hash) else return :unknown
  found(account, hash)
}

fn found(account: Identity, token_hash: [u8; 32]?) -> auth.LookupResult<Bearer> {
  :found(Bearer { account, token_hash }, Int(account.role))
}

fn Bearer.id(self) -> Text { "{@account.id}" }

// A busy server takes turns among shares. A team's generators have one between them, or a large
// fleet would keep a stop waiting. Its engineers have another, and each operator has their own.
fn Bearer.share(self) -> Text {
  team_id = @account.team_id else return "operator {@account.id}"
  "team {team_id} {@account.role}s"
}

// Fails with 401 if the token has ended since the request was signed in, which may have been
// seconds ago. Otherwise it can't end until this transaction has.
fn identify(edit tx: Tx, bearer: Bearer) -> Identity {
  hash = bearer.token_hash else return bearer.account
  id = bearer.account.id
  _ = tx.one<Int>("select 1 from pg_advisory_xact_lock_shared({token_lock(id)})")

  // This needs a statement of its own, to see a change that the lock waited for.
  tx.one<Identity>("select * from {Accounts.rows()} where id = {id} and token_hash = {hash}")
    else fail error.new(401, "The token was revoked or replaced.")
}

// It isn't a lock on the account's row, since new sharers of one of those go ahead of whoever is
// waiting to change it, and so a busy token might never be revoked.
type TokenLock {}

fn token_lock(account_id: Int) -> sql.Fragment<TokenLock> {
  "hashtextextended(current_schema() || ' token', {account_id})"
}

pub check Operator { pub readonly id: Int }

pub Operator is verbs.Caller<Bearer> {
  checks = []
  fn admit(take by: Staff<Bearer>, _: (), edit tx: Tx) -> Operator {
    queues.lift_lock_timeout(edit tx)
    Operator { id: identify(edit tx, by.id).id }
  }
}

// Anyone who is signed in. Only an operator has no team.
pub check Viewer { team_id: Int? }

pub Viewer is verbs.Caller<Bearer> {
  checks = []
  fn admit(take by: SignedIn<Bearer>, _: (), edit tx: Tx) -> Viewer {
    Viewer { team_id: identify(edit tx, by.id).team_id }
  }
}

pub check Engineer { pub readonly team_id: Int }

pub Engineer is verbs.Caller<Bearer> {
  checks = ["not generator", "not operator"]
  fn admit(take by: SignedIn<Bearer>, _: (), edit tx: Tx) -> Engineer {
    who = identify(edit tx, by.id)
    if who.role is :engineer and who.team_id is some(team_id) { return Engineer { team_id } }
    fail error.forbidden("Only an engineer may do that.")
  }
}

// An engineer, or an operator, who may only take capacity back.
pub check Planner { pub readonly viewer: Viewer, pub readonly may_grow: Bool }

pub Planner is verbs.Caller<Bearer> {
  checks = ["not generator"]
  fn admit(take by: SignedIn<Bearer>, _: (), edit tx: Tx) -> Planner {
    who = identify(edit tx, by.id)
    if who.role is :generator { fail error.forbidden("A generator may not do that.") }
    Planner { viewer: Viewer { team_id: who.team_id }, may_grow: who.role is :engineer }
  }
}

// An engineer or a generator.
pub check Member { pub readonly id: Int, pub readonly team_id: Int }

pub Member is verbs.Caller<Bearer> {
  checks = ["not operator"]
  fn admit(take by: SignedIn<Bearer>, _: (), edit tx: Tx) -> Member {
    who = identify(edit tx, by.id)
    team_id = who.team_id else fail error.forbidden("Only a team's members may do that.")
    Member { id: who.id, team_id }
  }
}

pub fn Member.viewer(self) -> Viewer { Viewer { team_id: @team_id } }

// ## Teams and accounts

pub type Teams {}
Teams is tables.Shared { name = "team" }

pub Teams is row_ids.Table {
  Key = Int
  fn column() -> row_ids.Column { Teams.whole().ids_in("id") }
}

pub fn teams(_: Operator) -> sql.Writable<Teams, sql.Everyone> { Teams.rows() }

// A request relies on its caller's role and team staying as they were when it was let in.
pub type Accounts {}

Accounts is tables.Shared {
  name = "account"
  fixed = ["role", "team_id"]
}

pub Accounts is row_ids.Table {
  Key = Int
  fn column() -> row_ids.Column { Accounts.whole().ids_in("id") }
}

pub fn accounts(_: Operator) -> sql.Writable<Accounts, sql.Everyone> { Accounts.rows() }

// Call this before changing an account's token. It waits for the requests that the token has under
// way, and holds off its new ones.
pub fn lock_token(edit tx: Tx, _: Operator, account_id: Int) {
  if account_id == admin_id {
    fail error.conflict("The admin's token is the setting ADMIN_TOKEN.", code: "token_is_setting")
  }

  _ = tx.one<Int>("select 1 from pg_advisory_xact_lock({token_lock(account_id)})")
}

// ## Targets

pub type Targets {}
Targets is tables.Shared { name = "target" }

pub Targets is row_ids.Table {
  Key = Int
  fn column() -> row_ids.Column { Targets.whole().ids_in("id") }
}

// Everyone who is signed in may see every target.
pub fn targets() -> sql.Rows<Targets> { Targets.rows().read_only() }

pub fn targets_to_change(_: Operator) -> sql.Writable<Targets, sql.Everyone> { Targets.rows() }

// Any caller's write may lock its target, though only an operator's may change it. package.stet
// keeps this to src/locks.stet.
pub fn targets_to_lock() -> sql.Writable<Targets, sql.Everyone> { Targets.rows() }

// ## Reservations

pub type Reservations {}
Reservations is tables.Shared { name = "reservation" }

// Operators see every reservation, and others see their team's.
pub fn visible_reservations(viewer: Viewer) -> sql.Rows<Reservations> {
  team_id = viewer.team_id else return Reservations.rows().read_only()
  Reservations.rows().where("team_id = {team_id}").read_only()
}

pub fn own_reservations(
  engineer: Engineer,
  target: LockedTarget,
) -> sql.Writable<Reservations, sql.Everyone> {
  Reservations.rows().restrict_to("team_id = {engineer.team_id} and target_id = {target.id}")
}

// Operators may change or cancel any reservation, and engineers their team's.
pub fn changeable_reservations(
  planner: Planner,
  target: LockedTarget,
) -> sql.Writable<Reservations, sql.Everyone> {
  on_target = Reservations.rows().restrict_to("target_id = {target.id}")
  team_id = planner.viewer.team_id else return on_target
  on_target.where("team_id = {team_id}")
}

// Every team's. package.stet keeps this to src/reserved.stet, which doesn't say whose they are.
pub fn all_reservations_on(target_id: Int) -> sql.Rows<Reservations> {
  Reservations.rows().where("target_id = {target_id}").read_only()
}

// ## Leases

pub type Leases {}

Leases is tables.Shared {
  name = "lease"
  fixed = ["key_hash"]
}

// Operators see every lease, and others see their team's.
pub fn visible_leases(viewer: Viewer) -> sql.Rows<Leases> {
  team_id = viewer.team_id else return Leases.rows().read_only()
  Leases.rows().where("team_id = {team_id}").read_only()
}

// Those that the caller took. This leaves out their team, or Postgres might search by that, and
// pass every version of the team's leases.
pub fn own_leases(holder: Member) -> sql.Rows<Leases> {
  Leases.rows().where("holder_id = {holder.id}").read_only()
}

// Every team's, since a target's rules are about them all.
pub fn leases_on(target: LockedTarget) -> sql.Writable<Leases, sql.Everyone> {
  Leases.rows().restrict_to("target_id = {target.id}")
}

// A lease is *outstanding* while it's live, or was revoked and hasn't yet run out. Either way its
// rate is taken. Each status has an index of its own.
fn outstanding(target_id: Int, at: Moment) -> sql.Rows<Leases> {
  Leases.rows()
    .where("target_id = {target_id}")
    .where("(status = 'live' or status = 'revoked') and expires_at > {at}")
    .read_only()
}

pub fn outstanding_leases(target: LockedTarget) -> sql.Rows<Leases> {
  outstanding(target.id, target.now)
}

// The same, for a report, which doesn't wait for the lock.
pub fn outstanding_leases_at(_: Operator, target_id: Int, at: Moment) -> sql.Rows<Leases> {
  outstanding(target_id, at)
}

// The database's triggers write these. package.stet keeps them to src/backups.stet.
pub type Turns {}
Turns is tables.Shared { name = "target_turn" }

pub fn turns() -> sql.Rows<Turns> { Turns.rows().read_only() }

// ## Emergency stops

pub type Stops {}
Stops is tables.Shared { name = "emergency_stop" }

// Everyone who is signed in may see every stop.
pub fn stops() -> sql.Rows<Stops> { Stops.rows().read_only() }

pub fn stops_on(_: Operator, target: LockedTarget) -> sql.Writable<Stops, sql.Everyone> {
  Stops.rows().restrict_to("target_id = {target.id}")
}
