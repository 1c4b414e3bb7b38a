// Who is calling, and which rows they may reach. A statement can only take a table from one of
// these functions, so a handler can't forget the rule.

import json { Json }
import keys
import sql { Row }
import server/auth
import server/http { Staff }
import server/row_ids
import server/tables

// ## Callers

// In order of rank, since the library knows a role by its number.
pub type Role = generator | engineer | operator
pub Role is Json
pub Role is Row

pub type Operator = Staff<Text>

// A migration adds this account, which is an operator's.
const admin_id: Str = "1"

data TokenOwner is Row { id: Int, role: Role }

// The admin's token is a setting. Every other is stored, as its hash.
pub fn sign_in(request: http.SignInRequest, admin_token: keys.Key) -> auth.SignIn<Text> {
  proof = auth.verify_key("ADMIN_TOKEN", request.bearer(), admin_token) catch e {
    return auth.key_unavailable(e)
  }

  if proof is not none {
    return auth.by_proof_lookup(proof, _ => :found(copy admin_id, Int(Role.operator)))
  }

  auth.by_hash(request.bearer(), hash => {
    owner = Accounts.whole().find_by_token<TokenOwner>("token_hash", hash) else return :unknown
    :found("{owner.id}", Int(owner.role))
  })
}

// ## Teams and accounts

pub type Teams {}
Teams is tables.Shared { name = "team" }

pub Teams is row_ids.Table {
  Key = Int
  fn column() -> row_ids.Column { Teams.whole().ids_in("id") }
}

pub fn teams(_: Operator) -> sql.Writable<Teams, sql.Everyone> { Teams.rows() }

// A request relies on its caller's role and team staying as they were when it was let in.
pub type Accounts {}

Accounts is tables.Shared {
  name = "account"
  fixed = ["role", "team_id"]
}

pub Accounts is row_ids.Table {
  Key = Int
  fn column() -> row_ids.Column { Accounts.whole().ids_in("id") }
}

pub fn accounts(_: Operator) -> sql.Writable<Accounts, sql.Everyone> { Accounts.rows() }

// ## Targets

pub type Targets {}
Targets is tables.Shared { name = "target" }

pub Targets is row_ids.Table {
  Key = Int
  fn column() -> row_ids.Column { Targets.whole().ids_in("id") }
}

// Everyone who is signed in may see every target.
pub fn targets() -> sql.Rows<Targets> { Targets.rows().read_only() }

pub fn targets_to_change(_: Operator) -> sql.Writable<Targets, sql.Everyone> { Targets.rows() }
