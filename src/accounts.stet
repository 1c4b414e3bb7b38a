// Operators add accounts, and hand out and revoke their tokens.
import error
import json { Json }
import sql { Row }
import server/auth
import server/db { Page, Tx }
import server/http { Created }
import server/row
import server/row_ids { Id }
import server/verbs { Verbs }
import ./access { Bearer, Accounts, Operator, Role }
import ./fields { Name, Paging }

pub fn add_routes(edit router: http.Router<Bearer>) {
  router.change("POST /accounts", add_account)
  router.read("GET /accounts", list_accounts)

  // A token is never stored, so a retry can't be sent the same one. It gets a new one.
  router.change("POST /accounts/:id/token", replace_token, key: :ignored)
  router.change("DELETE /accounts/:id/token", revoke_token, key: :ignored)
}

data Account { id: Id<Accounts>, name: Text, role: Role, team_id: Int? }
Account is Json { writes_null = true }
Account is Row

data NewAccount is Json { name: Name, role: Role, team_id: Int? = none }

fn add_account(operator: Operator, edit tx: Tx, new: NewAccount) -> Created<Account> {
  if (new.role is :operator) != (new.team_id is none) {
    fail error.bad_request("An engineer or a generator needs a team_id, and an operator has none.")
  }

  if new.team_id is some(id) {
    _ = error.found(tx.one<Int>("select id from {access.teams(operator)} where id = {id}"))
  }

  Created(row.required(tx.execute_one<Account>("""
    insert into {access.accounts(operator)} (name, role, team_id)
    values ({new.name}, {new.role}, {new.team_id}) returning *
    """)))
}

fn list_accounts(operator: Operator, paging: Paging) -> Page<Account> {
  db.page<Account>(access.accounts(operator), "id", paging.page())
}

// The account's last token stops working.
fn replace_token(operator: Operator, edit tx: Tx, id: Int) -> http.Response {
  access.lock_token(edit tx, operator, id)
  token = auth.new_token()
  tx.must_change("update {access.accounts(operator)} set token_hash = {token.hash} where id = {id}")
  http.json_with_token(201, "token", token)
}

fn revoke_token(operator: Operator, edit tx: Tx, id: Int) {
  access.lock_token(edit tx, operator, id)
  tx.must_change("update {access.accounts(operator)} set token_hash = null where id = {id}")
}
