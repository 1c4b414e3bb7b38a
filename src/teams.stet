// Operators add and list teams.
import error
import json { Json }
import sql { Row }
import server/db { Page, Tx }
import server/http { Created }
import server/row_ids { Id }
import server/verbs { Verbs }
import ./access { Bearer, Operator, Teams }
import ./fields { Name, Paging }

pub fn add_routes(edit router: http.Router<Bearer>) {
  router.change("POST /teams", add_team)
  router.read("GET /teams", list_teams)
}

data Team is Json, Row { id: Id<Teams>, name: Text }
data NewTeam is Json { name: Name }

fn add_team(operator: Operator, edit tx: Tx, new: NewTeam) -> Created<Team> {
  added = tx.execute_one<Team>("""
    insert into {access.teams(operator)} (name) values ({new.name})
    on conflict (name) do nothing returning *
    """)
  Created(added else fail error.conflict("A team has that name.", code: "name_taken"))
}

fn list_teams(operator: Operator, paging: Paging) -> Page<Team> {
  db.page<Team>(access.teams(operator), "id", paging.page())
}
