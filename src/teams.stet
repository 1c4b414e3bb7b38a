// Operators add teams.
import error
import json { Json }
import sql { Row }
import server/db { Tx }
import server/http { Created }
import server/row_ids { Id }
import server/verbs { Verbs }
import ./access { Operator, Teams }
import ./fields { Name }

pub fn add_routes(edit router: http.Router<Text>) { router.change("POST /teams", add_team) }

data Team is Json, Row { id: Id<Teams>, name: Text }
data NewTeam is Json { name: Name }

fn add_team(operator: Operator, edit tx: Tx, new: NewTeam) -> Created<Team> {
  added = tx.execute_one<Team>("""
    insert into {access.teams(operator)} (name) values ({new.name})
    on conflict (name) do nothing returning *
    """)
  Created(added else fail error.conflict("A team has that name.", code: "name_taken"))
}
