// Targets are the shared environments that teams test. Operators add them.
import error
import json { Json }
import sql { Row }
import server/db { Page, Tx }
import server/http { Created, SignedIn }
import server/row_ids { Id }
import server/verbs { Verbs }
import ./access { Operator, Targets }
import ./fields { Name, Paging, Rate }

pub fn add_routes(edit router: http.Router<Text>) {
  router.change("POST /targets", add_target)
  router.read("GET /targets", list_targets)
  router.read("GET /targets/:id", show_target)
}

data Target is Json, Row { id: Id<Targets>, name: Text, ceiling: Rate }
data NewTarget is Json { name: Name, ceiling: Rate }

fn add_target(operator: Operator, edit tx: Tx, new: NewTarget) -> Created<Target> {
  added = tx.execute_one<Target>("""
    insert into {access.targets_to_change(operator)} (name, ceiling)
    values ({new.name}, {new.ceiling}) on conflict (name) do nothing returning *
    """)
  Created(added else fail error.conflict("A target has that name.", code: "name_taken"))
}

fn list_targets(_: SignedIn<Text>, paging: Paging) -> Page<Target> {
  db.page<Target>(access.targets(), "id", paging.page())
}

fn show_target(_: SignedIn<Text>, id: Int) -> Target {
  error.found(db.find<Target>(access.targets(), id))
}
