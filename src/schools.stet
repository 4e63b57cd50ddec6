// The district's schools.
import error
import json { Json }
import sql { Row }
import server/db { Tx }
import server/http { Created }
import server/row_ids { Id }
import server/verbs { Verbs }
import ./access { Coordinator, Schools }
import ./names { Name }

pub fn add_routes(edit router: http.Router<Text>) { router.change("POST /schools", add_school) }

data NewSchool is Json { name: Name }
data School is Json, Row { id: Id<Schools>, name: Text }

fn add_school(coordinator: Coordinator, edit tx: Tx, new: NewSchool) -> Created<School> {
  added = tx.execute_one<School>("""
    insert into {access.schools_to_change(coordinator)} (name) values ({new.name})
    on conflict (name) do nothing returning *
    """)
  Created(added else fail error.conflict("a school has that name", code: "name_taken"))
}
