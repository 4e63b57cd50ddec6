// The district's schools.
import error
import json { Json }
import sql { Row }
import server/db { Page, Tx }
import server/http { Created }
import server/row_ids { Id }
import server/verbs { Verbs }
import ./access { Coordinator, Schools, Therapist }
import ./inputs { Identifier, Paging }

pub fn add_routes(edit router: http.Router<Text>) {
  router.read("GET /schools", list_schools)
  router.change("POST /schools", add_school)
}

data NewSchool is Json { name: Identifier }
data School is Json, Row { id: Id<Schools>, name: Text }

fn list_schools(staff: Therapist, paging: Paging) -> Page<School> {
  db.page<School>(access.schools(staff), "name", paging.page())
}

fn add_school(coordinator: Coordinator, edit tx: Tx, new: NewSchool) -> Created<School> {
  added = tx.execute_one<School>("""
    insert into {access.schools_to_change(coordinator)} (name) values ({new.name})
    on conflict (name) do nothing returning *
    """)
  Created(added else fail error.conflict("a school has that name", code: "name_taken"))
}
